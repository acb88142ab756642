POINTING CARDS: 5

Apia
  Satellite  Petrel at 150° W
  Dish       Large, 1.80 m
  Azimuth    63.71° clockwise from true north
  Elevation  47.95°, over a skyline of 0.00°
  Distance   37209 km
  Bandwidth  3 units
  Rain loss  up to 5.67 dB for 99.9% of the year
  Spare      7.97 dB in that rain, and 2.00 dB is required
  Work       repoint from Tern, keep Large (7.97 dB spare)

Niue
  Satellite  Petrel at 150° W
  Dish       Large, 1.80 m
  Azimuth    63.71° clockwise from true north
  Elevation  47.95°, over a skyline of 0.00°
  Distance   37209 km
  Bandwidth  3 units
  Rain loss  up to 5.67 dB for 99.9% of the year
  Spare      7.97 dB in that rain, and 2.00 dB is required
  Work       repoint from Tern, keep Large (7.97 dB spare)

Suva
  Satellite  Tern at 172° E
  Dish       Large, 1.80 m
  Azimuth    341.20° clockwise from true north
  Elevation  67.80°, over a skyline of 0.00°
  Distance   36188 km
  Bandwidth  6 units
  Rain loss  up to 5.49 dB for 99.9% of the year
  Spare      8.46 dB in that rain, and 2.00 dB is required
  Work       none, keep Large (8.46 dB spare)

Avarua
  Satellite  Albatross at 140° E
  Dish       Large, 1.80 m
  Azimuth    291.56° clockwise from true north
  Elevation  42.10°, over a skyline of 0.00°
  Distance   37620 km
  Bandwidth  7 units
  Rain loss  up to 5.96 dB for 99.9% of the year
  Spare      7.51 dB in that rain, and 2.00 dB is required
  Work       repoint from Petrel, keep Large (7.51 dB spare)

Lau
  Satellite  Petrel at 150° W
  Dish       Large, 1.80 m
  Azimuth    63.71° clockwise from true north
  Elevation  47.95°, over a skyline of 0.00°
  Distance   37209 km
  Bandwidth  2 units
  Rain loss  up to 5.67 dB for 99.9% of the year
  Spare      7.97 dB in that rain, and 2.00 dB is required
  Work       repoint from Tern, keep Large (7.97 dB spare)

BRANCHES THAT NEED A SECOND KIND OF LINK: 2

Yap: no room for 3 units on Tern; it loses its link on Petrel
Aru: no room for 3 units on Tern

CAPACITY

Satellite  Branches  Units used  Capacity
Tern              1           6         6
Petrel            3           8         8
Albatross         1           7         7

VISITS: 4

Apia: repoint from Tern, keep Large (7.97 dB spare)
Niue: repoint from Tern, keep Large (7.97 dB spare)
Avarua: repoint from Petrel, keep Large (7.51 dB spare)
Lau: repoint from Tern, keep Large (7.97 dB spare)

DISHES TO ORDER: 0
