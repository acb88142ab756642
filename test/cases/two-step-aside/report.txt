POINTING CARDS: 3

Apia
  Satellite  Albatross at 140° E
  Dish       Large, 1.80 m
  Azimuth    291.56° clockwise from true north
  Elevation  42.10°, over a skyline of 0.00°
  Distance   37620 km
  Bandwidth  2 units
  Rain loss  up to 5.96 dB for 99.9% of the year
  Spare      7.51 dB in that rain, and 2.00 dB is required
  Work       repoint from Tern, keep Large (7.51 dB spare)

Niue
  Satellite  Petrel at 150° W
  Dish       Large, 1.80 m
  Azimuth    63.71° clockwise from true north
  Elevation  47.95°, over a skyline of 0.00°
  Distance   37209 km
  Bandwidth  3 units
  Rain loss  up to 5.67 dB for 99.9% of the year
  Spare      7.97 dB in that rain, and 2.00 dB is required
  Work       repoint from Tern, keep Large (7.97 dB spare)

Suva
  Satellite  Tern at 172° E
  Dish       Large, 1.80 m
  Azimuth    341.20° clockwise from true north
  Elevation  67.80°, over a skyline of 0.00°
  Distance   36188 km
  Bandwidth  5 units
  Rain loss  up to 5.49 dB for 99.9% of the year
  Spare      8.46 dB in that rain, and 2.00 dB is required
  Work       none, keep Large (8.46 dB spare)

BRANCHES THAT NEED A SECOND KIND OF LINK: 0

CAPACITY

Satellite  Branches  Units used  Capacity
Tern              1           5         5
Petrel            1           3         3
Albatross         1           2         2

VISITS: 2

Apia: repoint from Tern, keep Large (7.51 dB spare)
Niue: repoint from Tern, keep Large (7.97 dB spare)

DISHES TO ORDER: 0
