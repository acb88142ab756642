POINTING CARDS: 8

Apia
  Satellite  Noddy at 170° W
  Dish       Large, 1.80 m
  Azimuth    34.55° clockwise from true north
  Elevation  64.80°, over a skyline of 0.00°
  Distance   36304 km
  Bandwidth  3 units
  Rain loss  up to 5.46 dB for 99.9% of the year
  Spare      8.47 dB in that rain, and 2.00 dB is required
  Work       repoint from Tern, keep Large (8.47 dB spare)

Niue
  Satellite  Tern at 172° E
  Dish       Large, 1.80 m
  Azimuth    341.20° clockwise from true north
  Elevation  67.80°, over a skyline of 0.00°
  Distance   36188 km
  Bandwidth  3 units
  Rain loss  up to 5.49 dB for 99.9% of the year
  Spare      8.46 dB in that rain, and 2.00 dB is required
  Work       repoint from Petrel, keep Large (8.46 dB spare)

Avarua
  Satellite  Petrel at 150° W
  Dish       Large, 1.80 m
  Azimuth    63.71° clockwise from true north
  Elevation  47.95°, over a skyline of 0.00°
  Distance   37209 km
  Bandwidth  5 units
  Rain loss  up to 5.67 dB for 99.9% of the year
  Spare      7.97 dB in that rain, and 2.00 dB is required
  Work       repoint from Albatross, keep Large (7.97 dB spare)

Lau
  Satellite  Albatross at 140° E
  Dish       Large, 1.80 m
  Azimuth    291.56° clockwise from true north
  Elevation  42.10°, over a skyline of 0.00°
  Distance   37620 km
  Bandwidth  5 units
  Rain loss  up to 5.96 dB for 99.9% of the year
  Spare      7.51 dB in that rain, and 2.00 dB is required
  Work       none, keep Large (7.51 dB spare)

Yap
  Satellite  Gannet at 160° E
  Dish       Large, 1.80 m
  Azimuth    313.53° clockwise from true north
  Elevation  60.50°, over a skyline of 0.00°
  Distance   36494 km
  Bandwidth  4 units
  Rain loss  up to 5.44 dB for 99.9% of the year
  Spare      8.44 dB in that rain, and 2.00 dB is required
  Work       repoint from Noddy, keep Large (8.44 dB spare)

Aru
  Satellite  Petrel at 150° W
  Dish       Large, 1.80 m
  Azimuth    63.71° clockwise from true north
  Elevation  47.95°, over a skyline of 0.00°
  Distance   37209 km
  Bandwidth  3 units
  Rain loss  up to 5.67 dB for 99.9% of the year
  Spare      7.97 dB in that rain, and 2.00 dB is required
  Work       repoint from Tern, keep Large (7.97 dB spare)

Nias
  Satellite  Tern at 172° E
  Dish       Large, 1.80 m
  Azimuth    341.20° clockwise from true north
  Elevation  67.80°, over a skyline of 0.00°
  Distance   36188 km
  Bandwidth  1 unit
  Rain loss  up to 5.49 dB for 99.9% of the year
  Spare      8.46 dB in that rain, and 2.00 dB is required
  Work       install

Sulu
  Satellite  Noddy at 170° W
  Dish       Large, 1.80 m
  Azimuth    34.55° clockwise from true north
  Elevation  64.80°, over a skyline of 0.00°
  Distance   36304 km
  Bandwidth  1 unit
  Rain loss  up to 5.46 dB for 99.9% of the year
  Spare      8.47 dB in that rain, and 2.00 dB is required
  Work       install

BRANCHES THAT NEED A SECOND KIND OF LINK: 1

Suva: no room for 5 units on Tern; it loses its link on Tern

CAPACITY

Satellite  Branches  Units used  Capacity
Tern              2           4         6
Petrel            2           8         8
Albatross         1           5         5
Noddy             2           4         4
Gannet            1           4         4

VISITS: 7

Apia: repoint from Tern, keep Large (8.47 dB spare)
Niue: repoint from Petrel, keep Large (8.46 dB spare)
Avarua: repoint from Albatross, keep Large (7.97 dB spare)
Yap: repoint from Noddy, keep Large (8.44 dB spare)
Aru: repoint from Tern, keep Large (7.97 dB spare)
Nias: install
Sulu: install

DISHES TO ORDER: 2

Large: 2
