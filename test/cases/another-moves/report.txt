POINTING CARDS: 3

Apia
  Satellite  Tern at 172° E
  Dish       Standard, 1.20 m
  Azimuth    309.35° clockwise from true north
  Elevation  65.16°, over a skyline of 0.00°
  Distance   36290 km
  Bandwidth  4 units
  Rain loss  up to 3.45 dB for 99.7% of the year
  Spare      4.58 dB in that rain, and 2.00 dB is required
  Work       none, keep Large (8.19 dB spare)

Nouméa
  Satellite  Petrel at 150° W
  Dish       Large, 1.80 m
  Azimuth    68.29° clockwise from true north
  Elevation  35.01°, over a skyline of 0.00°
  Distance   38178 km
  Bandwidth  4 units
  Rain loss  up to 12.12 dB for 99.9% of the year
  Spare      2.11 dB in that rain, and 2.00 dB is required
  Work       repoint from Tern, replace Standard

Suva
  Satellite  Tern at 172° E
  Dish       Large, 1.80 m
  Azimuth    340.05° clockwise from true north
  Elevation  67.48°, over a skyline of 14.00°
  Distance   36200 km
  Bandwidth  4 units
  Rain loss  up to 5.48 dB for 99.9% of the year
  Spare      5.47 dB in that rain, and 2.00 dB is required
  Work       install

BRANCHES THAT NEED A SECOND KIND OF LINK: 0

CAPACITY

Satellite  Branches  Units used  Capacity
Tern              2           8         8
Petrel            1           4         4
Albatross         0           0         0

VISITS: 2

Nouméa: repoint from Tern, replace Standard
Suva: install

DISHES TO ORDER: 2

Large: 2
