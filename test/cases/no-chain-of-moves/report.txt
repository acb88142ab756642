POINTING CARDS: 2

Suva
  Satellite  Albatross at 140° E
  Dish       Large, 1.80 m
  Azimuth    291.39° clockwise from true north
  Elevation  41.61°, over a skyline of 0.00°
  Distance   37656 km
  Bandwidth  8 units
  Rain loss  up to 0.12 dB for 99.9% of the year
  Spare      5.68 dB in that rain, and 2.00 dB is required
  Work       none, keep Large (5.68 dB spare)

Apia
  Satellite  Tern at 172° E
  Dish       Standard, 1.20 m
  Azimuth    309.35° clockwise from true north
  Elevation  65.16°, over a skyline of 0.00°
  Distance   36290 km
  Bandwidth  8 units
  Rain loss  up to 3.45 dB for 99.7% of the year
  Spare      4.58 dB in that rain, and 2.00 dB is required
  Work       none, keep Large (8.19 dB spare)

BRANCHES THAT NEED A SECOND KIND OF LINK: 1

Honiara: no room for 8 units on Albatross

CAPACITY

Satellite  Branches  Units used  Capacity
Tern              1           8         8
Petrel            0           0         8
Albatross         1           8         8

VISITS: 0

DISHES TO ORDER: 0
