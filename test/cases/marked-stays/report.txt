POINTING CARDS: 1

Apia
  Satellite  Tern at 172° E
  Dish       Standard, 1.20 m
  Azimuth    309.35° clockwise from true north
  Elevation  65.16°, over a skyline of 0.00°
  Distance   36290 km
  Bandwidth  4 units
  Rain loss  up to 3.45 dB for 99.7% of the year
  Spare      4.58 dB in that rain, and 2.00 dB is required
  Work       none, keep Large (8.19 dB spare)

BRANCHES THAT NEED A SECOND KIND OF LINK: 1

Suva: no room for 4 units on Tern or Albatross

CAPACITY

Satellite  Branches  Units used  Capacity
Tern              1           4         4
Petrel            0           0         4
Albatross         0           0         0

VISITS: 0

DISHES TO ORDER: 0
