POINTING CARDS: 1

Suva
  Satellite  Tern at 172° E
  Dish       Large, 1.80 m
  Azimuth    341.20° clockwise from true north
  Elevation  67.80°, over a skyline of 0.00°
  Distance   36188 km
  Bandwidth  2 units
  Rain loss  up to 5.49 dB for 99.9% of the year
  Spare      8.46 dB in that rain, and 2.00 dB is required
  Work       install

BRANCHES THAT NEED A SECOND KIND OF LINK: 0

CAPACITY

Satellite  Branches  Units used  Capacity
Tern              1           2         5

VISITS: 1

Suva: install

DISHES TO ORDER: 1

Large: 1
