POINTING CARDS: 1

Apia
  Satellite  Tern at 172° E
  Dish       Large, 1.80 m
  Azimuth    341.20° clockwise from true north
  Elevation  67.80°, over a skyline of 0.00°
  Distance   36188 km
  Bandwidth  2 units
  Rain loss  up to 5.49 dB for 99.9% of the year
  Spare      8.46 dB in that rain, and 2.00 dB is required
  Work       none, keep Large (8.46 dB spare)

BRANCHES THAT NEED A SECOND KIND OF LINK: 1

Suva: no room for 4 units on Tern; it loses its link on Tern

CAPACITY

Satellite  Branches  Units used  Capacity
Tern              1           2         5

VISITS: 0

DISHES TO ORDER: 0
