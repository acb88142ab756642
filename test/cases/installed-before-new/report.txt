POINTING CARDS: 2

Suva
  Satellite  Tern at 172° E
  Dish       Large, 1.80 m
  Azimuth    340.05° clockwise from true north
  Elevation  67.48°, over a skyline of 14.00°
  Distance   36200 km
  Bandwidth  12 units
  Rain loss  up to 5.48 dB for 99.9% of the year
  Spare      5.47 dB in that rain, and 2.00 dB is required
  Work       none, keep Large (5.47 dB spare)

Pago Pago
  Satellite  Petrel at 150° W
  Dish       Large, 1.80 m
  Azimuth    56.89° clockwise from true north
  Elevation  60.81°, over a skyline of 0.00°
  Distance   36480 km
  Bandwidth  5 units
  Rain loss  up to 11.11 dB for 99.7% of the year
  Spare      3.74 dB in that rain, and 2.00 dB is required
  Work       repoint from Tern, replace Standard

BRANCHES THAT NEED A SECOND KIND OF LINK: 2

Funafuti: no room for 2 units on Tern or Petrel or Albatross
Hanavave: no satellite is above its skyline; it loses its link on Petrel

CAPACITY

Satellite  Branches  Units used  Capacity
Tern              1          12        12
Petrel            1           5         5
Albatross         0           0         0

VISITS: 1

Pago Pago: repoint from Tern, replace Standard

DISHES TO ORDER: 1

Large: 1
