POINTING CARDS: 2

Apia
  Satellite  Tern at 172° E
  Dish       Standard, 1.20 m
  Azimuth    309.35° clockwise from true north
  Elevation  65.16°, over a skyline of 0.00°
  Distance   36290 km
  Bandwidth  2 units
  Rain loss  up to 3.45 dB for 99.7% of the year
  Spare      4.58 dB in that rain, and 2.00 dB is required
  Work       none, keep Storm (10.57 dB spare)

Funafuti
  Satellite  Tern at 172° E
  Dish       Standard, 1.20 m
  Azimuth    319.52° clockwise from true north
  Elevation  76.90°, over a skyline of 0.00°
  Distance   35927 km
  Bandwidth  2 units
  Rain loss  up to 2.93 dB for 99.5% of the year
  Spare      5.45 dB in that rain, and 2.00 dB is required
  Work       install

BRANCHES THAT NEED A SECOND KIND OF LINK: 2

Nuku'alofa: it can't be visited to install a dish
Hanavave: it can't be visited to install a dish

CAPACITY

Satellite  Branches  Units used  Capacity
Tern              2           4         4
Petrel            0           0         0
Albatross         0           0         0

VISITS: 1

Funafuti: install

DISHES TO ORDER: 1

Standard: 1
