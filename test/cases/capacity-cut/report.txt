POINTING CARDS: 3

Apia
  Satellite  Tern at 172° E
  Dish       Standard, 1.20 m
  Azimuth    309.35° clockwise from true north
  Elevation  65.16°, over a skyline of 0.00°
  Distance   36290 km
  Bandwidth  8 units
  Rain loss  up to 3.45 dB for 99.7% of the year
  Spare      4.58 dB in that rain, and 2.00 dB is required
  Work       none, keep Standard (4.58 dB spare)

Funafuti
  Satellite  Petrel at 150° W
  Dish       Standard, 1.20 m
  Azimuth    76.06° clockwise from true north
  Elevation  52.92°, over a skyline of 0.00°
  Distance   36899 km
  Bandwidth  8 units
  Rain loss  up to 8.42 dB for 99.5% of the year
  Spare      2.93 dB in that rain, and 2.00 dB is required
  Work       repoint from Tern, keep Standard (2.93 dB spare)

Nuku'alofa
  Satellite  Tern at 172° E
  Dish       Compact, 0.74 m
  Azimuth    327.77° clockwise from true north
  Elevation  61.29°, over a skyline of 0.00°
  Distance   36456 km
  Bandwidth  6 units
  Rain loss  up to 1.63 dB for 99.5% of the year
  Spare      3.34 dB in that rain, and 2.00 dB is required
  Work       none, keep Compact (3.34 dB spare)

BRANCHES THAT NEED A SECOND KIND OF LINK: 1

Suva: no room for 12 units on Tern or Albatross; it loses its link on Tern

CAPACITY

Satellite  Branches  Units used  Capacity
Tern              2          14        14
Petrel            1           8         8
Albatross         0           0         0

VISITS: 1

Funafuti: repoint from Tern, keep Standard (2.93 dB spare)

DISHES TO ORDER: 0
