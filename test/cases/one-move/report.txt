POINTING CARDS: 3

Nouméa
  Satellite  Albatross at 140° E
  Dish       Standard, 1.20 m
  Azimuth    307.27° clockwise from true north
  Elevation  50.43°, over a skyline of 0.00°
  Distance   37049 km
  Bandwidth  8 units
  Rain loss  up to 0.06 dB for 99.9% of the year
  Spare      2.33 dB in that rain, and 2.00 dB is required
  Work       none, keep Standard (2.33 dB spare)

Ducos
  Satellite  Petrel at 150° W
  Dish       Large, 1.80 m
  Azimuth    68.34° clockwise from true north
  Elevation  35.01°, over a skyline of 0.00°
  Distance   38178 km
  Bandwidth  8 units
  Rain loss  up to 12.13 dB for 99.9% of the year
  Spare      2.10 dB in that rain, and 2.00 dB is required
  Work       repoint from Albatross, keep Storm (4.45 dB spare)

Honiara
  Satellite  Albatross at 140° E
  Dish       Large, 1.80 m
  Azimuth    294.27° clockwise from true north
  Elevation  64.25°, over a skyline of 0.00°
  Distance   36328 km
  Bandwidth  8 units
  Rain loss  up to 0.38 dB for 99.99% of the year
  Spare      5.23 dB in that rain, and 2.00 dB is required
  Work       install

BRANCHES THAT NEED A SECOND KIND OF LINK: 0

CAPACITY

Satellite  Branches  Units used  Capacity
Tern              0           0         0
Petrel            1           8         8
Albatross         2          16        16

VISITS: 2

Ducos: repoint from Albatross, keep Storm (4.45 dB spare)
Honiara: install

DISHES TO ORDER: 1

Large: 1
