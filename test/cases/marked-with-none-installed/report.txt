POINTING CARDS: 2

Honiara
  Satellite  Albatross at 140° E
  Dish       Large, 1.80 m
  Azimuth    294.27° clockwise from true north
  Elevation  64.25°, over a skyline of 0.00°
  Distance   36328 km
  Bandwidth  2 units
  Rain loss  up to 0.38 dB for 99.99% of the year
  Spare      5.23 dB in that rain, and 2.00 dB is required

Pago Pago
  Satellite  Petrel at 150° W
  Dish       Large, 1.80 m
  Azimuth    56.89° clockwise from true north
  Elevation  60.81°, over a skyline of 0.00°
  Distance   36480 km
  Bandwidth  1 unit
  Rain loss  up to 11.11 dB for 99.7% of the year
  Spare      3.74 dB in that rain, and 2.00 dB is required

BRANCHES THAT NEED A SECOND KIND OF LINK: 1

Suva: it can't be visited to install a dish

CAPACITY

Satellite  Branches  Units used  Capacity
Tern              0           0        10
Petrel            1           1        10
Albatross         1           2        10
