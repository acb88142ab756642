POINTING CARDS: 4

Apia
  Satellite  Albatross at 140° E
  Dish       Large, 1.80 m
  Azimuth    282.03° clockwise from true north
  Elevation  33.01°, over a skyline of 0.00°
  Distance   38348 km
  Bandwidth  8 units
  Rain loss  up to 0.09 dB for 99.7% of the year
  Spare      5.59 dB in that rain, and 2.00 dB is required
  Work       none, keep Storm (8.07 dB spare)

Nuku'alofa
  Satellite  Tern at 172° E
  Dish       Compact, 0.74 m
  Azimuth    327.77° clockwise from true north
  Elevation  61.29°, over a skyline of 0.00°
  Distance   36456 km
  Bandwidth  6 units
  Rain loss  up to 1.63 dB for 99.5% of the year
  Spare      3.34 dB in that rain, and 2.00 dB is required
  Work       install

Funafuti
  Satellite  Tern at 172° E
  Dish       Standard, 1.20 m
  Azimuth    319.52° clockwise from true north
  Elevation  76.90°, over a skyline of 0.00°
  Distance   35927 km
  Bandwidth  2 units
  Rain loss  up to 2.93 dB for 99.5% of the year
  Spare      5.45 dB in that rain, and 2.00 dB is required
  Work       replace Compact

Pago Pago
  Satellite  Petrel at 150° W
  Dish       Large, 1.80 m
  Azimuth    56.89° clockwise from true north
  Elevation  60.81°, over a skyline of 0.00°
  Distance   36480 km
  Bandwidth  5 units
  Rain loss  up to 11.11 dB for 99.7% of the year
  Spare      3.74 dB in that rain, and 2.00 dB is required
  Work       repoint from Tern, keep Large (3.74 dB spare)

BRANCHES THAT NEED A SECOND KIND OF LINK: 0

CAPACITY

Satellite  Branches  Units used  Capacity
Tern              2           8        30
Petrel            1           5        20
Albatross         1           8        12

VISITS: 3

Nuku'alofa: install
Funafuti: replace Compact
Pago Pago: repoint from Tern, keep Large (3.74 dB spare)

DISHES TO ORDER: 2

Compact: 1
Standard: 1
