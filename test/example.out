POINTING CARDS: 7

Suva
  Satellite  Tern at 172° E
  Dish       Large, 1.80 m
  Azimuth    340.05° clockwise from true north
  Elevation  67.48°, over a skyline of 14.00°
  Distance   36200 km
  Bandwidth  12 units
  Rain loss  up to 5.48 dB for 99.9% of the year
  Spare      5.47 dB in that rain, and 2.00 dB is required

Apia
  Satellite  Tern at 172° E
  Dish       Standard, 1.20 m
  Azimuth    309.35° clockwise from true north
  Elevation  65.16°, over a skyline of 0.00°
  Distance   36290 km
  Bandwidth  8 units
  Rain loss  up to 3.45 dB for 99.7% of the year
  Spare      4.58 dB in that rain, and 2.00 dB is required

Nuku'alofa
  Satellite  Tern at 172° E
  Dish       Compact, 0.74 m
  Azimuth    327.77° clockwise from true north
  Elevation  61.29°, over a skyline of 0.00°
  Distance   36456 km
  Bandwidth  6 units
  Rain loss  up to 1.63 dB for 99.5% of the year
  Spare      3.34 dB in that rain, and 2.00 dB is required

Honiara
  Satellite  Albatross at 140° E
  Dish       Large, 1.80 m
  Azimuth    294.27° clockwise from true north
  Elevation  64.25°, over a skyline of 0.00°
  Distance   36328 km
  Bandwidth  8 units
  Rain loss  up to 0.38 dB for 99.99% of the year
  Spare      5.23 dB in that rain, and 2.00 dB is required

Funafuti
  Satellite  Tern at 172° E
  Dish       Standard, 1.20 m
  Azimuth    319.52° clockwise from true north
  Elevation  76.90°, over a skyline of 0.00°
  Distance   35927 km
  Bandwidth  2 units
  Rain loss  up to 2.93 dB for 99.5% of the year
  Spare      5.45 dB in that rain, and 2.00 dB is required

Avarua
  Satellite  Petrel at 150° W
  Dish       Compact, 0.74 m
  Azimuth    25.50° clockwise from true north
  Elevation  62.79°, over a skyline of 0.00°
  Distance   36388 km
  Bandwidth  4 units
  Rain loss  up to 4.76 dB for 99.5% of the year
  Spare      3.26 dB in that rain, and 2.00 dB is required

Pago Pago
  Satellite  Petrel at 150° W
  Dish       Large, 1.80 m
  Azimuth    56.89° clockwise from true north
  Elevation  60.81°, over a skyline of 0.00°
  Distance   36480 km
  Bandwidth  5 units
  Rain loss  up to 11.11 dB for 99.7% of the year
  Spare      3.74 dB in that rain, and 2.00 dB is required

BRANCHES THAT NEED A SECOND KIND OF LINK: 3

Hanavave: no satellite is above its skyline
Kolonia: no dish meets its rain margin (Storm on Tern is 10.24 dB short)
Nouméa: no room for 25 units on Tern or Petrel or Albatross

CAPACITY

Satellite  Branches  Units used  Capacity
Tern              4          28        30
Petrel            2           9        20
Albatross         1           8        12
