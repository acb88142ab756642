POINTING CARDS: 1

Suva
  Satellite  Albatross at 140° E
  Dish       Large, 1.80 m
  Azimuth    291.39° clockwise from true north
  Elevation  41.61°, over a skyline of 0.00°
  Distance   37656 km
  Bandwidth  3 units
  Rain loss  up to 0.12 dB for 99.9% of the year
  Spare      5.68 dB in that rain, and 2.00 dB is required

BRANCHES THAT NEED A SECOND KIND OF LINK: 3

Apia: no dish meets its rain margin (Storm on Tern is 19.43 dB short)
Hanavave: no satellite is above its skyline
Honiara: no room for 9 units on Albatross

CAPACITY

Satellite  Branches  Units used  Capacity
Tern              0           0         5
Petrel            0           0         5
Albatross         1           3         5
