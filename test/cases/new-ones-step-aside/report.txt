POINTING CARDS: 5

Suva
  Satellite  Tern at 172° E
  Dish       Large, 1.80 m
  Azimuth    341.20° clockwise from true north
  Elevation  67.80°, over a skyline of 0.00°
  Distance   36188 km
  Bandwidth  6 units
  Rain loss  up to 5.49 dB for 99.9% of the year
  Spare      8.46 dB in that rain, and 2.00 dB is required
  Work       none, keep Large (8.46 dB spare)

Lau
  Satellite  Tern at 172° E
  Dish       Large, 1.80 m
  Azimuth    341.20° clockwise from true north
  Elevation  67.80°, over a skyline of 0.00°
  Distance   36188 km
  Bandwidth  4 units
  Rain loss  up to 5.49 dB for 99.9% of the year
  Spare      8.46 dB in that rain, and 2.00 dB is required
  Work       install

Apia
  Satellite  Petrel at 150° W
  Dish       Large, 1.80 m
  Azimuth    63.71° clockwise from true north
  Elevation  47.95°, over a skyline of 0.00°
  Distance   37209 km
  Bandwidth  3 units
  Rain loss  up to 5.67 dB for 99.9% of the year
  Spare      7.97 dB in that rain, and 2.00 dB is required
  Work       install

Niue
  Satellite  Petrel at 150° W
  Dish       Large, 1.80 m
  Azimuth    63.71° clockwise from true north
  Elevation  47.95°, over a skyline of 0.00°
  Distance   37209 km
  Bandwidth  3 units
  Rain loss  up to 5.67 dB for 99.9% of the year
  Spare      7.97 dB in that rain, and 2.00 dB is required
  Work       install

Yap
  Satellite  Tern at 172° E
  Dish       Large, 1.80 m
  Azimuth    341.20° clockwise from true north
  Elevation  67.80°, over a skyline of 0.00°
  Distance   36188 km
  Bandwidth  6 units
  Rain loss  up to 5.49 dB for 99.9% of the year
  Spare      8.46 dB in that rain, and 2.00 dB is required
  Work       install

BRANCHES THAT NEED A SECOND KIND OF LINK: 0

CAPACITY

Satellite  Branches  Units used  Capacity
Tern              3          16        17
Petrel            2           6         6

VISITS: 4

Lau: install
Apia: install
Niue: install
Yap: install

DISHES TO ORDER: 4

Large: 4
