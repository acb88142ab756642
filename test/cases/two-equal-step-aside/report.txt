POINTING CARDS: 3

B0
  Satellite  S2 at 175° W
  Dish       D1.8, 1.80 m
  Azimuth    63.26° clockwise from true north
  Elevation  64.95°, over a skyline of 0.00°
  Distance   36299 km
  Bandwidth  6 units
  Rain loss  up to 6.81 dB for 99.9% of the year
  Spare      4.77 dB in that rain, and 2.00 dB is required
  Work       none, keep D1.8 (4.77 dB spare)

B3
  Satellite  S0 at 135° E
  Dish       D1.2, 1.20 m
  Azimuth    290.40° clockwise from true north
  Elevation  58.69°, over a skyline of 0.00°
  Distance   36584 km
  Bandwidth  3 units
  Rain loss  up to 0.04 dB for 99.9% of the year
  Spare      4.55 dB in that rain, and 2.00 dB is required
  Work       repoint from S2, replace D0.74

B5
  Satellite  S1 at 160° E
  Dish       D1.2, 1.20 m
  Azimuth    308.26° clockwise from true north
  Elevation  74.98°, over a skyline of 0.00°
  Distance   35971 km
  Bandwidth  3 units
  Rain loss  up to 0.01 dB for 99.5% of the year
  Spare      2.79 dB in that rain, and 2.00 dB is required
  Work       repoint from S2, keep D1.8 (6.31 dB spare)

BRANCHES THAT NEED A SECOND KIND OF LINK: 0

CAPACITY

Satellite  Branches  Units used  Capacity
S0                1           3         3
S1                1           3         3
S2                1           6         6

VISITS: 2

B3: repoint from S2, replace D0.74
B5: repoint from S2, keep D1.8 (6.31 dB spare)

DISHES TO ORDER: 1

D1.2: 1
