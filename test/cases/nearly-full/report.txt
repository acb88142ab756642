POINTING CARDS: 10

A0
  Satellite  Tern at 172° E
  Dish       Large, 1.80 m
  Azimuth    341.20° clockwise from true north
  Elevation  67.80°, over a skyline of 0.00°
  Distance   36188 km
  Bandwidth  2 units
  Rain loss  up to 5.49 dB for 99.9% of the year
  Spare      8.46 dB in that rain, and 2.00 dB is required
  Work       none, keep Large (8.46 dB spare)

A1
  Satellite  Tern at 172° E
  Dish       Large, 1.80 m
  Azimuth    341.20° clockwise from true north
  Elevation  67.80°, over a skyline of 0.00°
  Distance   36188 km
  Bandwidth  2 units
  Rain loss  up to 5.49 dB for 99.9% of the year
  Spare      8.46 dB in that rain, and 2.00 dB is required
  Work       none, keep Large (8.46 dB spare)

A2
  Satellite  Tern at 172° E
  Dish       Large, 1.80 m
  Azimuth    341.20° clockwise from true north
  Elevation  67.80°, over a skyline of 0.00°
  Distance   36188 km
  Bandwidth  2 units
  Rain loss  up to 5.49 dB for 99.9% of the year
  Spare      8.46 dB in that rain, and 2.00 dB is required
  Work       none, keep Large (8.46 dB spare)

A3
  Satellite  Tern at 172° E
  Dish       Large, 1.80 m
  Azimuth    341.20° clockwise from true north
  Elevation  67.80°, over a skyline of 0.00°
  Distance   36188 km
  Bandwidth  2 units
  Rain loss  up to 5.49 dB for 99.9% of the year
  Spare      8.46 dB in that rain, and 2.00 dB is required
  Work       none, keep Large (8.46 dB spare)

A4
  Satellite  Tern at 172° E
  Dish       Large, 1.80 m
  Azimuth    341.20° clockwise from true north
  Elevation  67.80°, over a skyline of 0.00°
  Distance   36188 km
  Bandwidth  2 units
  Rain loss  up to 5.49 dB for 99.9% of the year
  Spare      8.46 dB in that rain, and 2.00 dB is required
  Work       none, keep Large (8.46 dB spare)

B0
  Satellite  Albatross at 140° E
  Dish       Large, 1.80 m
  Azimuth    291.56° clockwise from true north
  Elevation  42.10°, over a skyline of 0.00°
  Distance   37620 km
  Bandwidth  1 unit
  Rain loss  up to 5.96 dB for 99.9% of the year
  Spare      7.51 dB in that rain, and 2.00 dB is required
  Work       repoint from Petrel, keep Large (7.51 dB spare)

B1
  Satellite  Albatross at 140° E
  Dish       Large, 1.80 m
  Azimuth    291.56° clockwise from true north
  Elevation  42.10°, over a skyline of 0.00°
  Distance   37620 km
  Bandwidth  1 unit
  Rain loss  up to 5.96 dB for 99.9% of the year
  Spare      7.51 dB in that rain, and 2.00 dB is required
  Work       repoint from Petrel, keep Large (7.51 dB spare)

C0
  Satellite  Albatross at 140° E
  Dish       Large, 1.80 m
  Azimuth    291.56° clockwise from true north
  Elevation  42.10°, over a skyline of 0.00°
  Distance   37620 km
  Bandwidth  2 units
  Rain loss  up to 5.96 dB for 99.9% of the year
  Spare      7.51 dB in that rain, and 2.00 dB is required
  Work       repoint from Noddy, keep Large (7.51 dB spare)

D0
  Satellite  Noddy at 170° W
  Dish       Large, 1.80 m
  Azimuth    34.55° clockwise from true north
  Elevation  64.80°, over a skyline of 0.00°
  Distance   36304 km
  Bandwidth  2 units
  Rain loss  up to 5.46 dB for 99.9% of the year
  Spare      8.47 dB in that rain, and 2.00 dB is required
  Work       repoint from Petrel, keep Large (8.47 dB spare)

E0
  Satellite  Tern at 172° E
  Dish       Large, 1.80 m
  Azimuth    341.20° clockwise from true north
  Elevation  67.80°, over a skyline of 0.00°
  Distance   36188 km
  Bandwidth  2 units
  Rain loss  up to 5.49 dB for 99.9% of the year
  Spare      8.46 dB in that rain, and 2.00 dB is required
  Work       install

BRANCHES THAT NEED A SECOND KIND OF LINK: 0

CAPACITY

Satellite  Branches  Units used  Capacity
Tern              6          12        12
Petrel            0           0         2
Albatross         3           4         4
Noddy             1           2         2

VISITS: 5

B0: repoint from Petrel, keep Large (7.51 dB spare)
B1: repoint from Petrel, keep Large (7.51 dB spare)
C0: repoint from Noddy, keep Large (7.51 dB spare)
D0: repoint from Petrel, keep Large (8.47 dB spare)
E0: install

DISHES TO ORDER: 1

Large: 1
