POINTING CARDS: 1

Funafuti
  Satellite  Tern at 172° E
  Dish       Standard, 1.20 m
  Azimuth    319.52° clockwise from true north
  Elevation  76.90°, over a skyline of 0.00°
  Distance   35927 km
  Bandwidth  1 unit
  Rain loss  up to 2.93 dB for 99.5% of the year
  Spare      5.45 dB in that rain, and 2.00 dB is required
  Work       none, keep Storm (11.45 dB spare)

BRANCHES THAT NEED A SECOND KIND OF LINK: 3

Suva: it can't be visited to repoint or replace its dish; it loses its link on Tern
Pago Pago: it can't be visited to repoint or replace its dish; it loses its link on Albatross
Apia: no dish meets its rain margin (Storm on Tern is 19.43 dB short); it loses its link on Tern

CAPACITY

Satellite  Branches  Units used  Capacity
Tern              1           1         9
Petrel            0           0         9
Albatross         0           0         9

VISITS: 0

DISHES TO ORDER: 0
