site,from_azimuth,to_azimuth,elevation
Pago Pago,250,340,66
Hanavave,0,360,35
Hanavave,270,340,74
Suva,300,40,14
