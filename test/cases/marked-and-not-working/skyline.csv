site,from_azimuth,to_azimuth,elevation
Suva,300,40,14
Pago Pago,250,340,66
