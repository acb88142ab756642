site,from_azimuth,to_azimuth,elevation
Pago Pago,250,340,66
