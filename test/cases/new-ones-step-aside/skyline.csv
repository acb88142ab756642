site,from_azimuth,to_azimuth,elevation
Yap,61,67,80
