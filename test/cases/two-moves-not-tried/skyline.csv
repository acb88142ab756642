site,from_azimuth,to_azimuth,elevation
Suva,61,67,80
