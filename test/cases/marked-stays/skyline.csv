site,from_azimuth,to_azimuth,elevation
Suva,300,40,14
