site,from_azimuth,to_azimuth,elevation
