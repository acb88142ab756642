site,from_azimuth,to_azimuth,elevation
B3,0,60,85
B3,300,330,85
