site,from_azimuth,to_azimuth,elevation
Suva,300,40,14
Hanavave,0,360,35
Hanavave,270,340,74
