site,from_azimuth,to_azimuth,elevation
Hanavave,0,360,35
Hanavave,270,340,74
