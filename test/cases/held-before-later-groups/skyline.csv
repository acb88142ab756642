site,from_azimuth,to_azimuth,elevation
Apia,289,295,80
Niue,289,295,80
Suva,61,67,80
Suva,289,295,80
Avarua,338,344,80
Lau,338,344,80
Lau,289,295,80
Yap,61,67,80
Yap,289,295,80
Aru,61,67,80
Aru,289,295,80
