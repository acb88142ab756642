site,from_azimuth,to_azimuth,elevation
Suva,61,67,80
Suva,289,295,80
Suva,30,37,80
Suva,310,317,80
Apia,61,67,80
Apia,289,295,80
Apia,310,317,80
Niue,289,295,80
Niue,30,37,80
Niue,310,317,80
Avarua,30,37,80
Avarua,310,317,80
Lau,338,344,80
Lau,61,67,80
Lau,30,37,80
Lau,310,317,80
Yap,338,344,80
Yap,61,67,80
Yap,289,295,80
Aru,338,344,80
Aru,289,295,80
Aru,30,37,80
Aru,310,317,80
Nias,61,67,80
Nias,289,295,80
Nias,30,37,80
Nias,310,317,80
Sulu,338,344,80
Sulu,61,67,80
Sulu,289,295,80
Sulu,310,317,80
