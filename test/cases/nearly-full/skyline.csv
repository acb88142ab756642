site,from_azimuth,to_azimuth,elevation
A0,289,295,80
A0,30,37,80
A1,289,295,80
A1,30,37,80
A2,289,295,80
A2,30,37,80
A3,289,295,80
A3,30,37,80
A4,289,295,80
A4,30,37,80
B0,61,67,80
B0,30,37,80
B1,61,67,80
B1,30,37,80
C0,338,344,80
C0,61,67,80
D0,338,344,80
D0,61,67,80
D0,289,295,80
E0,61,67,80
E0,289,295,80
E0,30,37,80
