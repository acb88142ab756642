name,latitude,longitude,altitude_m,rain_mm_h,rain_height_km,availability_percent,margin_db,bandwidth,can_visit
A0,-18,178,10,95,4.9,99.9,2,2,yes
A1,-18,178,10,95,4.9,99.9,2,2,yes
A2,-18,178,10,95,4.9,99.9,2,2,yes
A3,-18,178,10,95,4.9,99.9,2,2,yes
A4,-18,178,10,95,4.9,99.9,2,2,yes
B0,-18,178,10,95,4.9,99.9,2,1,yes
B1,-18,178,10,95,4.9,99.9,2,1,yes
C0,-18,178,10,95,4.9,99.9,2,2,yes
D0,-18,178,10,95,4.9,99.9,2,2,yes
E0,-18,178,10,95,4.9,99.9,2,2,yes
