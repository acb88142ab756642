name,latitude,longitude,altitude_m,rain_mm_h,rain_height_km,availability_percent,margin_db,bandwidth,can_visit
B0,-10,166,10,110,5,99.9,2,6,no
B3,-10,160,10,30,5,99.9,2,3,YES
B5,-8,170,10,30,5,99.5,2,3,
