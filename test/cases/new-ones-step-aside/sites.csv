name,latitude,longitude,altitude_m,rain_mm_h,rain_height_km,availability_percent,margin_db,bandwidth,can_visit
Suva,-18,178,10,95,4.9,99.9,2,6,yes
Lau,-18,178,10,95,4.9,99.9,2,4,yes
Apia,-18,178,10,95,4.9,99.9,2,3,yes
Niue,-18,178,10,95,4.9,99.9,2,3,yes
Yap,-18,178,10,95,4.9,99.9,2,6,yes
