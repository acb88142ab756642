name,latitude,longitude,altitude_m,rain_mm_h,rain_height_km,availability_percent,margin_db,bandwidth,can_visit
Apia,-18,178,10,95,4.9,99.9,2,1,yes
Niue,-18,178,10,95,4.9,99.9,2,1,yes
Suva,-18,178,10,95,4.9,99.9,2,2,yes
