name,latitude,longitude,altitude_m,rain_mm_h,rain_height_km,availability_percent,margin_db,bandwidth,can_visit
Apia,-18,178,10,95,4.9,99.9,2,3,yes
Niue,-18,178,10,95,4.9,99.9,2,3,yes
Suva,-18,178,10,95,4.9,99.9,2,6,no
Avarua,-18,178,10,95,4.9,99.9,2,7,yes
Lau,-18,178,10,95,4.9,99.9,2,2,yes
Yap,-18,178,10,95,4.9,99.9,2,3,yes
Aru,-18,178,10,95,4.9,99.9,2,3,yes
