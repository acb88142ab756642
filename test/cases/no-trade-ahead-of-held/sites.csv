name,latitude,longitude,altitude_m,rain_mm_h,rain_height_km,availability_percent,margin_db,bandwidth,can_visit
Suva,-18,178,10,95,4.9,99.9,2,5,no
Apia,-18,178,10,95,4.9,99.9,2,3,yes
Niue,-18,178,10,95,4.9,99.9,2,3,yes
Avarua,-18,178,10,95,4.9,99.9,2,5,yes
Lau,-18,178,10,95,4.9,99.9,2,5,no
Yap,-18,178,10,95,4.9,99.9,2,4,yes
Aru,-18,178,10,95,4.9,99.9,2,3,yes
Nias,-18,178,10,95,4.9,99.9,2,1,yes
Sulu,-18,178,10,95,4.9,99.9,2,1,yes
