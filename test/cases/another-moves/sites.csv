name,latitude,longitude,altitude_m,rain_mm_h,rain_height_km,availability_percent,margin_db,bandwidth,can_visit
Apia,-13.83,-171.76,5,105,5.0,99.7,2,4,no
Nouméa,-22.27,166.45,12,65,4.4,99.9,2,4,yes
Suva,-18.14,178.44,10,95,4.9,99.9,2,4,yes
