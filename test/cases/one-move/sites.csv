name,latitude,longitude,altitude_m,rain_mm_h,rain_height_km,availability_percent,margin_db,bandwidth
Nouméa,-22.27,166.45,12,65,4.4,99.9,2,8
Ducos,-22.23,166.43,8,65,4.4,99.9,2,8
Honiara,-9.43,159.95,20,110,5.1,99.99,2,8
