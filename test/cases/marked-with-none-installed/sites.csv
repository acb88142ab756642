name,latitude,longitude,altitude_m,rain_mm_h,rain_height_km,availability_percent,margin_db,bandwidth,can_visit
Suva,-18.14,178.44,10,95,4.9,99.9,2,3,NO
Honiara,-9.43,159.95,20,110,5.1,99.99,2,2,Yes
Pago Pago,-14.28,-170.7,4,120,5.0,99.7,2,1,
