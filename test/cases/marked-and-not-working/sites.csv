name,latitude,longitude,altitude_m,rain_mm_h,rain_height_km,availability_percent,margin_db,bandwidth,can_visit
Suva,-18.14,178.44,10,95,4.9,99.9,2,3,no
Pago Pago,-14.28,-170.7,4,120,5.0,99.7,2,2,no
Apia,-13.83,-171.76,5,105,5.0,99.7,30,2,no
Funafuti,-8.52,179.2,2,115,5.1,99.5,2,1,no
