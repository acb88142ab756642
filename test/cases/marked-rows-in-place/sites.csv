name,latitude,longitude,altitude_m,rain_mm_h,rain_height_km,availability_percent,margin_db,bandwidth,can_visit
Pago Pago,-14.28,-170.7,4,120,5.0,99.7,2,4,no
Apia,-13.83,-171.76,5,105,5.0,99.7,2,8,
Funafuti,-8.52,179.2,2,115,5.1,99.5,2,2,no
Hanavave,-10.46,-138.66,15,60,4.9,99.5,2,3,
"Levuka, Ovalau",-17.68,178.83,4,95,4.9,99.5,2,2,no
Suva,-18.14,178.44,10,95,4.9,99.9,2,5,No
