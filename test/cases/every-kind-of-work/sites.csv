name,latitude,longitude,altitude_m,rain_mm_h,rain_height_km,availability_percent,margin_db,bandwidth
Apia,-13.83,-171.76,5,105,5.0,99.7,2,8
Nuku'alofa,-21.14,-175.2,3,75,4.6,99.5,2,6
Funafuti,-8.52,179.2,2,115,5.1,99.5,2,2
Pago Pago,-14.28,-170.7,4,120,5.0,99.7,2,5
