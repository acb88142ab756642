name,latitude,longitude,altitude_m,rain_mm_h,rain_height_km,availability_percent,margin_db,bandwidth
Suva,-18.14,178.44,10,95,4.9,99.9,2,3
Apia,-13.83,-171.76,5,105,5.0,99.7,30,2
Hanavave,-10.46,-138.66,15,60,4.9,99.5,2,1
Honiara,-9.43,159.95,20,110,5.1,99.99,2,9
