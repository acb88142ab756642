name,latitude,longitude,altitude_m,rain_mm_h,rain_height_km,availability_percent,margin_db,bandwidth
Suva,-18.14,178.44,10,95,4.9,99.9,2,12
Apia,-13.83,-171.76,5,105,5.0,99.7,2,8
Nuku'alofa,-21.14,-175.2,3,75,4.6,99.5,2,6
Honiara,-9.43,159.95,20,110,5.1,99.99,2,8
Funafuti,-8.52,179.2,2,115,5.1,99.5,2,2
Avarua,-21.21,-159.78,6,70,4.5,99.5,2,4
Pago Pago,-14.28,-170.7,4,120,5.0,99.7,2,5
Hanavave,-10.46,-138.66,15,60,4.9,99.5,2,1
Kolonia,6.96,158.21,30,145,5.2,99.99,4,4
Nouméa,-22.27,166.45,12,65,4.4,99.9,2,25
