name,latitude,longitude,altitude_m,rain_mm_h,rain_height_km,availability_percent,margin_db,bandwidth,can_visit
Nuku'alofa,-21.14,-175.2,3,75,4.6,99.5,2,1,no
Apia,-13.83,-171.76,5,105,5.0,99.7,2,2,no
Hanavave,-10.46,-138.66,15,60,4.9,99.5,2,1,no
Funafuti,-8.52,179.2,2,115,5.1,99.5,2,2,
