name,longitude,capacity,frequency_ghz,eirp_dbw,carrier_mhz,required_cn_db,air_loss_db,rain_k,rain_alpha
Tern,172,9,12.2,47,30,5,0.07,0.025,1.15
Petrel,-150,9,19.7,55,60,5,0.3,0.091,1.02
Albatross,140,9,3.9,38,30,5,0.04,0.0002,1.4
