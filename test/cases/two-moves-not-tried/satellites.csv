name,longitude,capacity,frequency_ghz,eirp_dbw,carrier_mhz,required_cn_db,air_loss_db,rain_k,rain_alpha
Tern,172,2,12.2,50,30,5,0.07,0.025,1.15
Petrel,-150,100,12.2,50,30,5,0.07,0.025,1.15
