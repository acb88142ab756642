name,longitude,capacity,frequency_ghz,eirp_dbw,carrier_mhz,required_cn_db,air_loss_db,rain_k,rain_alpha
Tern,172,6,12.2,50,30,5,0.07,0.025,1.15
Petrel,-150,8,12.2,50,30,5,0.07,0.025,1.15
Albatross,140,5,12.2,50,30,5,0.07,0.025,1.15
Noddy,-170,4,12.2,50,30,5,0.07,0.025,1.15
Gannet,160,4,12.2,50,30,5,0.07,0.025,1.15
