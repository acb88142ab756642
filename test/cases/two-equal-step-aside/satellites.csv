name,longitude,capacity,frequency_ghz,eirp_dbw,carrier_mhz,required_cn_db,air_loss_db,rain_k,rain_alpha
S0,135,3,3.9,40,30,5,0.04,0.0002,1.4
S1,160,3,3.9,38,30,5,0.04,0.0002,1.4
S2,-175,6,12.2,48,30,5,0.07,0.025,1.15
