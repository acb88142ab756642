name,diameter_m,efficiency,noise_k
D0.74,0.74,0.65,110
D1.2,1.2,0.65,110
D1.8,1.8,0.65,110
D2.4,2.4,0.65,110
