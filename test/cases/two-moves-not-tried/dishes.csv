name,diameter_m,efficiency,noise_k
Large,1.8,0.65,105
