name,diameter_m,efficiency,noise_k
Compact,0.74,0.68,120
Standard,1.2,0.65,110
Large,1.8,0.65,105
Storm,2.4,0.62,100
