site,satellite,dish
b5,S2,d1.8
b0,S2,d1.8
b3,S2,d0.74
