site,satellite,dish
A0,Tern,Large
A1,Tern,Large
A2,Tern,Large
A3,Tern,Large
A4,Tern,Large
B0,Petrel,Large
B1,Petrel,Large
C0,Noddy,Large
D0,Petrel,Large
