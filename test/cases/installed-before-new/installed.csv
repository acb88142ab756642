site,satellite,dish
Suva,Tern,Large
Pago Pago,Tern,Standard
Hanavave,Petrel,Compact
