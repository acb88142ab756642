site,satellite,dish
pago pago,TERN,large
Apia,Tern,Large
Hanavave,Petrel,Compact
"Levuka, Ovalau",tern,STORM
Suva,Tern,Compact
