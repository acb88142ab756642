site,satellite,dish
Pago Pago,Tern,Large
Apia,Tern,Large
"Levuka, Ovalau",Tern,Storm
Suva,Tern,Compact
