site,satellite,dish
Suva,Tern,Compact
Pago Pago,Albatross,Storm
Apia,Tern,Storm
Funafuti,Tern,Storm
