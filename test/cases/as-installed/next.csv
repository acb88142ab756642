site,satellite,dish
"Levuka, Ovalau",Tern,Compact
Apia,Albatross,Storm
Funafuti,Tern,Standard
Pago Pago,Petrel,Large
