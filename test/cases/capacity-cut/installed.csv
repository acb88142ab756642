site,satellite,dish
Funafuti,Tern,Standard
Suva,Tern,Large
Apia,Tern,Standard
Nuku'alofa,Tern,Compact
