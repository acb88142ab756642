site,satellite,dish
Apia,Tern,Large
Nouméa,Tern,Standard
