site,satellite,dish
Apia,Tern,Large
Nouméa,Petrel,Large
Suva,Tern,Large
