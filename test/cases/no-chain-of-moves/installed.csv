site,satellite,dish
Suva,Albatross,Large
Apia,Tern,Large
