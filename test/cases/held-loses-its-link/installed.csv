site,satellite,dish
Suva,Tern,Large
Apia,Tern,Large
