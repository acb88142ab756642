site,satellite,dish
Suva,Tern,Large
