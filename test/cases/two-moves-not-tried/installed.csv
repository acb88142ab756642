site,satellite,dish
Apia,Tern,Large
Niue,Tern,Large
Suva,Tern,Large
