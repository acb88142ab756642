site,satellite,dish
Apia,Tern,Large
