site,satellite,dish
Apia,Tern,Storm
