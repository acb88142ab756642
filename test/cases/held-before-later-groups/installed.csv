site,satellite,dish
Apia,Tern,Large
Niue,Tern,Large
Suva,Tern,Large
Avarua,Petrel,Large
Lau,Tern,Large
Yap,Petrel,Large
