site,satellite,dish
Suva,Tern,Large
Apia,Tern,Large
Niue,Petrel,Large
Avarua,Albatross,Large
Lau,Albatross,Large
Yap,Noddy,Large
Aru,Tern,Large
