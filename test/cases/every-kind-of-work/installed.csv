site,satellite,dish
pago pago,Tern,Large
APIA,albatross,storm
Funafuti,Tern,Compact
