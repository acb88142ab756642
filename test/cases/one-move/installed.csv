site,satellite,dish
Nouméa,Albatross,Standard
Ducos,Albatross,Storm
