site,satellite,dish
