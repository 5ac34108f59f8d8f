# Fair Cuts of Pancake

A slicing puzzle for the terminal. A few straight cuts between notches on the rim must give every guest a piece with the toppings they ordered.
