Title: Farmyard

Grid:
(C)  A   R   T
(O)| G*  O*  O*
(W)  E_  D|  E
(S)| Y   E   S

Clues:
CART: Wagon that {COWS} may pull
GOO: Slime
WED: Say {YES} at the altar
YES: Aye
COWS: Cattle
AGE: Era
RODE: Went by {CART}
TOES: Digits
