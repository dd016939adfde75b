Title: Fairground
Author: A. Setter
Note: One square of {MOURNED} holds three letters.

Grid:
S T E A M
C # A # [OUR]
O R G A N
U # L # E
T R E N D

Clues:
STEAM ORGAN: Calliope in <i>Show Boat</i>
EAGLE SCOUT: Young camper of the highest rank
MOURNED: Grieved, perhaps for the days of the {STEAM ORGAN}
TREND: Fashion that may run out of {STEAM}
