# The board's meetings in 2027
from 2027-01-01 until 2027-08-31 every month on the second Tuesday

cancel 2027-02-09
move 2027-05-11 to 2027-05-13
cancel 2027-06-08
move 2027-08-10 to 2027-08-12

change 2027-04-13 and later to every month on the last Thursday
change 2027-07-29 and later to every month on the fifth Thursday
