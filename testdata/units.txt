# A fixed sample for the tests, since the team may edit their own units.txt.
# The kilogram, the metre, the each and the second are the base units, and the litre is built in.

# Weight
1000 gram = 1 kilogram
tonne = 1000 kilogram
pound = 0.45359237 kilogram
16 ounce = 1 pound
hundredweight = 100 pound  # US
ton = 2000 pound           # US

# Length and area
100 centimetre = 1 metre
1000 millimetre = 1 metre
inch = 2.54 centimetre
foot = 12 inch
yard = 3 foot
square metre = metre^2
square foot = foot^2
square yard = yard^2

# Volume, in US liquid measures
1000 millilitre = 1 litre
cubic metre = metre^3
cubic foot = foot^3
gallon = 231 inch^3
4 quart = 1 gallon
2 pint = 1 quart
16 fluid ounce = 1 pint

# Paper and cloth
gsm = gram/metre^2
osy = ounce/yard^2

# Counts and time
dozen = 12 each
gross = 12 dozen
minute = 60 second
hour = 60 minute

[olive oil]
density = 0.916 kg/l
bottle = 750 ml
case = 12 bottles
drum = 200 l

[flour]
sack = 25 kg
pallet = 40 sacks

[eggs]
each = 57 g
tray = 30 each
case = 12 trays

[copy paper]
ream = 500 each
case = 10 reams

[honey]
density = 1.42 kg/l
