# A six-letter word, and then its clue.
nectar  Sweet reward at the bottom of a flower
pollen  Gold dust carried home in leg baskets
apiary  Yard full of hives
smoker  Keeper's puffing peacemaker
drones  Stingless males, evicted in autumn
worker  She makes up most of the hive
colony  One queen and all her subjects
larvae  Grubs curled up in open cells
clover  Lucky source of a mild honey
frames  A super may hold ten of them
waggle  Dance that gives directions
varroa  Mite that no keeper wants to find
swarms  They leave home in May, by the thousand
queens  Royals marked with a dot of paint
meadow  Wildflower field
forage  Go out looking for food
thorax  Where the wings and legs attach
stings  Hazards of the hobby
hornet  Big striped raider at the entrance
