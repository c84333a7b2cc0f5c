# A bank of words to pick from, for a regular comb.
nectar  Sweet reward at the bottom of a bloom
pollen  Gold dust carried home in leg baskets
apiary  Yard full of hives
smoker  Puffing peacemaker
drones  Stingless males, evicted before the frost
worker  She makes up most of the hive
colony  One queen and all her subjects
larvae  Grubs curled up in open cells
clover  Lucky source of a mild honey
frames  A super may hold ten of them
waggle  Dance that gives directions
varroa  Mite that nobody wants to find
swarms  They leave home in May, by the thousand
queens  Royals marked with a dot of paint
meadow  Field of buttercups
forage  Go out looking for food
thorax  Where the wings and legs attach
stings  Hazards of the hobby
hornet  Big striped raider at the entrance
flower  Where a bee goes shopping
petals  Landing pads in bright colors
stamen  A bloom's dusty male part
pistil  A bloom's female part
anther  Tip of a filament, loaded with grains
sepals  Green wrappers of a bud
garden  Plot with beds and borders
spring  Time of the first big inspection
summer  Time of the main flow
autumn  Time for feeding syrup
winter  Time of the tight cluster
candle  Beeswax with a wick
gloves  Gauntlets that bold hands do without
supers  Upper boxes, for the surplus
stores  What the bees live on in the cold months
feeder  Syrup dispenser
insect  Any six-legged creature
beetle  The small hive ___ is a pest
badger  Striped digger that may topple a hive
linden  Lime tree, by another name
acacia  Tree behind a pale, runny honey
manuka  Shrub behind New Zealand's costly honey
borage  Herb with starry blue blooms
willow  Tree with early catkins
crocus  Early bulb, and a source of saffron
almond  Nut crop that hires hives by the truckload
orange  Citrus with a famous blossom honey
cherry  Fruit tree celebrated in Japan
apples  Orchard crop that needs bees to set
asters  Michaelmas daisies
sorrel  Sour-leaved herb
fennel  Feathery herb that tastes of anise
salvia  Sage, to a botanist
dahlia  Showy Mexican tuber
teasel  Prickly plant once used to raise a nap
laurel  Evergreen for a victor's wreath
privet  Hedge whose honey is bitter
clutch  Batch of eggs
nurses  Young bees that feed the brood
guards  Bees that check arrivals at the door
scouts  Bees that go house hunting
dances  Figures of eight on the comb, for instance
cocoon  Silk wrapper for a pupa
pupate  Change from grub toward adult
emerge  Chew out of a capped cell
mating  Purpose of a young queen's outing
flight  Trip on the wing
buzzed  Sounded like a bee
bumble  Big furry kind of bee
masons  Solitary bees that build with mud
ocelli  A bee's three simple eyes
tongue  Proboscis, in plain words
glands  Where wax comes from
enzyme  Invertase, for one
sugars  Glucose and fructose
golden  Like a jar held up to the sun
sticky  Like everything on extraction day
strain  Pass through a sieve
filter  Remove the bits of wax from
spoons  Tasting tools at a honey show
labels  They go on the jars last
market  Place to sell the surplus
keeper  One who wears the veil
novice  First-year member of the club
mentor  Old hand who guides a beginner
nosema  Gut disease of adult bees
oxalic  Acid used against mites
thymol  Mite treatment from a kitchen herb
resins  Raw materials of propolis
cedars  Trees that make long-lasting hives
stands  They keep hives off the damp ground
screen  Mesh floor
sealed  Capped, as ripe honey is
robber  Bee that raids next door
splits  New colonies made by dividing
season  Beekeeping year
nature  The great outdoors
