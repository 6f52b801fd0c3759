americano, americanos
anchovy, anchovies
angel hair, capellini
anise, aniseed
antipasto, antipasti
aubergine, aubergines, eggplant, eggplants
avocado, avocados
barbecue, bbq
bass, sea bass
bay, bay leaf
bechamel, white sauce
beet, beets, beetroot, beetroots
bell pepper, bell peppers, capsicum, capsicums
berry, berries
bilberry, bilberries
blackberry, blackberries
blue, blue cheese
blueberry, blueberries
bok choy, pak choi
boysenberry, boysenberries
bratwurst, bratwursts, brat, brats
brazil nut, brazil nuts, brazil, brazils
bream, sea bream
broad bean, broad beans, fava, favas
bubble tea, boba
burger, burgers, hamburger, hamburgers
burrito, burritos
butternut, butternut squash
caesar, caesar salad
candy, candies
cappuccino, cappuccinos
cassava, yuca, manioc
chamomile, camomile
cherry, cherries
chevre, goat cheese
chickpea, chickpeas, garbanzo, garbanzos
chili, chilli, chilies, chillies, chile, chiles
churro, churros
chutney, chutneys
cloudberry, cloudberries
cola, colas, coke, cokes
coleslaw, slaw
coley, saithe
conchiglie, shells
coriander, cilantro
corn, sweetcorn, maize
cortado, cortados
cosmopolitan, cosmopolitans, cosmo, cosmos
cottage, cottage cheese
cotton candy, candyfloss
courgette, courgettes, zucchini, zucchinis
cranberry, cranberries
crayfish, crawfish
curry, curries
dal, dhal, daal
dogfish, huss
dory, john dory
doughnut, doughnuts, donut, donuts
dragon fruit, pitaya, pitayas
elderberry, elderberries
emmental, emmenthal
escargot, escargots, snail, snails
espresso, espressos
farfalle, bowtie, bowties
fillet, fillets, filet, filets
flax, flaxseed, flaxseeds, linseed, linseeds
frankfurter, frankfurters, wiener, wieners
fries, french fries, frites
gar, garfish
gooseberry, gooseberries
green bean, green beans, string bean, string beans
gummy, gummies
gyro, gyros
habanero, habaneros
haricot, haricots, navy bean, navy beans
hazelnut, hazelnuts, filbert, filberts, cobnut, cobnuts
huckleberry, huckleberries
hummus, houmous
hush puppy, hush puppies
icing, frosting
jack, monterey jack
jalapeno, jalapenos
jelly, jellies, jello
kebab, kebabs, kabob, kabobs
ketchup, catsup
kidney, kidneys
kiwi, kiwis, kiwi fruit
lasagne, lasagna
leicester, red leicester
licorice, liquorice
lima, limas, lima bean, lima beans, butter bean, butter beans
lingonberry, lingonberries
linguine, linguini
loaf, loaves
loganberry, loganberries
lolly, lollies, popsicle, popsicles, ice pop, ice pops
lychee, lychees, litchi, litchis
macchiato, macchiatos
mahi mahi, mahi
mangetout, snow pea, snow peas
mango, mangos, mangoes
mash, mashed potato, mashed potatoes
mayonnaise, mayo
milkshake, milkshakes, shake, shakes
miso, miso soup
mojito, mojitos
momo, momos
mulberry, mulberries
mung, mung bean, mung beans
munster, muenster
naan, nan
oil, olive oil
omelette, omelettes, omelet, omelets
parmesan, parmigiano
pastry, pastries
pasty, pasties
patty, patties
peach, peaches
peanut, peanuts, groundnut, groundnuts
pepita, pepitas, pumpkin seed, pumpkin seeds
pilaf, pilau
pilsner, pilsners, pils
pimento, pimentos
pinto, pintos, pinto bean, pinto beans
pistachio, pistachios
pita, pitas, pitta, pittas
poblano, poblanos
pollock, pollack
pomelo, pomelos
poppadom, poppadoms, papadum, papadums
poppy, poppy seed, poppy seeds
porcini, cep, ceps
portobello, portobellos
potato, potatoes, spud, spuds, tater, taters
profiterole, profiteroles, cream puff, cream puffs
pufferfish, fugu
radish, radishes
raspberry, raspberries
rib, ribs, spare rib, spare ribs
rocket, arugula
romaine, cos
sandwich, sandwiches
sausage, sausages, banger, bangers
saveloy, saveloys
scallion, scallions, spring onion, spring onions, green onion, green onions
seltzer, sparkling water
serrano, serranos
slush, slushie, slushies
snap pea, snap peas, sugar snap, sugar snaps
soda, sodas, pop
soybean, soybeans, soy, soya
sponge, sponge cake
sprout, sprouts, brussels sprout, brussels sprouts
star fruit, carambola, carambolas
strawberry, strawberries
sunflower, sunflower seed, sunflower seeds
swede, swedes, rutabaga, rutabagas, neep, neeps
sweet potato, sweet potatoes
taco, tacos
tangelo, tangelos
tartar, tartar sauce
tater tot, tater tots, tots
tisane, tisanes, herbal tea
toddy, toddies, hot toddy
tomatillo, tomatillos
tomato, tomatoes
tonic, tonic water
urchin, urchins, sea urchin, sea urchins, uni
venison, deer
whisky, whiskey
wing, wings, chicken wing, chicken wings
winkle, winkles, periwinkle, periwinkles
yogurt, yogurts, yoghurt, yoghurts
