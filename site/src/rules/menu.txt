# The built-in answers.
#
# "= fish seafood (hot)" begins a section. Its dishes answer each craving that it names. A craving
# in brackets is a stretch: a diner accepts it, but the chef would never suggest it.
# A line that begins with "~" has less familiar dishes, which are a stretch for every craving.
# A "/" joins names for the same dish, and a "+" after a name allows its plural too.
# A dish may be in several sections, under any of its names.
# A word is one dish wherever it stands, so don't join "goat", which is also meat, to "goat cheese".
# If a name is another's without its last cheese, sauce, soup, salad, bean or seed, either join the
# two or keep the short one out of that word's section, which for a salad is "cold".
# A dish's first mention sets its place on the menu, which the evenings and the hints go by. So a
# craving that's added to a dish goes at the end of this file, on a "~" line.

= fruit (sweet cold breakfast)
apple+, apricot+, banana+, blackberry+, blackcurrant+, blueberry+, cantaloupe+, cherry+
clementine+, coconut+, cranberry+, date+, fig+, gooseberry+, grape+, grapefruit+, guava+, honeydew
kiwi+/kiwi fruit, lychee+/litchi+, mandarin+, mango+/mangoes, melon+, nectarine+, orange+, papaya+
passion fruit, peach+, pear+, persimmon+, pineapple+, plum+, pomegranate+, prune+, raisin+
raspberry+, satsuma+, strawberry+, tangerine+, watermelon+
~ acai, berry+, bilberry+, blood orange+, boysenberry+, cloudberry+, crab apple+, currant+, damson+
~ dragon fruit/pitaya+, durian+, elderberry+, feijoa+, goji, greengage+, huckleberry+, jackfruit
~ jujube+, kumquat+, lingonberry+, loganberry+, longan+, loquat+, mangosteen+, medlar+, mulberry+
~ pawpaw+, pomelo+, quince+, rambutan+, redcurrant+, soursop+, star fruit/carambola+, sultana+
~ tangelo+, ugli, fruit salad
= fruit (cold)
lemon+, lime+
~ ackee, avocado+, bergamot+, breadfruit, citron+, olive+, plantain+, rhubarb, rosehip+, sloe+
~ tamarind+, tomato/tomatoes, yuzu

= vegetable (hot)
artichoke+, asparagus, aubergine+/eggplant+, beet+/beetroot+, broccoli, cabbage+, carrot+
cauliflower+, celery, corn/sweetcorn/maize, courgette+/zucchini+, fennel, kale, leek+, mushroom+
okra, onion+, parsnip+, pea+, pepper+, potato/potatoes/spud+/tater+, pumpkin+, shallot+, spinach
sprout+/brussels sprout+, squash, sweet potato/sweet potatoes, turnip+, yam+
green bean+/string bean+, tomato
~ bamboo, bean+, bean sprout+, bell pepper+/capsicum+, bok choy/pak choi, broad bean+/fava+
~ butternut/butternut squash, cardoon+, cassava/yuca/manioc, celeriac, chard, chanterelle+, collard+
~ daikon, edamame, garlic, gourd+, greens, jicama, kohlrabi, mangetout/snow pea+, marrow+, morel+
~ nettle+, porcini/cep+, red cabbage, red onion+, red pepper+, green pepper+, runner bean+, salsify
~ samphire, scallion+/spring onion+/green onion+, shiitake, swede+/rutabaga+/neep+, taro
~ chili/chilli, jalapeno+, lentil+, chickpea+/garbanzo+, plantain, rhubarb, ginger, horseradish
~ rapini, broccolini, enoki, lotus root, poblano+, portobello+, ramp+, romanesco, savoy, serrano+
~ snap pea+/sugar snap+, sunchoke+, tomatillo+, water chestnut+, baked potato, mash, roast potatoes
= vegetable (cold)
cucumber+, lettuce+, radish+, watercress
~ avocado, beet, carrot, celery, chicory, cress, endive+, escarole, gherkin+, iceberg, kelp, olive
~ pickle+, radicchio, rocket/arugula, romaine/cos, seaweed, sorrel, tomato, nori, salad+, sauerkraut
~ cornichon+, frisee, mesclun, mizuna, napa

= fish seafood (hot)
anchovy+, bass/sea bass, carp, catfish, cod, eel+, flounder, haddock, hake, halibut, herring+
kipper+, mackerel, monkfish, perch, pike, plaice, pollock/pollack, salmon, sardine+, snapper, sole
swordfish, tilapia, trout, tuna, turbot
~ ahi, albacore, barracuda, barramundi, basa, bluefish, bonito, branzino, bream/sea bream, brill
~ char, chub, coley/saithe, conger, dab+, dace, dogfish/huss, dorado, dory/john dory, grouper
~ gurnard, hoki, ling, mahi mahi/mahi, marlin, minnow+, mullet, pilchard+, pompano, ray, red snapper
~ roach, rockfish, shad, shark, skate, smelt, sprat+, sturgeon, tench, wahoo, walleye, whitebait
~ whitefish, whiting, yellowtail, zander, fishcake+, fish pie+, fish finger+, fish and chips
~ pufferfish/fugu, barbel, bluegill, chinook, cobia, coho, crappie, gar/garfish, grayling, koi
~ lamprey, lingcod, rainbow trout, redfish, rudd, sablefish, sea trout, snook, sockeye, sunfish
~ tarpon, wrasse, fried fish
= fish seafood (cold)
~ lox, gravlax, smoked salmon, rollmop+, sashimi, sushi, ceviche, salmon, tuna, herring, sardine
= seafood (hot)
calamari, clam+, crab+, crayfish/crawfish, lobster+, mussel+, octopus, oyster+, prawn+, scallop+
scampi, shrimp+, squid
~ abalone, cockle+, conch, crab cake+, cuttlefish, krill, langoustine+, limpet+, whelk+
~ winkle+/periwinkle+, bisque, chowder, clam chowder, paella, bouillabaisse, cioppino, lobster roll+
~ shellfish, fish soup
= seafood (cold)
~ caviar, roe, urchin+/sea urchin+/uni, oyster, prawn, shrimp, crab, seaweed, kelp, nori

= meat hot
bacon, beef, brisket, burger+/hamburger+, chicken, duck, goose, lamb, meatball+, meatloaf, mutton
pheasant, pork, rabbit, rib+/spare rib+, sausage+/banger+, sirloin+, steak+, turkey, veal
venison/deer, kebab+/kabob+, hot dog+
~ bison, boar, bratwurst+/brat+, buffalo, capon, cheeseburger+, chop+, chuck, cutlet+, drumstick+
~ elk, fillet+/filet+, frankfurter+/wiener+, gammon, goat, grouse, gyro+, haggis, hare, heart, hen
~ horse, kangaroo, kidney+, kofta+, lamb chop+, liver, loin, mince, moose, nugget+, offal, ostrich
~ oxtail, partridge, patty+, pigeon, pork belly, pork chop+, pulled pork, quail, reindeer, ribeye
~ roast+, roast beef, rump, satay, schnitzel+, shank+, shawarma, squab, t-bone, tenderloin, thigh+
~ tongue, tripe, wing+/chicken wing+, black pudding, doner, rissole+, fried chicken
~ roast chicken, andouille, barbacoa, breast+, carnitas, chipolata+, flank, ground beef, hock+
~ kielbasa, leg+, meat pie+, merguez, pork pie+, porterhouse, poultry, rasher+, roast lamb
~ roast pork, saveloy+, skirt, steak pie+, sweetbread+, trotter+, butter chicken, peking duck
= meat (hot cold)
chorizo, ham, pastrami, pepperoni, prosciutto, salami
~ bologna, bresaola, corned beef, jerky, mortadella, pancetta, pate, spam, tartare, terrine

= cheese (cold)
brie, camembert, cheddar, edam, feta, gorgonzola, gouda, gruyere, halloumi, mascarpone, mozzarella
parmesan/parmigiano, provolone, ricotta, roquefort, stilton, emmental/emmenthal, manchego
~ american, asiago, blue/blue cheese, boursin, burrata, caerphilly, cheshire, chevre/goat cheese
~ colby, comte, cotija, cottage/cottage cheese, cream cheese, curd+, fontina, havarti
~ jack/monterey jack, jarlsberg, labneh, leicester/red leicester, limburger, munster/muenster
~ paneer, pecorino, quark, queso, raclette, reblochon, romano, swiss, taleggio, tilsit, wensleydale
~ morbier, string cheese, tomme, cheese

= herb
basil, cardamom, chive+, cinnamon, clove+, coriander/cilantro, cumin, dill, ginger, mint, nutmeg
oregano, paprika, parsley, pepper, rosemary, saffron, sage, tarragon, thyme, turmeric, vanilla
~ allspice, anise/aniseed, bay/bay leaf, black pepper, borage, caraway, cassia, cayenne, chervil
~ chili/chilies/chillies/chile+, chamomile/camomile, curry, fennel, fenugreek, galangal, garlic
~ garam masala, horseradish, hyssop, juniper, lavender, lemongrass, licorice/liquorice, lovage, mace
~ marjoram, masala, mustard, peppercorn+, peppermint, pimento+, rue, salt, savory, sesame, shiso
~ sorrel, spearmint, star anise, sumac, wasabi, zaatar, angelica, asafoetida, curry leaf, lemon balm
~ nigella, verbena

= nut
almond+, cashew+, chestnut+, hazelnut+/filbert+/cobnut+, macadamia+, peanut+/groundnut+, pecan+
pine nut+, pistachio+, sesame, walnut+, brazil nut+/brazil+
~ acorn+, caraway, chia, coconut, flax/flaxseed+/linseed+, hemp, hickory, kola
~ pepita+/pumpkin seed+, poppy/poppy seed+, sunflower/sunflower seed+, quinoa, cumin
~ nutmeg

= grain (hot)
barley, chickpea, couscous, lentil, millet, oat+, quinoa, rice, rye, wheat, kidney bean+
buckwheat, soybean+/soy/soya, black bean+
~ adzuki, amaranth, arborio, baked beans, basmati, bean, borlotti, bran, broad bean, bulgur
~ cannellini, corn, dal/dhal/daal, durum, edamame, farro, freekeh, green bean, grits
~ haricot+/navy bean+, lima+/lima bean+/butter bean+, malt, mung/mung bean+, oatmeal, pea
~ pinto+/pinto bean+, polenta, runner bean, semolina, sorghum, spelt, split pea+, teff, tofu
~ wild rice, cornmeal, flour, fried rice

= drink hot
cappuccino+, cocoa, coffee+, espresso+, hot chocolate, latte+, mocha+, tea+
~ americano+, assam, chai, chamomile, cortado+, darjeeling, decaf, earl grey, flat white, green tea
~ macchiato+, matcha, mate, mint tea, oolong, rooibos, sencha, tisane+/herbal tea, black tea
~ milk tea
= drink cold
cola+/coke+, juice+, lemonade, milk, milkshake+/shake+, smoothie+, soda+/pop, water, iced tea
~ apple juice, orange juice, buttermilk, cordial, cream soda, frappe+, ginger ale, ginger beer
~ horchata, iced coffee, kefir, kombucha, lassi+, limeade, nectar, orangeade, root beer
~ seltzer/sparkling water, slush/slushie+, squash, tonic, malt, float+, bubble tea/boba
~ coconut water, cranberry juice, grape juice, ice water, iced latte+, oat milk, soy milk
~ tomato juice, tonic/tonic water
= bar drink (cold)
ale+, beer+, bourbon, brandy, champagne, cider+, cognac, daiquiri+, gin, lager+, margarita+
martini+, mojito+, port, prosecco, rum, sake, sangria, scotch, sherry, stout+, tequila, vodka
whisky/whiskey, wine+
~ absinthe, amaretto, aperol, bellini+, bitter+, bloody mary, bordeaux, burgundy, calvados, campari
~ cava, chablis, chardonnay, chianti, claret, cocktail+, cosmopolitan+/cosmo+, eggnog, gimlet+
~ grappa, highball+, ipa, julep+, kir, kirsch, limoncello, liqueur+, madeira, mai tai, malbec
~ manhattan+, marsala, mead, merlot, mezcal, mimosa+, negroni+, ouzo, pastis, perry, pilsner+
~ pina colada+, pinot, pisco, porter+, punch, raki, red wine, white wine, riesling, rioja, rose, rye
~ sambuca, schnapps, shandy, shiraz, sidecar+, soju, spritz, vermouth, old fashioned, tonic, soda
~ cassis, gin and tonic, liquor, moonshine, pale ale+, pilsner/pils, shot+
= bar drink (hot)
~ grog, toddy+/hot toddy, mulled wine, irish coffee, sake, cider

= sweet baked
brownie+, cake+, cookie+, cupcake+, muffin+, pie+, scone+, shortbread, strudel+, tart+, biscuit+
gingerbread, macaroon+, meringue+, pastry+, eclair+, apple pie+
~ baklava, blondie+, bun+, carrot cake, cheesecake+, cobbler+, crumble+, danish, flapjack+
~ fruitcake+, gateau, macaron+, madeleine+, panettone, profiterole+/cream puff+, shortcake
~ sponge/sponge cake, stollen, teacake+, torte+, turnover+, wafer+, biscotti, pecan pie, pumpkin pie
~ cherry pie, banana bread, cinnamon roll+, doughnut+/donut+, souffle+, flan+, pavlova+, roulade+
~ tartlet+, baked alaska, chocolate cake+, clafoutis, crisp, digestive+, gingersnap+, iced bun+
~ jam tart+, key lime pie, lemon tart+, mince pie+, parkin, rhubarb pie
= sweet cold
gelato, ice cream+, sorbet+, sundae+, mousse+, trifle+, cheesecake, tiramisu
~ banana split, granita, ice+, jelly+/jello, lolly+/popsicle+/ice pop+, panna cotta, parfait+
~ sherbet+, yogurt+/yoghurt+, milkshake, smoothie, lemonade, cola, soda, juice, kulfi, flan, fool
~ cream, affogato, cone+, snow cone+, spumoni
= sweet
candy+, caramel+, chocolate+, custard+, doughnut, fudge, honey, lollipop+, marshmallow+, marzipan
nougat, pudding+, toffee+, truffle+, syrup+
~ bonbon+, brittle, butterscotch, cannoli, churro+, compote, creme brulee, crepe+, fondant, ganache
~ gum, gumdrop+, halva, icing/frosting, jam+, jelly bean+, licorice, maple syrup, marmalade, mint
~ mochi, molasses, pancake+, praline+, rice pudding, smore+, sugar, taffy, tapioca, treacle, waffle+
~ cocoa, hot chocolate, nectar, peppermint, cotton candy/candyfloss, turkish delight, dessert+
~ candy cane+, chocolate bar+, gummy+, honeycomb, humbug+, mint+, pastille+, sprinkles
~ toffee apple+, zabaglione

= baked (hot)
bagel+, baguette+, bread+, brioche+, bun, ciabatta, croissant+, focaccia, naan/nan, pita+/pitta+
pretzel+, quiche+, roll+, sourdough
~ bap+, breadstick+, calzone+, challah, chapati+, cornbread, cracker+, crumpet+, empanada+, rusk+
~ flatbread+, garlic bread, gratin, loaf/loaves, matzo, pasty+, pizza+, pumpernickel, roti+, rye
~ sausage roll+, soda bread, toast, tortilla+, lasagne, casserole+, baked potato, meatloaf, pie
~ tart, scone, muffin, crumble, cobbler, apple pie, strudel, souffle, biscuit, pot pie+, oatcake+
~ bannock+, cob+, farl+, lavash, popover+, yorkshire pudding, baked beans, cottage pie, fish pie
~ meat pie, pork pie, shepherds pie, steak pie

= pasta italian hot
fettuccine, fusilli, gnocchi, lasagne/lasagna, linguine/linguini, macaroni, penne, ravioli
rigatoni, spaghetti, tagliatelle, tortellini, cannelloni
~ agnolotti, angel hair/capellini, bucatini, carbonara, conchiglie/shells, ditalini
~ farfalle/bowtie+, gemelli, manicotti, orecchiette, orzo, pappardelle, pasta, rotelle, rotini
~ vermicelli, ziti, bolognese, arrabbiata, campanelle, cavatappi, gnudi, pastina, primavera
~ puttanesca, tagliolini, tortelloni, trofie
= pasta hot
ramen, udon, noodle+, chow mein, pad thai
~ soba, somen, lo mein, laksa, pho, spaetzle, yakisoba, mac and cheese, egg noodles
~ chow fun, rice noodles, fried noodles

= soup hot
broth+, chowder+, goulash, gumbo, minestrone, stew+, bisque+, borscht, casserole, ramen
miso/miso soup
~ bouillabaisse, bouillon, cassoulet, chicken soup, chili, clam chowder, congee, consomme, curry+
~ dal, dashi, hotpot, irish stew, laksa, lentil soup, menudo, mulligatawny, onion soup, oxtail
~ pea soup, pho, potage, pozole, ragout, ratatouille, soup+, stock, stroganoff, tagine+, tom yum
~ tomato soup, wonton+, jambalaya, mushroom soup, noodle soup, beef stew, daube
~ bourguignon, cioppino, fish soup, harira, leek soup, potato soup, pottage, rasam, ribollita
~ sambar, scouse
= soup cold
gazpacho
~ vichyssoise

= sauce
gravy, guacamole, hummus/houmous, ketchup/catsup, mayonnaise/mayo, mustard, pesto, salsa, chutney+
aioli, hollandaise, relish, tahini, tzatziki, vinaigrette, marinara
~ alfredo, applesauce, barbecue/bbq, bearnaise, bechamel/white sauce, bolognese, brown sauce
~ caramel, carbonara, chimichurri, coulis, cream, curry, custard, dijon, fondue, harissa, hoisin
~ honey, horseradish, hot sauce, jus, mint sauce, mole, mornay, oil/olive oil, passata, ponzu, queso
~ ragu, raita, ranch, remoulade, romesco, sambal, satay, sour cream, soy sauce, sriracha, syrup
~ tabasco, tamari, tapenade, tartar/tartar sauce, teriyaki, veloute, vinegar, wasabi, worcestershire
~ baba ganoush, butter, cheese sauce, chili sauce, cranberry sauce, dressing, fish sauce, glaze
~ marinade, oyster sauce, peanut butter, piccalilli, pico de gallo, salsa verde, sweet and sour
~ taramasalata, tomato sauce

= fried hot
chip+, fries/french fries/frites, fritter+, tempura, falafel+, hash brown+, onion ring+, samosa+
schnitzel, calamari, bacon, omelette+/omelet+, spring roll+, croquette+
~ arancini, beignet+, bhaji+, burger, churro, corn dog+, crab cake, doughnut, dumpling+, egg+
~ egg roll+, fish and chips, fish finger, fishcake, french toast, fried chicken, fried egg+, chicken
~ fried rice, frittata+, gyoza, hash, katsu, latke+, noodle, nugget, pakora+, pancake, plantain
~ rosti, sausage, scampi, steak, stir fry, tater tot+/tots, tofu, wedges, whitebait, wing, wonton
~ chow mein, pad thai, onion, mushroom, potato, rice, cod, haddock, halloumi, empanada, rissole
~ fried fish, fried noodles, fry bread, funnel cake+, hush puppy+, potsticker+, scotch egg+
~ tonkatsu
= fried
~ crisp+, crouton+, poppadom+/papadum+, pork rind+, crackling

= breakfast
bacon, bagel, cereal+, croissant, egg, granola, muesli, oatmeal, omelette, pancake, porridge
toast, waffle, yogurt, sausage, muffin, marmalade, hash brown, cornflakes, grapefruit
~ avocado, baked beans, bean, biscuit, black pudding, boiled egg+, bran, bread, brioche, bun, butter
~ coffee, congee, crepe, crumpet, danish, doughnut, eggs benedict, espresso, french toast, fried egg
~ frittata, grits, ham, hash, honey, jam, juice, kedgeree, kipper, latte, lox, milk, mushroom, oat
~ orange juice, pastry, poached egg+, roll, scone, scrambled egg+, shakshuka, smoothie, tea, tomato
~ cappuccino, cheese, smoked salmon, gruel, apple juice, cocoa, burrito, quiche, cinnamon roll

= italian hot
pizza, risotto, calzone, minestrone, polenta
~ arancini, frittata, osso buco, panini+, ragu, saltimbocca, espresso, cappuccino, latte, macchiato
~ meatball, calamari, scampi, alfredo, marinara, margherita, cacciatore, parmigiana, piccata
~ stromboli
= italian
bruschetta, ciabatta, focaccia, gelato, tiramisu, pesto, mozzarella, parmesan, prosciutto, salami
~ amaretto, antipasto/antipasti, aperol, asiago, bellini, biscotti, bresaola, burrata, campari
~ cannoli, caprese, carpaccio, chianti, crostini, fontina, gorgonzola, granita, grappa, limoncello
~ marsala, mascarpone, mortadella, negroni, pancetta, panettone, panna cotta, passata, pecorino
~ pepperoni, porcini, prosecco, provolone, ricotta, romano, sambuca, spritz, taleggio, olive, basil
~ affogato, spumoni, zabaglione, ribollita

= french
baguette, brie, brioche, camembert, champagne, crepe, croissant, eclair, macaron, mousse, quiche
ratatouille, souffle, escargot+/snail+, omelette
~ aioli, bearnaise, bechamel, beignet, bisque, bordeaux, bouillabaisse, bouillon, boursin, burgundy
~ calvados, canape+, cassoulet, chablis, chardonnay, chevre, claret, cognac, comte, confit, consomme
~ coq au vin, coulis, creme brulee, croque monsieur, croquette, crouton, daube, dijon, foie gras
~ fondue, frites, frogs legs, galette+, ganache, gateau, gratin, hollandaise, kir, madeleine
~ meringue, merlot, mornay, nougat, onion soup, parfait, pastis, pate, pinot, potage, praline
~ profiterole, raclette, ragout, reblochon, roquefort, rose, roulade, sorbet, tapenade, tartare
~ tarte tatin, terrine, veloute, vichyssoise, vinaigrette, wine, gruyere, mayonnaise, absinthe, tart
~ aligot, bourguignon, cassis, choux, clafoutis, cornichon, dauphinoise, millefeuille, nicoise
~ pain au chocolat, rillettes

= asian hot
curry, ramen, tempura, dumpling, naan, samosa, korma, biryani, teriyaki, noodle, chow mein
pad thai, satay, dim sum, spring roll, udon, rice, wonton
~ adobo, balti, bao, bhaji, bibimbap, bulgogi, chai, chapati, chop suey, congee, dal, dashi, dosa+
~ egg roll, fried rice, gyoza, hotpot, idli, jalfrezi, katsu, kebab, laksa, lo mein, madras, masala
~ matcha, miso, momo+, nasi goreng, oolong, pakora, paratha+, peking duck, pho
~ pilaf/pilau, rendang, rogan josh, roti, saag, sencha, soba, somen, stir fry, sukiyaki, tandoori
~ tikka, tom yum, vindaloo, yakisoba, yakitori, green tea, butter chicken, tikka masala, basmati
~ chow fun, donburi, fried noodles, potsticker, rasam, rice noodles, sambar, sweet and sour
~ tonkatsu, tea, tempeh
= asian
sushi, sashimi, kimchi, tofu, wasabi, miso
~ banh mi, bento, bok choy, chutney, daikon, durian, edamame, hoisin, kulfi, lassi, lychee, maki
~ mochi, nigiri, nori, onigiri, paneer, ponzu, poppadom, raita, sake, sambal, shiitake, soju, soy
~ sriracha, tamari, yuzu, bamboo, seaweed, bubble tea, enoki, fish sauce, ghee, oyster sauce
~ prawn cracker+, soy sauce

= hot
burrito+, enchilada+, fajita+, taco+, quesadilla+, nachos, paella, porridge, toast, soup, chili
pancake, waffle, moussaka, fondue, gravy
~ baked beans, boiled egg, cassoulet, confit, coq au vin, crepe, croque monsieur, custard, escargot
~ eggs benedict, gruel, kedgeree, mash/mashed potato/mashed potatoes, melt+, pierogi, pilaf, popcorn
~ poached egg, poutine, pudding, raclette, rice pudding, scrambled egg, shakshuka, shepherds pie
~ cottage pie, souvlaki, stuffing, tamale+, toastie+, tostada+, grilled cheese, barbecue, frites
~ cayenne, habanero+, harissa, hot sauce, mustard, paprika, sambal, sriracha, tabasco, wasabi, salsa
~ chipotle+, kimchi, chestnut, mole, milk, water, sandwich+, roast potatoes, brownie, cookie
~ beans on toast, rarebit, serrano, poblano, chili sauce

= cold
salad, coleslaw/slaw, sushi, yogurt, sandwich, beer
~ antipasto, aspic, butter, caprese, carpaccio, cereal, cheese+, cold cuts, custard, granola
~ guacamole, hummus, kimchi, maki, muesli, nigiri, poke, potato salad, pudding, raita, salsa, sub+
~ tabbouleh, tzatziki, wrap+, sour cream, mayonnaise, cake, quiche, tofu, egg, chicken, turkey, blt
~ caesar/caesar salad, greek salad, ice cube+, nicoise, tapas

= green
asparagus, avocado, basil, broccoli, cabbage, celery, courgette, cucumber, kale, kiwi, leek, lettuce
lime, mint, parsley, pea, pesto, spinach, sprout, watercress, guacamole, pistachio, gherkin
~ absinthe, apple, artichoke, bay, bean, bok choy, broad bean, caper+, chard, chervil, chili, chive
~ collard, coriander, cress, dill, edamame, endive, escarole, fennel, gooseberry, grape, green bean
~ green pepper, green tea, greengage, greens, honeydew, iceberg, jalapeno, kelp, kohlrabi, lovage
~ mangetout, marjoram, marrow, matcha, melon, nettle, nori, okra, olive, oregano, pea soup, pear
~ pepper, bell pepper, peppermint, pickle, rapini, rocket, romaine, rosemary, runner bean, saag
~ sage, salad, samphire, scallion, seaweed, sorrel, spearmint, tarragon, thyme, wasabi, mojito
~ lemongrass, chimichurri, guava, feijoa, mint sauce, lima, split pea, mung, broccolini, cornichon
~ mizuna, romanesco, salsa verde, savoy, snap pea, tomatillo

= red
beet, cherry, cranberry, ketchup, lobster, pomegranate, radish, raspberry, strawberry, tomato
paprika, rhubarb, watermelon, salsa, chili, apple, pepperoni
~ adzuki, beef, bell pepper, berry, blood orange, bloody mary, bolognese, bordeaux, borscht, burgundy
~ campari, cayenne, chianti, chorizo, claret, crab, crayfish, currant, gazpacho, goji, goulash, grape
~ harissa, hot sauce, jam, jelly, kidney bean, kimchi, lentil, lingonberry, loganberry, lychee
~ malbec, marinara, merlot, negroni, nectarine, passata, pepper, pimento, plum, port, radicchio, ragu
~ rambutan, red cabbage, red onion, red pepper, red snapper, red wine, redcurrant, rioja, rooibos
~ rosehip, saffron, salami, salmon, sangria, shiraz, snapper, sriracha, steak, sumac, tabasco
~ tandoori, tomato soup, tuna, venison, wine, leicester, cherry pie, onion, cabbage, lamb, habanero
~ cranberry juice, cranberry sauce, tomato juice, tomato sauce, chili sauce

= meat
~ beef stew, bourguignon, bulgogi, carpaccio, cold cuts, coq au vin, corn dog, cottage pie
~ crackling, daube, foie gras, frogs legs, goulash, irish stew, katsu, osso buco, pork rind, rendang
~ rillettes, rogan josh, saltimbocca, sausage roll, shepherds pie, souvlaki, sukiyaki, tonkatsu
~ yakitori
= fish seafood
~ nigiri, poke
= vegetable
~ habanero, kimchi, lima, pimento, split pea
= grain
~ porridge, tempeh
= sweet baked
~ millefeuille, pain au chocolat, tarte tatin
= sweet
~ apple juice, beignet, cordial, cream soda, float, funnel cake, grape juice, limeade, orange juice
~ orangeade, root beer, slush
= baked
~ choux, dauphinoise, galette, margherita, moussaka, paratha, stromboli
= sauce
~ arrabbiata, maple syrup, puttanesca
= fried
~ nasi goreng, prawn cracker
= breakfast
~ pain au chocolat
= french
~ morbier, tomme
= hot
~ aligot, dauphinoise, frogs legs
= cold
~ rillettes
