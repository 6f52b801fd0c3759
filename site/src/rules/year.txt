1 | aeoncrpts | fruit vegetable sweet hot fish* meat | 28 | date corn tart stew bass lamb
2 | aeictpsnl | baked herb fruit drink cold* sweet meat vegetable | 44 | pita cumin raisin beer salad sorbet pork onion
3 | aeoctrsln | sweet cold fruit bar breakfast* fish italian baked drink hot* | 59 | tart salad orange sake bacon turbot penne bread scotch beef
4 | aeimnrspl | fish italian sauce vegetable drink* herb cheese seafood bar sweet* fruit red | 84 | perch salami hummus onion coffee oregano gouda turbot tequila nougat banana lobster
5 | aeincpsmt | vegetable bar cold sauce italian* breakfast meat green pasta fish* seafood sweet herb | 87 | onion cognac icedtea aioli gelato oatmeal kebab basil fusilli trout oyster caramel clove
6 | aeomrtlnc | cheese baked meat fish seafood* drink sweet red vegetable sauce* asian nut breakfast pasta | 112 | cheddar brioche meatball salmon tilapia smoothie trifle lobster broccoli relish padthai macadamia cereal ravioli
7 | aeotpmrlc | pasta bar asian drink nut* grain green italian sauce cheese* red breakfast french sweet seafood* vegetable | 145 | ravioli prosecco teriyaki sangria pinenut couscous cabbage macaroni tzatziki stilton pepperoni croissant brioche macaroon mackerel lettuce
8 | aeoncmrlp | fish drink sweet meat vegetable* hot | 28 | bass port tart veal okra naan
9 | aeitspmrl | breakfast baked vegetable fish sweet* hot herb fruit | 43 | egg bagel pepper carp syrup samosa sage grape
10 | aeolstcnm | fruit sweet meat hot green* vegetable seafood drink italian bar* | 58 | pear scone rabbit veal pesto celery tuna stout gelato beer
11 | aeirtnlcp | cheese baked red fruit meat* sweet herb seafood green bar* cold italian | 82 | feta cookie paprika lemon salami caramel basil turbot lettuce cider sorbet ravioli
12 | aeipmsnct | hot vegetable italian seafood cheese* sweet pasta breakfast baked bar* red herb sauce | 86 | bacon potato risotto trout gouda pudding ramen muffin cupcake cider radish saffron salsa
13 | aeipmtrcn | seafood green italian hot herb* fried fish french asian drink* grain cheese cold sauce | 109 | scampi lettuce tiramisu fajita saffron omelette plaice macaron teriyaki coffee millet parmesan sundae mustard
14 | aeocmsntr | breakfast hot herb soup sauce* fruit meat fish grain seafood* pasta baked sweet asian cold* green | 144 | granola meatball cardamom chowder tahini cranberry sirloin mackerel blackbean lobster rigatoni croissant biscuit teriyaki icecream cabbage
15 | aeolrtcnm | fruit hot fish vegetable drink* sweet | 28 | pear soup carp kale soda cake
16 | aeormtspl | herb fruit fish hot drink* meat baked sweet | 44 | mint lemon kipper beef stout salami naan scone
17 | aeocmsptn | herb breakfast vegetable sweet drink* seafood cold fruit italian hot* | 58 | sage bagel fennel tart water salmon beer grape gelato miso
18 | aeoclmrpt | cheese italian baked herb red* fish drink green meat bar* seafood hot | 82 | feta gelato cupcake clove tomato snapper lager sprout sausage stout oyster polenta
19 | aeolsnprt | italian asian drink seafood baked* fried bar sweet fruit sauce* pasta breakfast vegetable | 88 | pesto wonton martini prawn pastry tempura cider eclair apricot aioli noodle oatmeal onion
20 | aeosnrtlm | bar asian meat fried sauce* pasta green drink grain italian* red hot fish herb | 108 | sherry sashimi pastrami samosa mustard noodle celery icedtea couscous gelato lobster teriyaki kipper paprika
21 | aeipclrnm | cheese sauce herb asian french* fruit drink italian fried cold* fish red grain meat baked* sweet | 147 | ricotta tzatziki coriander biryani baguette blueberry tequila rigatoni onionring icedtea tilapia pepperoni millet meatloaf ciabatta brownie
22 | aeosrtlcn | sweet meat fish vegetable hot* fruit | 28 | tart lamb tuna beet naan lime
23 | aeiltrsmn | hot fish sweet drink herb* meat breakfast cold | 45 | miso trout gelato milk thyme hotdog toast sushi
24 | aeopcmtns | baked drink italian sweet green* herb vegetable fruit seafood breakfast* | 60 | naan latte gelato tart basil ginger beet apple oyster toast
25 | aeotlrnpc | bar sweet herb fruit breakfast* cheese green red seafood fish* hot vegetable | 83 | lager gelato vanilla mango muffin ricotta pesto tomato sardine trout coffee lettuce
26 | aeiltrspm | seafood vegetable drink fried herb* fruit meat red italian baked* sauce sweet cheese | 87 | prawn turnip sangria fries ginger apricot goose cherry gnocchi bagel relish caramel feta
27 | aeipnrmsc | asian french sweet cheese fried* vegetable drink cold seafood meat* pasta red green italian | 110 | samosa brioche icecream cheddar fritter broccoli mojito icedtea mackerel salami lasagne paprika sprout risotto
28 | aeinsrpcl | asian fruit italian green breakfast* fried meat sauce french grain* cold sweet herb hot pasta* vegetable | 150 | sashimi mandarin parmesan spinach croissant croquette chorizo marinara camembert millet smoothie chocolate oregano porridge spaghetti shallot
29 | aeorpcsln | vegetable fruit meat hot sweet* drink | 28 | kale date veal lamb tart milk
30 | aeistpmnr | breakfast cold meat sweet baked* herb vegetable fish | 45 | toast sushi rabbit cake scone pepper okra trout
31 | aeonrsmpt | fruit meat cold bar italian* drink sweet breakfast herb baked* | 58 | lime kebab gelato wine penne scotch cake bacon ginger roll
32 | aeolrstnp | vegetable fish red sweet fruit* herb cold green cheese drink* hot italian | 83 | onion turbot rhubarb honey lychee paprika salad celery ricotta water fajita ravioli
33 | aeicsmlpt | breakfast fruit herb baked asian* fried cold pasta bar vegetable* cheese seafood sauce | 89 | bagel lychee parsley bread samosa falafel water noodle martini onion stilton herring salsa
34 | aeolnptcs | seafood nut bar hot sauce* cold herb fried baked red* italian pasta french fish | 112 | mussel pinenut prosecco paella marinara smoothie ginger fritter ciabatta cherry risotto rigatoni mousse tilapia
35 | aeincslrp | breakfast vegetable green grain seafood* cheese hot nut herb cold* sauce fried pasta soup sweet* fruit | 147 | sausage parsnip asparagus quinoa snapper provolone risotto pinenut coriander icedtea marinara croquette ravioli casserole chocolate coconut
36 | aeomctnsr | hot fruit drink fish meat* vegetable | 28 | rice pear port sole veal kale
37 | aeinpstcm | cold vegetable breakfast sweet herb* hot meat baked | 44 | milk onion muesli tart thyme hotdog veal bread
38 | aeirtpnlc | drink sweet fish bar fruit* baked herb vegetable seafood meat* | 58 | beer candy kipper sake prune muffin mint onion salmon lamb
39 | aeilrcstn | drink cold italian herb fish* breakfast bar red sauce fruit* cheese hot | 82 | latte sorbet lasagne basil plaice granola stout radish mustard guava gouda goulash
40 | aeirslcmt | baked fruit pasta sweet sauce* drink fried fish red cold* herb asian seafood | 88 | bagel orange ravioli scone tahini martini fries salmon paprika sushi pepper biryani trout
41 | aeorcpslm | cheese green fried cold pasta* nut meat hot grain asian* sweet baked herb bar | 109 | ricotta lettuce calamari mousse ravioli sesame salami burrito couscous dimsum strudel applepie pepper tequila
42 | aeilcmtrn | breakfast fish vegetable green italian* herb grain baked drink meat* soup fried bar pasta sauce* cheese | 149 | oatmeal mackerel artichoke lettuce focaccia coriander millet ciabatta margarita sausage casserole onionring martini rigatoni tzatziki stilton
43 | aeomctlsr | vegetable sweet fruit hot meat* fish | 28 | leek tart date veal beef sole
44 | aeocpntsm | fruit meat drink breakfast hot* baked cold fish | 45 | pear bacon brandy bagel toast pastry soda perch
45 | aeirtcnpl | cold vegetable breakfast italian meat* hot baked bar sweet herb* | 59 | cola onion cereal penne bacon nachos naan lager nougat sage
46 | aeontpsmc | drink meat sauce fish hot* sweet fruit seafood green vegetable* breakfast cold | 82 | mocha salami relish perch paella caramel lemon oyster parsley onion cereal icedtea
47 | aeicsnprl | asian vegetable fruit cold drink* hot sweet meat breakfast fried* fish seafood red | 87 | sushi radish raisin salad brandy fritter scone rabbit granola fries salmon sardine salsa
48 | aeonpslrc | fried vegetable french green hot* pasta italian fruit grain red* bar seafood nut cheese | 110 | samosa cabbage escargot sprout risotto rigatoni gelato satsuma couscous radish martini calamari sesame ricotta
49 | aeotnmpls | green seafood sauce french herb* asian meat cheese cold fruit* hot baked soup vegetable drink* sweet | 144 | parsley lobster relish brioche cardamom teriyaki chorizo cheddar icecream coconut espresso croissant borscht broccoli margarita truffle
50 | aeitspmrc | hot fruit fish sweet vegetable* drink | 28 | miso kiwi tuna tart corn beer
51 | aeipntsmc | meat fruit herb baked hot* fish breakfast sweet | 45 | beef peach ginger pita penne kipper toast syrup
52 | aeolscmtn | meat sweet fish fruit vegetable* breakfast baked hot bar green* | 58 | lamb scone plaice date onion cereal tart kebab scotch mint
53 | aeormltcs | green italian baked vegetable meat* cheese bar drink herb sweet* fruit red | 83 | basil salami strudel onion mutton gruyere stout coffee paprika syrup cherry rhubarb
54 | aeirncmpt | italian fish green baked sauce* meat pasta cheese fruit red* seafood herb hot | 89 | pesto kipper parsley bagel relish venison ramen ricotta coconut chili oyster vanilla cocoa
55 | aeilmtcnr | green nut red asian vegetable* cold herb bar meat fried* seafood sauce pasta breakfast | 108 | celery pinenut rhubarb wasabi parsnip tiramisu nutmeg sangria meatball samosa tilapia tzatziki penne oatmeal
56 | aeoclmnpt | sauce pasta seafood cheese drink* herb cold french italian vegetable* grain sweet bar soup baked* red | 153 | marinara rigatoni calamari stilton prosecco coriander icedtea omelette mozzarella lettuce couscous chocolate martini casserole croissant lobster
57 | aeimpslrc | vegetable drink meat fish fruit* sweet | 28 | beet milk beef pike plum tart
58 | aeictrpnm | fish vegetable cold drink herb* fruit breakfast hot | 45 | pike onion gelato milk basil raisin bacon cocoa
59 | aeotsnmlp | green cold vegetable sweet baked* hot meat fish breakfast drink* | 58 | kale water tomato cake scone wonton veal trout muesli port
60 | aeinslrcm | baked drink hot cheese cold* breakfast fish sauce seafood bar* vegetable herb | 82 | scone sherry falafel feta trifle granola trout relish snapper lager celery paprika
61 | aeonplcsm | herb seafood meat sweet fried* vegetable asian bar cold pasta* hot fish italian | 88 | clove plaice chicken honey samosa cabbage sushi cognac icedtea penne mutton tilapia pizza
62 | aeimnplsr | hot asian baked cold bar* nut red french seafood fried* breakfast grain fish pasta | 105 | samosa sashimi focaccia sorbet bourbon pinenut tomato macaron calamari bacon granola quinoa kipper padthai
63 | aeoprslmt | grain cold hot sweet fried* asian italian pasta bar baked* breakfast red nut fish vegetable* french | 146 | barley coleslaw croquette truffle omelette sashimi risotto macaroni margarita brownie granola pepperoni pinenut snapper asparagus souffle
64 | aeiptrncl | vegetable hot fruit sweet meat* drink | 28 | kale chip lime tart lamb cola
65 | aeompscrn | fish herb baked meat cold* drink hot breakfast | 44 | bass clove eclair pork water sherry soup toast
66 | aeolpmtnc | green sweet herb vegetable italian* baked seafood fish meat breakfast* | 60 | leek candy pepper okra penne eclair pike trout burger bacon
67 | aeoptlrsm | cold sauce vegetable meat red* bar fruit green seafood sweet* cheese hot | 84 | salad relish lettuce goose tomato tequila lemon celery lobster scone ricotta pancake
68 | aeoptlnms | cheese asian drink vegetable sweet* herb fried pasta red seafood* meat sauce fish | 86 | edam wonton martini onion gelato vanilla fries noodle lobster trout salami mustard carp
69 | aeornmslc | grain cold hot asian vegetable* sweet seafood fried fish bar* nut herb italian cheese | 109 | lentil icedtea teriyaki samosa shallot icecream plaice fritter mackerel cognac sesame cardamom salami stilton
70 | aeimcsprl | seafood fried french fruit bar* soup herb breakfast sweet hot* grain red drink fish sauce* italian | 148 | snapper calamari croissant apricot prosecco casserole saffron omelette chocolate falafel couscous pepperoni martini herring tzatziki polenta
71 | aeorcmnlp | drink hot meat fruit fish* vegetable | 28 | cola rice veal kiwi pike okra
72 | aeotrcsml | baked drink sweet hot cold* fruit meat vegetable | 44 | pita stout sundae stew water raisin veal onion
73 | aeormpnls | breakfast sweet green fruit baked* bar cold italian meat hot* | 59 | toast scone celery pear bagel cognac beer penne mutton stew
74 | aeicltnpm | drink meat cheese fruit italian* vegetable sweet hot sauce herb* green breakfast | 82 | cider salami ricotta peach gelato cabbage scone noodle relish basil sprout oatmeal
75 | aeospmctn | baked cold drink meat fruit* breakfast seafood sweet hot bar* herb vegetable sauce | 88 | scone gelato icedtea kebab raisin sausage trout cookie chicken cider pepper cabbage salsa
76 | aeonlrcsp | french green red italian sauce* sweet meat cheese cold vegetable* asian fruit hot baked | 111 | eclair lettuce rhubarb gelato marinara tiramisu mutton gruyere icecream pepper tempura mandarin dimsum strudel
77 | aeiscmrnl | baked herb vegetable sauce meat* italian fish red green nut* drink grain asian fruit bar* cold | 151 | applepie cinnamon greenbean tahini pheasant spaghetti snapper raspberry asparagus pinenut prosecco couscous tempura mandarin margarita icedtea
78 | aeospmcnr | hot meat sweet fruit vegetable* drink | 28 | udon pork cake date beet beer
79 | aeitmsnrc | hot breakfast drink fruit meat* herb baked cold | 44 | veal toast mojito lime kebab ginger cake juice
80 | aeoprsncm | vegetable green meat fruit fish* baked hot cold herb seafood* | 58 | corn pesto rabbit pear trout eclair lamb salad pepper crab
81 | aeimlnrsc | fish baked hot herb sweet* drink italian green vegetable sauce* meat breakfast | 83 | perch cookie sirloin chive eclair sangria pesto sprout lettuce salsa rabbit granola
82 | aeimlsprt | meat fried cold sweet green* fruit cheese drink bar italian* asian baked herb | 88 | steak samosa icedtea scone sprout coconut gouda cognac martini pesto wasabi biscuit cumin
83 | aeinslrct | red meat fried herb breakfast* pasta asian fish hot cold* sweet vegetable drink nut | 108 | radish sausage tempura pepper oatmeal rigatoni noodle tilapia omelette trifle truffle broccoli mojito almond
84 | aeopnltsm | seafood green breakfast sauce italian* fried pasta soup fruit asian* cheese hot french nut herb* fish | 150 | octopus avocado croissant tahini parmesan onionring ravioli casserole pineapple sashimi manchego macaroni macaron macadamia coriander sardine
85 | aeontcplr | vegetable sweet drink fruit fish* meat | 28 | kale cake port lime carp beef
86 | aeocnpstl | breakfast herb cold baked vegetable* fruit hot meat | 45 | bagel basil sorbet pita onion raisin stew goose
87 | aeolsncmp | vegetable fish green sweet meat* seafood fruit baked bar breakfast* | 56 | corn perch sprout tart bacon salmon date bread brandy egg
88 | aeicrnstp | drink red sweet cold fish* vegetable breakfast baked cheese sauce* hot herb | 83 | water cherry biscuit sushi turbot shallot toast cookie cheddar salsa wonton vanilla
89 | aeitncmpr | italian baked cheese meat sauce* red drink sweet fried bar* hot fish fruit | 88 | pizza cookie ricotta goose relish rhubarb cocoa mousse fritter stout dimsum snapper peach
90 | aeotrlnsm | baked cold sauce vegetable seafood* green bar red italian sweet* cheese herb meat asian | 110 | eclair icedtea marinara tomato tilapia broccoli cognac paprika macaroni nougat ricotta tarragon mutton tempura
91 | aeoptclsr | drink hot fish herb cold* vegetable green cheese meat sauce* soup nut grain breakfast bar* fried | 153 | icedtea rigatoni herring paprika icecream artichoke lettuce halloumi pepperoni marinara casserole macadamia couscous omelette margarita falafel
92 | aeolnmscp | hot fish drink meat vegetable* sweet | 28 | stew carp port beef leek tart
93 | aeisrptcn | sweet cold drink vegetable herb* fish hot baked | 44 | cake juice sherry beet thyme kipper stew bread
94 | aeirsmltc | drink cold baked bar meat* italian green fish sweet herb* | 58 | milk sushi eclair port steak salami mint trout trifle sage
95 | aeinlcprm | bar cold breakfast drink sweet* fish fruit italian seafood red* herb cheese | 83 | lager trifle pancake water pastry sardine grape gelato tilapia chili ginger gruyere
96 | aeislntcm | green fried cheese fish sweet* cold drink herb bar asian* sauce italian meat | 88 | pesto samosa stilton trout nougat icedtea cocoa pepper sangria korma relish fusilli kebab
97 | aeirlcnsm | red french cheese herb pasta* grain sweet meat seafood italian* cold baked green vegetable | 111 | cherry brioche camembert ginger lasagne couscous eclair chorizo calamari gelato icedtea applepie celery cabbage
98 | aeimlrnsp | sauce herb cold cheese fish* sweet asian vegetable french soup* fruit green fried breakfast baked* pasta | 138 | relish parsley icecream ricotta tilapia chocolate sashimi mushroom omelette ramen mandarin avocado falafel oatmeal croissant gnocchi
99 | aeinlmprc | vegetable meat drink sweet fruit* hot | 28 | leek pork milk cake kiwi udon
100 | aeirlcnts | cold fish baked herb fruit* drink breakfast hot | 45 | beer trout eclair dill apple coffee bacon curry
101 | aeipnmstl | italian herb breakfast drink sweet* vegetable baked green cold seafood* | 59 | penne thyme muesli milk scone fennel pita pesto trifle bass
102 | aeoprlcts | italian cheese sweet baked bar* seafood meat cold vegetable hot* breakfast fish | 84 | pesto ricotta biscuit bagel sherry sardine kebab sorbet shallot toast cereal tilapia
103 | aeiptlsrn | drink bar sauce fried italian* vegetable fruit cold fish meat* sweet red green | 88 | water sherry chutney bacon gelato shallot peach sorbet snapper goose pastry lobster basil
104 | aeocprlns | grain cold fried french meat* green bar baked cheese red* pasta fish seafood drink | 107 | lentil icedtea omelette mousse venison avocado scotch brioche ricotta cherry padthai herring oyster sangria
105 | aeimrcstl | cheese italian pasta red bar* french seafood fish vegetable asian* hot fried nut breakfast sweet* cold | 147 | stilton linguine macaroni paprika prosecco croissant lobster halibut greenbean biryani omelette onionring pinenut porridge applepie icedtea
106 | aeotmcnrl | hot vegetable drink sweet meat* fish | 28 | beef corn soda cake pork bass
107 | aeortmlsn | drink vegetable cold fruit hot* fish herb meat | 44 | wine onion sorbet date satay salmon mint steak
108 | aeiptmsrl | seafood sweet italian bar cold* meat baked vegetable fruit herb* | 58 | crab scone salami sake salad hotdog pita onion orange dill
109 | aeopmcnlt | hot cheese drink meat italian* cold herb fruit seafood green* sauce baked | 84 | penne ricotta sangria bacon gelato icedtea chive raisin lobster pesto tahini brownie
110 | aeorscplm | fried seafood breakfast baked herb* green cheese drink pasta cold* sweet sauce bar | 87 | fries mussel sausage bread pepper cabbage gouda coffee ravioli water sorbet relish lager
111 | aeomnslpr | hot italian asian herb nut* vegetable fruit baked sauce pasta* grain breakfast red french | 111 | mutton polenta tempura nutmeg pinenut asparagus banana brownie marinara noodle soybean croissant cherry brioche
112 | aeopncsrt | soup sweet fried grain asian* cold nut hot pasta green* vegetable herb seafood baked red* sauce | 146 | borscht icecream croquette lentil teriyaki icedtea pinenut porridge spaghetti spinach cabbage coriander scallop focaccia pepperoni relish
113 | aeiplmtns | drink vegetable fish sweet meat* hot | 28 | milk beet pike tart pork miso
114 | aeotmcplr | fish hot baked meat herb* sweet vegetable cold | 44 | hake kebab eclair pork clove gelato beet water
115 | aeisrpcmn | fruit drink seafood hot baked* fish bar sweet meat breakfast* | 56 | pear lager salmon beef scone kipper sake honey salami egg
116 | aeocprlst | green hot fruit drink vegetable* meat breakfast red italian herb* cold baked | 83 | pesto waffle satsuma stout pepper sausage toast tomato polenta basil sorbet pretzel
117 | aeitrmplc | bar baked seafood pasta herb* vegetable fish sauce meat fruit* drink red green | 88 | lager eclair pollock penne ginger parsnip perch tahini chorizo grape coffee paprika pesto
118 | aeitslrcn | red fried italian sweet drink* breakfast asian cheese sauce french* nut seafood fish hot | 109 | cherry falafel ciabatta pastry tequila omelette samosa ricotta marinara mousse pinenut tilapia kipper tempura
119 | aeoclrnps | hot sweet soup herb green* vegetable baked breakfast nut fish* bar drink italian red pasta* french | 156 | risotto lollipop casserole saffron watercress artichoke brioche omelette macadamia tilapia prosecco margarita ravioli lobster tortellini macaron
120 | aeinlctpm | vegetable hot drink fish fruit* sweet | 28 | leek beef beer hake kiwi cake
121 | aeilmsptn | sweet cold fruit meat baked* herb drink hot | 44 | tart water papaya pork scone pepper wine pizza
122 | aeirnmstc | sweet seafood italian cold hot* baked drink herb fruit green* | 58 | tart perch salami soda fries eclair beer basil raisin kiwi
123 | aeimntsrp | baked cheese vegetable cold breakfast* italian sauce herb meat fish* bar hot | 84 | scone cheddar cabbage water cereal ravioli salsa ginger sirloin trout scotch venison
124 | aeopctnrm | fried herb cold cheese italian* fruit green meat vegetable breakfast* asian fish seafood | 88 | bacon ginger icedtea gouda gelato apricot pesto rabbit cabbage bagel wonton snapper trout
125 | aeicnpmrl | cheese nut meat red breakfast* hot fruit italian grain baked* sweet sauce pasta cold | 111 | ricotta pinenut pheasant tomato granola omelette orange polenta couscous pastry applepie tzatziki ramen icedtea
126 | aeotnlrcs | fish soup red herb sauce* nut cheese italian meat breakfast* pasta grain asian vegetable seafood* hot | 148 | snapper casserole pepperoni parsley marinara macadamia ricotta focaccia pastrami oatmeal rigatoni couscous tempura cucumber calamari risotto
127 | aeimsctnl | meat fruit fish vegetable drink* sweet | 28 | beef lime hake kale soda cake
128 | aeotncrlp | baked hot fruit vegetable sweet* herb cold meat | 44 | pita chili raisin okra scone pepper soda goose
129 | aeotcnlrp | breakfast fruit herb seafood vegetable* hot green bar italian drink* | 59 | toast lemon ginger hake onion paella leek stout salami port
130 | aeimntrcl | cold cheese green bar breakfast* hot seafood italian sauce meat* baked fruit | 83 | salad cheddar spinach cider cereal biryani prawn salami hummus goose muffin coconut
131 | aeipnmlrs | red herb cheese green pasta* hot fruit seafood asian vegetable* sweet sauce drink | 89 | salsa ginger gruyere basil noodle venison lemon plaice sashimi onion cookie tzatziki water
132 | aeorncmps | hot breakfast french meat cold* drink seafood italian cheese bar* sweet pasta red vegetable | 110 | mutton granola omelette salami icedtea smoothie scampi risotto parmesan cognac caramel macaroni radish spinach
133 | aeiptmlsc | italian baked french sauce nut* fruit vegetable fish cold bar* breakfast grain seafood meat asian* cheese | 145 | lasagne focaccia croissant relish pistachio nectarine parsnip herring smoothie sangria porridge lentil lobster meatloaf teriyaki stilton
134 | aeitcslnr | drink hot fruit sweet meat* fish | 28 | soda stew lime cake veal carp
135 | aeocrmlps | fruit meat herb vegetable cold* hot drink baked | 44 | lime bacon pepper beet water waffle sake scone
136 | aeosnlrpm | vegetable baked cold herb sweet* italian breakfast fish green meat* | 59 | leek bread sorbet mint honey gelato toast trout sprout pork
137 | aeoncltpr | fish italian cheese bar cold* herb sweet red meat breakfast* drink fruit | 83 | perch gelato cheddar cider trifle vanilla scone cherry chorizo bacon mojito satsuma
138 | aeorpsnlt | vegetable fruit cold hot drink* bar fish breakfast asian italian* sweet baked sauce | 88 | onion banana icedtea satay mojito martini trout muesli sashimi penne toffee brownie aioli
139 | aeipsltmr | green fried asian red bar* hot drink breakfast cold herb* vegetable fruit sweet baked | 111 | celery fritter teriyaki radish sangria pheasant scotch sausage smoothie pepper shallot nectarine gelato pretzel
140 | aeisrlntc | vegetable soup italian french fish* baked sauce breakfast hot meat* grain nut cheese asian pasta* herb | 152 | lettuce casserole focaccia brioche herring croissant marinara omelette onionring sirloin couscous pistachio cheddar teriyaki tortellini oregano
141 | aeilpcsmn | vegetable fruit sweet meat hot* fish | 28 | beet date cake veal naan bass
142 | aeilsrncp | fish vegetable cold sweet breakfast* hot drink baked | 44 | hake onion sorbet cake toast samosa milk bread
143 | aeimcrlpn | bar drink fruit breakfast cold* seafood vegetable green italian hot* | 59 | port stout banana toast water kipper beet pesto salami taco
144 | aeipmcrls | herb bar fish sauce sweet* hot baked cheese meat italian* red green | 84 | cumin cognac snapper salsa sundae ravioli scone cheddar chorizo penne radish gherkin
145 | aeiltpsrc | baked asian red pasta herb* sauce seafood fish cheese vegetable* green bar cold | 89 | scone samosa lobster penne pepper marinara trout turbot stilton onion sprout tequila water
146 | aeimpntsc | hot pasta sweet baked green* meat fruit fried drink fish* grain nut sauce bar | 109 | samosa lasagne lollipop cookie avocado venison raisin falafel prosecco kipper millet macadamia tahini bourbon
147 | aeipsntrl | green red fried hot sauce* baked cheese grain breakfast fruit* cold drink meat asian french* herb | 147 | spinach rhubarb onionring risotto marinara croissant stilton couscous omelette apricot coleslaw prosecco chorizo sashimi camembert oregano
148 | aeipctrns | meat fruit drink hot vegetable* fish | 28 | pork date cola lamb corn bass
149 | aeomplrst | fruit drink vegetable baked meat* hot fish cold | 44 | date vodka radish pita goose hotdog sole salad
150 | aeotsnmcl | fruit baked seafood green cold* bar italian meat fish drink* | 59 | date bread oyster leek salad scotch penne kebab turbot sake
151 | aeiltscmn | bar seafood hot drink sweet* baked red vegetable sauce fish* cold herb | 84 | lager plaice fusilli juice sorbet biscuit apple celery marinara trout mousse paprika
152 | aeicrlmpn | fish green baked fried pasta* fruit cold sauce herb breakfast* sweet seafood hot | 88 | perch celery pretzel fries noodle apricot juice tahini paprika bacon sorbet sardine toast
153 | aeicnpslt | seafood drink hot herb fruit* sweet fried sauce french italian* meat green cheese grain | 111 | salmon martini pheasant ginger coconut tiramisu samosa mustard baguette gelato sirloin broccoli stilton soybean
154 | aeitplncs | red fruit drink vegetable grain* meat french breakfast pasta nut* hot italian cheese baked cold* soup | 147 | paprika mandarin margarita cabbage couscous pepperoni macaron omelette macaroni pinenut pheasant spaghetti gruyere ciabatta icecream bisque
155 | aeotcmpln | hot sweet fruit meat drink* fish | 28 | miso cake kiwi veal port carp
156 | aeolcmrpn | vegetable cold sweet fruit baked* drink meat hot | 44 | leek salad gelato date bread coffee veal broth
157 | aeopcnrlt | drink meat herb bar sweet* hot cold italian baked fish* | 58 | wine goose nutmeg port honey mutton cola penne eclair carp
158 | aeopmnrts | italian drink sweet baked sauce* cheese hot fruit green meat* vegetable fish | 83 | penne scotch caramel scone relish stilton kebab papaya parsley goose celery snapper
159 | aeirnltcm | green herb baked vegetable cheese* hot asian fried drink cold* seafood sauce breakfast | 90 | basil ginger pretzel onion ricotta fritter satay samosa martini sushi turbot mustard toast
160 | aeitslpcm | hot herb breakfast pasta grain* fruit cold cheese meat bar* asian nut sauce green | 109 | fajita vanilla omelette noodle soybean coconut sundae stilton pheasant cognac sashimi chestnut tahini cabbage
161 | aeotlcrsn | fruit grain baked bar italian* cheese sweet green asian drink* breakfast soup meat vegetable red* cold | 150 | apricot chickpea ciabatta martini rigatoni camembert biscuit cucumber teriyaki icedtea omelette casserole chorizo broccoli pepperoni icecream
162 | aeormlnsc | meat sweet vegetable hot drink* fish | 28 | lamb cake corn pork beer sole
163 | aeilcrnmt | cold baked fish vegetable breakfast* hot fruit meat | 44 | milk bagel turbot beet bacon rabbit date kebab
164 | aeonrsctp | drink fish green seafood fruit* meat baked italian breakfast vegetable* | 58 | soda trout sprout carp melon mutton naan pesto cereal leek
165 | aeirnpmcl | drink fruit red sauce cheese* meat vegetable bar baked green* breakfast fish | 85 | lager cherry paprika aioli ricotta chicken onion sherry brioche pesto cereal snapper
166 | aeosltrnp | cheese breakfast red sauce green* baked asian pasta fish fruit* bar meat hot | 88 | brie cereal paprika salsa celery brioche sushi ravioli snapper lemon cognac sirloin broth
167 | aeotlrmpn | breakfast green cold french hot* fried drink nut sauce bar* asian fish seafood baked | 109 | waffle lettuce icecream eclair ravioli omelette mojito pinenut tzatziki cognac biryani herring oyster brownie
168 | aeipnlsrt | vegetable hot italian cold bar* breakfast meat seafood herb sauce* cheese asian sweet pasta fried* soup | 146 | shallot rigatoni spaghetti icedtea daiquiri marmalade brisket calamari cinnamon tahini emmental teriyaki brownie macaroni croquette bisque
169 | aeocpnrts | fish sweet meat hot fruit* vegetable | 28 | hake cake pork beef pear kale
170 | aeopmsnrl | cold baked hot vegetable herb* drink sweet breakfast | 44 | milk scone rabbit kale clove mojito tart bagel
171 | aeoscrnmt | vegetable bar seafood green hot* herb fish drink meat baked* | 58 | corn stout salmon kale korma pepper pike cocoa rabbit pita
172 | aeirtspnl | fish sweet italian sauce seafood* baked hot bar herb meat* red vegetable | 83 | trout cookie ravioli aioli oyster strudel penne cognac oregano goose tomato cabbage
173 | aeolcrmtn | bar fish red meat green* herb pasta italian drink breakfast* hot sweet sauce | 87 | stout turbot rhubarb kebab sprout parsley penne gelato sangria bagel hotdog trifle aioli
174 | aeicrlstm | sauce pasta grain nut red* cold meat vegetable bar fish* asian sweet baked green | 110 | hummus padthai chickpea cashew rhubarb tiramisu salami shallot prosecco kipper tempura lollipop cookie avocado
175 | aeisncplt | grain hot breakfast italian bar* pasta herb fruit sauce sweet* seafood fried asian nut meat* french | 153 | couscous omelette croissant gnocchi prosecco macaroni paprika mandarin mayonnaise caramel calamari onionring sashimi macadamia pepperoni macaron
176 | aeirmntsc | meat sweet fruit vegetable drink* fish | 28 | lamb cake date kale sake sole
177 | aeorcsptl | vegetable breakfast fish meat baked* drink herb sweet | 44 | kale toast turbot pork bagel coffee sage scone
178 | aeimrsncp | fruit bar vegetable cold drink* fish herb green seafood breakfast* | 60 | plum cider carrot beer latte kipper sage pesto shrimp toast
179 | aeinprlts | vegetable sauce fish italian cold* green seafood cheese herb baked* bar sweet | 84 | onion relish herring pesto gelato parsley perch cheddar paprika scone scotch biscuit
180 | aeonmstlr | asian cold seafood drink sweet* sauce red hot breakfast fish* cheese green bar | 89 | korma mousse sardine vodka sorbet mustard apple waffle granola trout stilton lettuce stout
181 | aeilpsmct | cheese green hot fish cold* nut vegetable french herb sauce* asian bar seafood breakfast | 110 | ricotta parsley porridge kipper mousse macadamia potato brioche turmeric tahini sashimi prosecco oyster oatmeal
182 | aeinrslpc | vegetable fried fruit hot seafood* sauce soup bar green meat* grain cheese italian drink nut* breakfast | 146 | parsnip calamari cranberry biryani crayfish marinara ramen prosecco pistachio chicken chickpea cheddar risotto smoothie macadamia oatmeal
183 | aeitmclsn | drink sweet fish hot fruit* meat | 28 | cola cake hake soup lime lamb
184 | aeirlnmpc | sweet fruit baked hot vegetable* fish meat drink | 44 | cake grape eclair beef onion kipper lamb mocha
185 | aeiptmrls | sweet fish italian hot bar* vegetable breakfast baked meat drink* | 59 | tart perch salami chip stout tomato bacon bagel hotdog beer
186 | aeistplnm | fish red italian sweet herb* meat breakfast cold sauce hot* cheese drink | 86 | salmon tomato lasagne honey ginger brisket bacon sorbet marinara cocoa stilton tequila
187 | aeiplmcrt | seafood fish hot green pasta* red cheese herb bar fruit* breakfast drink italian | 87 | perch kipper falafel pesto noodle paprika edam pepper martini apple cereal tequila pizza
188 | aeocmtlsr | bar french vegetable pasta cheese* red grain hot sauce fish* cold herb asian nut | 109 | scotch macaron mushroom ramen ricotta pepperoni quinoa burrito marinara turbot icedtea cardamom dimsum almond
189 | aeolmsntr | cheese red hot breakfast italian* fish vegetable fried sauce baked* meat herb sweet green french* drink | 146 | stilton lobster casserole oatmeal rigatoni tilapia lettuce calamari guacamole cupcake sausage cardamom custard cucumber camembert martini
190 | aeirnspcl | fruit sweet meat fish hot* drink | 28 | pear cake pork bass taco soda
191 | aeimpsrnc | cold vegetable drink fruit breakfast* fish hot meat | 44 | beer onion coffee lime bagel kipper veal goose
192 | aeolptmsc | meat baked drink cold hot* herb seafood italian bar fish* | 58 | veal bagel cognac beer korma pepper tuna penne scotch sole
193 | aeitmlscr | cheese vegetable herb breakfast sauce* meat red baked drink fish* italian sweet | 82 | brie potato saffron bacon tahini chicken chili eclair bourbon trout salami caramel
194 | aeoprmtsn | cheese sweet bar italian hot* green red asian cold herb* fried pasta vegetable | 87 | edam mousse martini penne coffee avocado chili kimchi icedtea cumin samosa gnocchi onion
195 | aeinrtslm | breakfast herb green vegetable grain* red asian drink sauce meat* french bar pasta sweet | 109 | waffle paprika asparagus radish millet pepperoni wasabi icedtea marinara rabbit macaron prosecco penne brownie
196 | aeipsmtnc | herb sauce italian baked fruit* grain breakfast vegetable asian nut* red cheese meat green pasta* cold | 147 | paprika marinara spaghetti pretzel raspberry soybean sausage mushroom tempura pinenut pepperoni roquefort rabbit cucumber macaroni icedtea
197 | aeocprtls | meat fish sweet hot drink* vegetable | 28 | beef bass cake taco beer leek
198 | aeopltmcr | hot fish sweet cold herb* meat drink vegetable | 44 | miso trout sundae cola basil burger beer onion
199 | aeislrmct | green fish cold drink bar* italian vegetable hot baked herb* | 58 | mint trout yogurt beer stout salami okra steak cookie dill
200 | aeisltmcn | herb vegetable bar fish drink* baked seafood italian cold cheese* green hot | 83 | basil potato sangria trout scotch brioche perch gelato icedtea gouda sprout fritter
201 | aeinprtml | italian seafood fish green meat* cheese vegetable herb fried hot* red sauce baked | 88 | pizza kipper herring basil burger ricotta onion pepper falafel ramen tomato mustard bread
202 | aeocmsltn | sauce red herb cold pasta* seafood green grain french bar* nut vegetable sweet cheese | 108 | tahini lobster rosemary mousse ravioli calamari celery barley baguette mojito pinenut parsnip trifle stilton
203 | aeirctmsp | green fruit vegetable cold french* pasta sauce fried fish hot* baked cheese soup breakfast bar* herb | 150 | lettuce blueberry greenbean icedtea omelette cannelloni relish calamari mackerel risotto macaroon camembert borscht hashbrown prosecco parsley
204 | aeiptnlsm | fruit drink hot meat vegetable* sweet | 28 | date port miso pork corn cake
205 | aeorsltnp | herb baked meat drink fruit* vegetable fish cold | 44 | dill bread hotdog sake grape carrot carp juice
206 | aeincslrm | fruit bar italian cold baked* drink herb green sweet vegetable* | 58 | plum stout salami beer bagel coffee mint basil pastry corn
207 | aeincrtsm | fruit breakfast vegetable baked sauce* cold red cheese seafood bar* fish italian | 84 | mango yogurt cabbage bread tahini icedtea salsa ricotta catfish cider kipper risotto
208 | aeontrlmc | fried fish breakfast drink vegetable* fruit asian sweet italian cold* bar cheese seafood | 88 | bacon plaice oatmeal latte celery coconut curry sorbet ravioli salad scotch ricotta trout
209 | aeocsmrln | vegetable fruit drink cheese sauce* fried red seafood bar french* green grain nut baked | 109 | fennel coconut espresso stilton relish calamari tomato scallop prosecco mousse parsley couscous sesame brioche
210 | aeoltmrnc | italian fruit baked seafood sweet* vegetable sauce grain breakfast bar* nut french pasta drink soup* fish | 153 | polenta cranberry croissant catfish tiramisu courgette tzatziki chickpea porridge sangria macadamia camembert ravioli espresso casserole pollock
211 | aeomlsncr | drink meat vegetable sweet fruit* fish | 28 | port veal kale tart lime sole
212 | aeoptmrln | vegetable herb hot fish baked* sweet fruit drink | 44 | leek clove mutton hake bagel sorbet date stout
213 | aeintrlsc | cold fruit green vegetable meat* italian herb sweet seafood baked* | 58 | milk melon celery kale bacon gelato dill honey turbot roll
214 | aeotcrmsn | cheese herb cold sauce breakfast* bar vegetable fruit seafood red* sweet drink | 82 | brie pepper icedtea pesto cereal tequila onion papaya sardine salsa sorbet martini
215 | aeitplmrn | italian red hot vegetable bar* sauce breakfast cheese meat cold* fruit fried pasta | 88 | pesto tomato sausage onion scotch hummus toast stilton venison salad banana falafel ramen
216 | aeopsctrn | fish seafood fried asian sauce* baked meat fruit nut grain* italian hot cold sweet | 111 | plaice snapper omelette wonton marinara ciabatta salami satsuma pinenut quinoa risotto moussaka sorbet brownie
217 | aeicntmrs | green fruit fried soup cold* vegetable italian cheese breakfast sauce* herb french bar asian red* seafood | 148 | spinach mandarin onionring ramen icecream greenbean lasagne emmental marmalade mustard tarragon camembert bourbon biryani raspberry lobster
218 | aeimprtlc | fruit vegetable hot sweet drink* fish | 28 | lime kale veal cake sake carp
219 | aeoptcrms | fruit herb drink sweet meat* breakfast vegetable hot | 44 | plum thyme coffee tart steak waffle beet toast
220 | aeitplrms | breakfast vegetable fruit baked italian* meat herb green drink cold* | 59 | bagel onion orange cake pesto salami dill basil mojito cola
221 | aeipnclmt | herb red baked bar drink* meat italian vegetable green hot* sweet fruit | 82 | clove tomato eclair lager cognac venison penne carrot avocado mocha cookie coconut
222 | aeorptsml | fish baked hot cheese asian* vegetable pasta fruit cold red* green seafood italian | 86 | trout pastry polenta edam dimsum parsnip ramen raisin sundae salsa celery sardine pesto
223 | aeinscmlr | drink fruit sauce pasta hot* vegetable meat fish bar italian* sweet herb cheese seafood | 110 | cognac apricot tzatziki penne tempura mushroom burger sardine daiquiri salami caramel cinnamon stilton herring
224 | aeicpntml | nut soup red sweet grain* drink cold asian baked fried* meat herb pasta sauce fish* italian | 140 | pinenut ramen pepperoni brownie soybean espresso icecream chowmein focaccia falafel meatloaf cinnamon ravioli tzatziki tilapia lasagne
225 | aeimnrtcs | fruit vegetable fish meat hot* sweet | 28 | kiwi corn pike beef stew tart
226 | aeontcplm | herb cold drink fish hot* sweet fruit baked | 44 | sage water coffee sole mocha toffee lime scone
227 | aeicltnrm | green seafood fruit meat fish* herb breakfast cold baked vegetable* | 59 | mint prawn raisin veal trout pepper bacon water eclair leek
228 | aeipclrtn | hot vegetable bar drink fruit* herb cold seafood cheese italian* green sauce | 84 | penne carrot tequila stout papaya parsley sushi plaice ricotta pesto celery marinara
229 | aeistrcnm | sauce vegetable red fruit drink* hot italian seafood cheese herb* breakfast bar asian | 88 | pesto tomato paprika apple scotch fritter pizza plaice stilton clove waffle tequila korma
230 | aeitmpsrc | fish drink green grain red* hot cold nut herb seafood* fruit baked vegetable bar | 110 | kipper martini cucumber millet paprika espresso mousse pinenut cinnamon salmon satsuma baguette tomato tequila
231 | aeitmclps | bar nut cheese asian meat* cold hot french baked red* fish sauce green fruit fried* sweet | 142 | tequila chestnut emmental sashimi meatloaf milkshake sausage baguette focaccia tomato catfish tzatziki lettuce satsuma calamari caramel
232 | aeorplmcs | hot fruit drink meat sweet* fish | 28 | rice pear port veal cake bass
233 | aeotsplnc | cold vegetable baked breakfast drink* meat herb hot | 45 | soda onion cookie toast latte salami mint cocoa
234 | aeorcmtsp | bar italian breakfast fruit fish* cold hot sweet meat baked* | 58 | sake pizza cereal kiwi trout yogurt miso syrup burger cake
235 | aeiscnptm | meat drink green seafood bar* sauce breakfast vegetable cold cheese* baked hot | 82 | steak scotch spinach prawn cognac relish bagel carrot icedtea gouda cookie falafel
236 | aeirnpctm | cold red seafood green asian* breakfast meat pasta fruit bar* italian cheese herb | 88 | water cherry sardine pesto samosa granola goose noodle coconut stout gelato gruyere thyme
237 | aeormcsnt | breakfast fish cold hot fruit* nut herb meat french italian* seafood vegetable fried bar | 111 | cereal sardine smoothie samosa satsuma pinenut ginger venison escargot gelato snapper asparagus falafel sangria
238 | aeistrpmn | french baked italian vegetable herb* breakfast grain red hot pasta* fruit fried drink bar asian* sweet | 149 | macaron applepie ciabatta lettuce cardamom croissant soybean rhubarb hashbrown lasagne tangerine onionring sangria prosecco teriyaki tiramisu
239 | aeismcnrp | drink fish hot sweet vegetable* fruit | 28 | milk sole naan cake corn lime
240 | aeiscnrlp | baked vegetable herb drink cold* fruit fish hot | 44 | roll onion pepper port water orange sole goose
241 | aeitpslcm | herb fish cold seafood baked* sweet green bar hot meat* | 58 | dill perch sorbet crab bagel nougat mint stout burger lamb
242 | aeinptmrl | meat drink bar fruit green* italian hot seafood red vegetable* breakfast sweet | 83 | steak sherry sangria prune sprout polenta satay turbot rhubarb onion cereal caramel
243 | aeocnptrl | italian seafood meat cold bar* drink fruit herb sauce baked* green hot fried | 88 | pesto salmon sirloin water mojito sangria melon nutmeg mustard bread sprout polenta fries
244 | aeotprncs | fruit seafood pasta french baked* meat herb red drink fish* asian green breakfast italian | 111 | cherry anchovy macaroni eclair brownie meatball pepper paprika espresso plaice padthai pistachio cereal ravioli
245 | aeorlstpm | italian pasta hot fruit nut* sweet grain baked herb cheese* sauce vegetable breakfast asian soup* meat | 148 | lasagne rigatoni spaghetti satsuma pinenut tiramisu millet applepie tarragon ricotta tzatziki artichoke pancake teriyaki minestrone sirloin
246 | aeoslpctn | fish vegetable sweet hot fruit* drink | 28 | tuna corn tart soup date cola
247 | aeostncrm | hot fruit baked sweet meat* vegetable herb fish | 44 | soup apple pastry cake kebab pepper mint trout
248 | aeitrclms | fish herb fruit drink breakfast* sweet italian green hot seafood* | 59 | tuna basil orange sake bacon eclair penne pesto coffee hake
249 | aeorlmcsn | cheese meat fish baked sauce* red fruit herb sweet seafood* cold vegetable | 82 | feta rabbit snapper bread relish lobster melon nutmeg truffle prawn trifle shallot
250 | aeiscntpm | baked fruit herb breakfast fish* asian sweet seafood cheese red* meat pasta fried | 88 | scone banana saffron toast turbot biryani candy plaice stilton apple salami lasagne fries
251 | aeimlptcr | hot drink sauce bar vegetable* sweet herb cheese nut asian* red fish italian fruit | 109 | paella tequila tzatziki cider cabbage lollipop pepper cheddar macadamia noodle paprika tilapia gelato apricot
252 | aeoplcrts | herb soup red nut italian* drink breakfast asian bar cold* hot pasta sauce sweet cheese* vegetable | 149 | paprika casserole pepperoni pinenut linguine margarita granola teriyaki sangria icedtea rigatoni spaghetti tahini icecream camembert cabbage
253 | aeospmlcn | fish fruit hot drink vegetable* meat | 28 | bass plum lamb milk leek pork
254 | aeirptsmc | breakfast herb cold baked sweet* meat drink fruit | 45 | toast chive gelato cake scone mutton port prune
255 | aeiprsntm | breakfast green vegetable italian meat* sweet fish cold baked seafood* | 58 | egg pesto potato penne steak toffee sole salad pastry hake
256 | aeinslpct | hot bar vegetable red cold* sauce green italian drink meat* seafood breakfast | 81 | kebab lager shallot chili sorbet tahini pesto gelato icedtea bacon kipper granola
257 | aeomsltnr | vegetable asian meat pasta fruit* hot bar seafood fish green* sweet baked breakfast | 88 | onion wasabi brisket ramen raisin polenta stout mussel tilapia pesto mousse strudel bagel
258 | aeocrtlmp | hot fried cold herb sweet* red bar breakfast sauce fish* baked meat pasta fruit | 110 | wonton falafel coleslaw pepper custard lobster sherry granola marinara kipper cupcake pepperoni noodle apricot
259 | aeimrlpsc | cheese herb seafood french baked* italian meat pasta asian sweet* red vegetable breakfast grain green* nut | 153 | ricotta turmeric calamari macaron ciabatta minestrone brisket rigatoni springroll pudding pepperoni greenbean pancake couscous asparagus pinenut
260 | aeorcmtln | fish meat fruit sweet drink* hot | 28 | bass veal lime cake port miso
261 | aeormlsnp | breakfast meat hot baked fish* herb vegetable sweet | 45 | bacon goose nachos roll trout nutmeg kale scone
262 | aeotrmsnl | drink cold bar breakfast sweet* vegetable baked fish fruit meat* | 59 | milk salad scotch toast honey fennel cake trout banana pork
263 | aeictpslm | herb fish italian hot seafood* vegetable fruit breakfast bar sauce* drink baked | 83 | chive plaice risotto goose turbot shallot apple waffle martini pesto scotch brioche
264 | aeitclsmp | seafood meat baked cold herb* sauce drink bar sweet vegetable* fried hot italian | 89 | perch salami pretzel water pepper tzatziki cider scotch caramel onion samosa sausage pesto
265 | aeosnmtcr | green baked vegetable italian fruit* pasta nut asian french sauce* fried hot bar drink | 110 | sprout pretzel asparagus gelato satsuma fusilli sesame tempura baguette tahini falafel omelette mojito martini
266 | aeotnmrps | fruit vegetable asian red hot* herb bar drink french fish* breakfast meat pasta cold italian* soup | 148 | apricot broccoli teriyaki paprika porridge coriander sangria smoothie croissant herring omelette pepperoni padthai icecream ciabatta borscht
267 | aeoslcnrp | hot fruit meat sweet vegetable* fish | 28 | stew kiwi beef tart corn carp
268 | aeormslnt | fish cold breakfast drink sweet* vegetable baked meat | 44 | carp salad waffle cola scone tomato naan kebab
269 | aeolptmcn | fish hot cold bar drink* green herb sweet baked seafood* | 58 | tuna mocha mousse sake lager celery dill scone pastry carp
270 | aeipsrtlc | green bar cheese vegetable drink* breakfast seafood hot fish cold* meat italian | 83 | basil scotch ricotta onion cognac pancake trout burger tilapia salad hotdog gnocchi
271 | aeostrplm | fruit drink italian bar asian* seafood red sweet fish vegetable* pasta green sauce | 86 | melon sherry lasagne stout noodle snapper salsa pastry sardine onion ramen sprout pesto
272 | aeosmpntl | sweet grain seafood breakfast fish* nut pasta meat cheese french* hot italian green fried | 108 | toffee soybean snapper cereal sardine pinenut noodle venison emmental eclair biryani macaroni celery falafel
273 | aeinslrpm | seafood nut soup meat sauce* cold herb bar red vegetable* cheese baked grain pasta fried* green | 148 | tilapia pinenut minestrone brisket marinara lemonade saffron prosecco cranberry cabbage manchego focaccia millet linguine onionring lettuce
274 | aeomcrplt | vegetable fruit hot fish drink* meat | 28 | corn plum miso hake cola pork
275 | aeimnslrp | hot vegetable sweet cold baked* drink meat breakfast | 44 | rice onion sorbet beer bagel coffee veal toast
276 | aeirpslcm | drink herb cold fruit meat* bar hot sweet seafood italian* | 60 | wine cumin sundae lime steak sherry stew honey oyster penne
277 | aeisntrpl | breakfast sweet vegetable green fish* herb cold hot cheese sauce* italian fruit | 83 | toast mousse shallot pesto kipper parsley salad noodle ricotta aioli gelato satsuma
278 | aeispcnml | bar green pasta baked italian* vegetable fried breakfast sweet fish* meat fruit hot | 88 | cider celery lasagne bagel gelato shallot fries waffle caramel trout burger satsuma toast
279 | aeitmnrcs | french drink baked green seafood* italian red herb cold sauce* nut cheese asian fish | 110 | eclair martini macaroon celery tilapia macaroni cherry oregano icecream tahini pinenut emmental samosa snapper
280 | aeomlsptr | french asian bar vegetable grain* green meat italian drink seafood* red fish fruit herb cold* sauce | 144 | souffle tempura margarita parsnip couscous asparagus sausage tiramisu smoothie herring rhubarb halibut satsuma turmeric icecream mustard
281 | aeomsntrl | vegetable fish drink meat fruit* sweet | 28 | leek pike beer beef pear tart
282 | aeicmlrpt | drink cold sweet meat breakfast* hot vegetable herb | 44 | wine salad sorbet lamb bagel rabbit leek clove
283 | aeocrlstn | hot baked drink breakfast italian* green cold sweet herb fish* | 59 | rice scone scotch bacon penne celery cola candy ginger pike
284 | aeosrtlmc | fish red green vegetable baked* sweet bar herb cold meat* hot cheese | 84 | perch tomato cabbage onion pastry lollipop stout ginger icedtea goose rabbit ricotta
285 | aeomnctpr | herb pasta green baked cheese* vegetable asian drink bar seafood* hot fish italian | 90 | thyme noodle lettuce bagel stilton parsnip sushi coffee sangria prawn paella tilapia pizza
286 | aeoptcrsn | drink breakfast asian italian cheese* hot seafood red cold fish* grain vegetable fruit fried | 109 | sherry oatmeal tempura salami stilton omelette kipper lobster tiramisu salmon soybean broccoli cherry fritter
287 | aeolsmtcp | bar pasta fried drink nut* sauce green baked red vegetable* breakfast meat fruit italian grain* hot | 149 | scotch spaghetti onionring icedtea macadamia marinara lettuce focaccia pepperoni shallot omelette meatloaf satsuma rigatoni couscous risotto
288 | aeimpcnts | meat drink vegetable fish sweet* hot | 28 | beef beer kale hake cake duck
289 | aeilrntms | fruit fish sweet cold baked* hot vegetable herb | 44 | plum perch eclair cola scone rabbit leek clove
290 | aeolmprts | sweet green fish hot vegetable* fruit meat breakfast herb drink* | 58 | tart pesto salmon udon onion raisin veal toast ginger sake
291 | aeinlcsrp | fruit meat cold fish sauce* sweet italian drink seafood breakfast* baked red | 84 | prune burger tiramisu trout relish strudel penne cognac lobster bacon cookie paprika
292 | aeocnlrpm | baked green sweet hot cheese* italian sauce herb cold pasta* seafood red breakfast | 91 | bagel celery caramel bacon cheddar lasagne aioli ginger lemonade penne shrimp paprika toast
293 | aeomptscl | meat asian green herb fruit* grain breakfast fried vegetable french* red seafood hot nut | 109 | mutton sashimi pistachio pepper apricot couscous muesli fritter broccoli eclair rhubarb lobster coffee cashew
294 | aeocsmpnr | hot soup herb baked drink* fish vegetable sauce asian pasta* grain breakfast sweet italian seafood* nut | 146 | falafel casserole coriander brioche prosecco catfish shallot marinara teriyaki ravioli couscous croissant biscuit tiramisu mackerel sesame
295 | aeipcrsml | hot sweet meat fish vegetable* drink | 28 | stew cake lamb tuna beet port
296 | aeotlcmpr | baked meat fruit fish cold* vegetable sweet hot | 44 | cake kebab lychee tuna water fennel tart chili
297 | aeonsrclm | italian meat hot seafood breakfast* vegetable green herb cold baked* | 59 | penne bacon burger sole bagel pepper kale clove sundae naan
298 | aeirncltm | herb cold drink baked fruit* vegetable red italian sweet seafood* meat fish | 83 | clove sorbet sangria bread papaya shallot salsa salami strudel squid rabbit halibut
299 | aeinlmctr | fruit cold breakfast italian sauce* seafood hot fried meat asian* sweet fish baked | 88 | lemon mousse sausage pesto relish tilapia fries samosa sirloin korma pastry sardine bread
300 | aeisrpctl | pasta red herb fish fried* cold sauce cheese sweet seafood* hot breakfast vegetable italian | 109 | ramen paprika tarragon turbot tempura smoothie relish cheddar icecream plaice calzone omelette fennel lasagne
301 | aeoctrmsn | baked cold sweet asian green* hot sauce bar soup cheese* vegetable french herb fruit pasta* drink | 143 | pastry mousse meringue tempura cucumber onionring tahini prosecco casserole ricotta broccoli camembert paprika apricot rigatoni bourbon
302 | aeolcrpms | hot drink fruit meat fish* sweet | 28 | pork port pear lamb sole cake
303 | aeislpmnt | meat cold fruit sweet baked* drink herb breakfast | 44 | veal sushi lychee tart bread brandy sage toast
304 | aeirtcpms | vegetable meat drink bar seafood* cold green breakfast herb baked* | 58 | corn bacon brandy beer prawn sorbet mint toast pepper tart
305 | aeopnrclm | fruit vegetable fish italian breakfast* meat herb baked seafood bar* green sweet | 83 | grape tomato pollock pesto waffle sirloin basil cookie lobster stout celery caramel
306 | aeomlcspr | fruit sweet bar sauce baked* cold green hot pasta meat* asian vegetable fish | 88 | prune eclair bourbon salsa cookie icedtea pesto wonton ravioli goose samosa parsnip trout
307 | aeoslrcmn | meat italian cold seafood fish* herb asian fried green red* sweet sauce bar breakfast | 110 | salami risotto smoothie salmon snapper rosemary wasabi falafel broccoli radish caramel marinara sherry sausage
308 | aeostrpnl | nut seafood vegetable fried asian* cheese sauce grain meat fish* green drink pasta french soup* cold | 148 | pinenut sardine greenbean fritter teriyaki emmental marinara quinoa pepperoni tilapia broccoli margarita lasagne escargot casserole icedtea
309 | aeocstmrn | meat hot vegetable fish fruit* drink | 28 | veal lamb leek pike kiwi soda
310 | aeiplrscm | hot fruit breakfast drink vegetable* meat herb sweet | 44 | veal apple cereal beer onion salami sage scone
311 | aeocplrtm | seafood fruit green breakfast fish* cold baked bar italian vegetable* | 57 | sole peach sprout egg perch sorbet pita lager gelato okra
312 | aeipstrmc | baked herb drink sauce fruit* seafood cold fish meat red* breakfast hot | 83 | scone ginger bourbon salsa banana snapper water salmon venison chili cereal fritter
313 | aeosrlmpn | drink fried sauce pasta red* asian cheese meat bar breakfast* fish hot sweet | 88 | stout samosa mustard ramen tomato tempura gouda turkey bourbon bagel salmon falafel scone
314 | aeilnmrcp | fish cold drink french breakfast* sweet vegetable italian seafood green* sauce red herb hot | 108 | kipper icedtea lemonade eclair granola icecream fennel ravioli calamari celery tahini paprika ginger falafel
315 | aeitpmrcs | green seafood hot fish asian* soup breakfast french grain vegetable* cold cheese nut pasta fried* drink | 150 | cabbage calamari casserole tilapia teriyaki minestrone oatmeal escargot couscous lettuce icecream camembert sesame rigatoni onionring sangria
316 | aeomplcnr | meat hot drink fish fruit* vegetable | 28 | pork taco sake tuna plum leek
317 | aeitlcnsm | fruit hot sweet fish herb* vegetable baked cold | 44 | pear latte toffee sole clove tomato pita juice
318 | aeintlmcr | baked green italian meat hot* seafood fish bar breakfast fruit* | 58 | tart basil salami veal pizza scampi sole lager cereal kiwi
319 | aeimcpnrl | seafood sweet herb italian breakfast* green fish vegetable drink red* hot cold | 83 | prawn cookie saffron pizza cereal avocado trout carrot bourbon salsa samosa icedtea
320 | aeipltmcn | breakfast asian italian seafood meat* baked fried bar pasta red* drink fish green | 88 | toast samosa fusilli squid rabbit brioche fries sherry padthai chili mojito tilapia pesto
321 | aeimplsnc | seafood fruit grain meat vegetable* hot bar nut fried sweet* asian cheese french pasta | 108 | plaice satsuma couscous mutton shallot espresso mojito sesame calamari trifle noodle emmental mousse ravioli
322 | aeomlscnt | red fried drink sauce baked* fruit hot nut green cold* pasta vegetable italian breakfast french* sweet | 151 | lobster omelette margarita mustard baguette tangerine fritter pinenut courgette icedtea macaroni artichoke ravioli marmalade camembert caramel
323 | aeilncpmr | sweet drink fish fruit meat* hot | 28 | tart cola hake date beef naan
324 | aeirtmnsl | herb cold meat vegetable fruit* breakfast hot baked | 44 | dill water rabbit okra apple waffle beef bagel
325 | aeolsrntp | italian fish sweet herb vegetable* fruit drink meat seafood baked* | 59 | pesto perch eclair mint onion papaya cola steak mussel roll
326 | aeotlcsnr | fruit italian meat bar cold* green breakfast red baked seafood* drink vegetable | 83 | melon gelato sirloin stout sundae avocado bacon cherry brioche perch scotch cabbage
327 | aeitlsncp | vegetable breakfast green italian hot* meat herb asian baked drink* sauce pasta fish | 88 | onion muesli lettuce penne nachos venison clove wonton brownie cocoa tahini ravioli trout
328 | aeictlrsp | sweet asian cheese sauce red* fried grain meat drink herb* pasta hot fruit nut | 110 | trifle sashimi emmental hummus paprika omelette lentil sausage smoothie pepper ravioli espresso orange pinenut
329 | aeontlcsp | drink fish red meat soup* cold fruit baked italian sweet* asian hot bar sauce french* herb | 141 | icedtea haddock ketchup chicken ramen lemonade mandarin meringue macaroni caramel chowmein onionring sangria marinara camembert oregano
330 | aeirpcmnt | sweet drink vegetable meat fish* hot | 28 | tart milk corn beef hake pork
331 | aeotrcnsm | hot breakfast drink vegetable fruit* fish baked herb | 44 | lamb toast mojito kale lemon salmon tart basil
332 | aeincrpst | drink green hot vegetable cold* baked italian meat herb bar* | 59 | cola pesto noodle corn water eclair penne goose nutmeg wine
333 | aeirpsmcn | vegetable herb cheese cold italian* sauce green breakfast sweet drink* meat fruit | 84 | onion pepper cheddar juice salami marinara basil cereal caramel cocoa rabbit satsuma
334 | aeocspnmr | seafood sauce green red hot* cold cheese vegetable herb pasta* meat asian bar | 87 | prawn aioli avocado apple coffee icedtea gouda carrot oregano ramen rabbit biryani stout
335 | aeostcrpn | cold vegetable pasta seafood asian* meat drink cheese herb sweet* baked grain breakfast red | 110 | mousse parsnip rigatoni kipper padthai pheasant cognac cheddar cardamom pastry pretzel couscous muesli paprika
336 | aeomnprct | grain vegetable asian fried seafood* sweet herb cold bar cheese* fruit breakfast fish soup sauce* meat | 148 | lentil broccoli teriyaki fritter calamari chocolate vanilla lemonade margarita ricotta mandarin marmalade sardine casserole marinara sirloin
337 | aeortpnls | fruit sweet drink meat hot* vegetable | 28 | date cake port pork soup kale
338 | aeipnltcr | meat fruit baked cold hot* vegetable herb breakfast | 44 | beef melon muffin soda toast tomato dill bagel
339 | aeolstcrp | drink hot fruit sweet green* herb italian vegetable fish baked* | 59 | port broth cherry cake pesto pepper pizza onion kipper naan
340 | aeotcrlsn | cheese fish sauce baked italian* herb green cold bar vegetable* hot seafood | 82 | edam salmon mustard bread salami saffron basil gelato tequila onion mutton snapper
341 | aeitpsrml | fish baked fruit italian vegetable* drink cheese sweet red green* sauce cold breakfast | 88 | perch pastry satsuma penne radish icedtea edam eclair paprika basil tahini smoothie toast
342 | aeosclptn | meat cheese fruit asian green* italian cold bar pasta breakfast* grain vegetable red seafood | 111 | salami ricotta mandarin dimsum avocado ciabatta sorbet bourbon macaroni muffin couscous cucumber cherry anchovy
343 | aeornlcmt | sauce cheese sweet fruit cold* baked green hot bar drink* italian nut red pasta seafood* fish | 148 | marinara parmesan meringue coconut icecream croissant cabbage rigatoni margarita icedtea macaroni macadamia paprika ravioli calamari tilapia
344 | aeimtcnps | fruit hot drink vegetable sweet* fish | 28 | pear rice soda beet tart carp
345 | aeolctsnp | breakfast drink herb baked fish* vegetable sweet cold | 45 | bagel stout pepper naan trout carrot tart water
346 | aeiltnrms | drink hot herb vegetable italian* bar breakfast meat baked fish* | 59 | beer broth ginger corn pizza scotch toast kebab pastry carp
347 | aeorlpnms | herb cheese baked green hot* fish italian meat vegetable seafood* cold sweet | 84 | clove cheddar brioche pesto rabbit catfish penne salami lettuce perch trifle truffle
348 | aeimpslrt | red italian fried seafood asian* fruit baked breakfast sweet fish* green bar drink | 87 | apple gelato falafel trout noodle apricot scone cereal custard perch celery sherry cocoa
349 | aeirlsmtc | red cheese pasta bar vegetable* meat breakfast fish french cold* fried herb italian drink | 110 | cherry gruyere linguine cognac parsnip pheasant cereal sardine escargot gelato fritter tarragon salami sangria
350 | aeilpmtcr | fried italian baked soup hot* asian green meat fish grain* vegetable herb seafood fruit french* cheese | 144 | falafel ciabatta baguette bisque teriyaki biryani cabbage meatball mackerel lentil broccoli coriander herring mandarin camembert ricotta
351 | aeocnrslm | sweet meat vegetable fruit fish* hot | 28 | cake veal beet pear sole stew
352 | aeortlcsn | breakfast cold drink fruit fish* vegetable sweet herb | 45 | bagel water sherry pear trout squash tart thyme
353 | aeolrnmtp | bar fish hot cold baked* drink green fruit vegetable meat* | 58 | wine trout burger soda bread scotch kale apple pepper veal
354 | aeomcrtns | green cold cheese seafood red* drink italian meat fruit baked* hot bar | 83 | pesto gelato ricotta perch tomato martini penne rabbit apricot scone fajita sangria
355 | aeontlsrc | cold sweet meat breakfast seafood* hot asian baked vegetable fish* green fruit herb | 88 | water mousse sausage toast salmon falafel satay eclair shallot trout sprout apricot clove
356 | aeintrslp | grain breakfast herb fried green* pasta baked drink sauce meat* fruit fish cold cheese | 107 | millet oatmeal tarragon samosa sprout rigatoni pastry icedtea tzatziki turkey coconut sardine mousse gruyere
357 | aeoltscpn | vegetable soup red baked meat* hot green french bar drink* herb fried fruit cold asian* sauce | 146 | shallot goulash rhubarb brioche meatball onionring gherkin macaron margarita martini turmeric croquette apricot tiramisu teriyaki marinara
358 | aeimpltnr | fish hot meat fruit drink* sweet | 28 | sole taco pork pear beer cake
359 | aeiptlrnm | cold hot baked drink breakfast* fish fruit meat | 44 | beer latte pastry port toast plaice pear bacon
360 | aeirtlcmp | fish green herb breakfast italian* seafood sweet fruit cold meat* | 59 | carp pesto ginger toast pizza turbot cake apple trifle lamb
361 | aeicpnsmt | green sauce fruit cheese cold* red sweet breakfast vegetable hot* meat bar | 83 | pesto tahini coconut gouda sorbet rhubarb honey cereal cabbage mocha rabbit martini
362 | aeosnctpm | drink cheese italian cold hot* seafood fruit baked sweet sauce* vegetable asian bar | 89 | cocoa ricotta polenta water waffle lobster grape cookie cupcake salsa pepper sashimi cider
363 | aeisrlctp | vegetable breakfast herb hot nut* asian sauce cheese grain drink* italian seafood french fish | 110 | radish oatmeal tarragon wonton pinenut teriyaki tahini cheddar couscous scotch risotto calamari mousse tilapia
364 | aeotnsmpc | vegetable drink sauce breakfast cold* fruit bar fish fried hot* pasta herb green italian nut* soup | 149 | spinach smoothie marinara granola lemonade tangerine sangria snapper onionring ravioli rigatoni coriander cabbage ciabatta macadamia chowder
