1 | acenoprst | fruit si nl apricot, hot oh ru chili, fish cb tilapia, regular halibut, herb us ho basil, meat pc en bacon, italian lr risotto, regular croissant, sweet ce ih sorbet, vegetable sd beetroot, drink bw water, regular ry honeydew
2 | aeictpsnl | vegetable su ar turnip, seafood io nk pollock, soup kb ph broth, regular lq cf roquefort, asian hc by curry, fried qm fl omelette, herb yi on turmeric, regular clementine, french ip mg crepe, baked ta rk cupcake, italian ps ko lasagne, regular ch goulash
3 | aeoctrsln | cold oi sd icedtea, asian tb cy biryani, soup ym bu ramen, regular ep rg dumpling, baked mb ne bagel, french gc dr eclair, hot lo bf coffee, regular as et prosciutto, red ca pl salsa, cheese un fg stilton, grain se ob lentil, regular ld gingerbread
4 | aeimnrspl | grain ib ny barley, seafood po mt oyster, pasta yv ei ravioli, regular lc ah borscht, green ip ce pesto, fruit hg va grape, cold bl gd salad, regular oy parsley, french lc sn crepe, sauce ds rl salsa, drink lr to prosecco, regular eh sv anchovy
5 | aeincpsmt | cheese el po stilton, italian cr nu tiramisu, baked ic tn macaroon, regular nh cw marshmallow, nut wn hd almond, cold ae lb mousse, bar mt di stout, regular uk brisket, soup kh ic broth, fried tf oi fries, hot ip ba penne, regular sm fg champagne
6 | aeomrtlnc | herb ou li turmeric, meat ns rk steak, fish kf mh catfish, regular fp ug spaghetti, fruit gb cn banana, soup tr pm ramen, breakfast it eo toast, regular tw hashbrown, seafood nt hu trout, nut ol bn walnut, sauce nh wd hummus, regular me strudel
7 | aeotpmrlc | sauce pi tn marinara, sweet au ef muffin, pasta ua lk macaroni, regular rs ah monkfish, asian ka hq samosa, breakfast fb mu bacon, fruit or be raisin, regular nd cl quesadilla, cold im ao mousse, drink dc mf coffee, vegetable sy oh celery, regular rt qn chutney
8 | aeoncmrlp | seafood mk rs pollock, drink et lh scotch, vegetable pi kd onion, regular tw sandwich, fish ik wm haddock, fried sb dz bacon, green hg ke cabbage, regular nr gl mozzarella, nut en zd almond, hot bi ot calamari, french me nf eclair, regular rs lh catfish
9 | aeitspmrl | red tw mo apple, herb ev pn vanilla, asian vd ae noodle, regular lf nh swordfish, green wp dt pesto, italian sn tc penne, meat fs pl sirloin, regular ia sz calzone, cold hs rw coleslaw, drink wm cd lemonade, nut lk oi sesame, regular my sb kidneybean
10 | aeolstcnm | green lv ed avocado, sauce mi vl aioli, sweet iu lr custard, regular ag nh sourdough, fish cb de turbot, bar bc ui scotch, fruit oy ga cherry, regular ck teriyaki, italian yp ko pesto, cold ru tg sushi, herb sc pv chive, regular hm il guacamole
11 | aeirtnlcp | sauce tm eg marinara, baked ce pu meringue, vegetable ep ms parsnip, regular ro ih goulash, herb uv si vanilla, fried vf pe falafel, breakfast fc gr cereal, regular aw lm chowmein, nut ns ha sesame, italian el wu salami, french ie mp crepe, regular ot ed custard
12 | aeipmsnct | cheese al po stilton, meat ng lh goose, vegetable ga sr carrot, regular aw td chowder, breakfast dl wt omelette, asian ls oa sashimi, green rl mu lettuce, regular ip un pheasant, fish si ho plaice, soup cr tm ramen, baked nb md bread, regular ag porridge
13 | aeipmtrcn | green tl ay celery, cold yj mu juice, fish io jk pollock, regular kf pd flounder, cheese cg fa gouda, seafood ds up snapper, baked sb ov bagel, regular bi pt vinaigrette, french vo im omelette, soup tz lp ramen, sauce nv ey gravy, regular mc rh gazpacho
14 | aeocmsntr | pasta ci mg rigatoni, herb tp ek paprika, seafood kw gd prawn, regular af nh swordfish, sweet st re toffee, red wm ia tomato, drink ps dc scotch, regular sl chocolate, soup cb mr broth, cheese fm hn emmental, grain ls ty soybean, regular mg gooseberry
15 | aeolrtcnm | sweet eu lg nougat, soup nb ty gumbo, fried bs gf samosa, regular ui mh crayfish, sauce st yn tahini, red ie fy cherry, cold hi yd icedtea, regular cp rl polenta, fish nk or kipper, asian io tm korma, french mc db crepe, regular oy blackberry
16 | aeormtspl | sweet tu ag mousse, drink ua mh lager, asian pm lk samosa, regular ai mn gherkin, seafood oa hd sardine, meat kb gt rabbit, grain bl dq lentil, regular su tequila, fried tf im falafel, bar fd li daiquiri, cold dc qh icecream, regular ug ro manchego
17 | aeocmsptn | red cl tq salsa, fried pb mc bacon, asian cw ni wasabi, regular ou wd quesadilla, nut um bp sesame, italian dt ao pesto, meat qr tn sirloin, regular persimmon, sweet my iu syrup, soup pa om ramen, grain yt mi lentil, regular lc nd custard
18 | aeoclmrpt | sauce ci ln marinara, drink ts ic prosecco, herb sh my pepper, regular cd aw honeydew, hot oc eu curry, sweet ha us candy, nut de yt pecan, regular wm ni pastrami, bar cl mg lager, fried pf io falafel, grain fw sh wheat, regular tn ez gorgonzola
19 | aeolsnprt | red rm pd tomato, sweet mp oi applepie, asian tw pb wasabi, regular ec lh sandwich, fish dt nf catfish, seafood wr by crayfish, cheese fo yq ricotta, regular su ie croquette, fried ts um samosa, cold ql cd salad, fruit hi en raisin, regular lz dp marzipan
20 | aeosnrtlm | cheese ri eg stilton, hot se iz omelette, herb np mr pepper, regular tc lh gazpacho, nut on zs pecan, cold hl cd salad, pasta pt dw lasagne, regular gb ny strawberry, red sc bh cherry, drink wm lo mocha, fish cu yi trout, regular on tg meringue
21 | aeipclrnm | fried po ek calamari, grain rq lu quinoa, fruit cs qt satsuma, regular uf ah monkfish, cold ku he mousse, seafood fl op mussel, meat io sr mutton, regular la tempura, hot mc oh penne, baked rb pg baguette, bar uo ti cognac, regular ol gd enchilada
22 | aeosrtlcn | meat tk sb kebab, sweet oi bd eclair, sauce cm ku marinara, regular ep rg dumpling, cheese ge it emmental, grain pi dc millet, green ab ir cucumber, regular lh ms chestnut, italian hi ua ciabatta, hot em bo samosa, red tp mk paprika, regular ag cl springroll
23 | aeiltrsmn | green ip ny parsley, fruit yu pc satsuma, grain ao lh couscous, regular mw td chowder, red ca wi radish, fish hn um sardine, bar st dl martini, regular nf meatloaf, cold mg rs gelato, nut fm lp sesame, hot gk on steak, regular ec mh spinach
24 | aeopcmtns | hot nr mi risotto, sauce ib pesto, drink tl espresso, regular ok py blackberry, meat ct rh steak, vegetable kq eu squash, italian ym qi salami, regular bo halloumi, pasta ur tv ravioli, cheese hc vt ricotta, nut oe rb sesame, regular tk sn blackbean
25 | aeotlrnpc | sauce pi ck aioli, nut os lm sesame, fruit td my raisin, regular sb kidneybean, soup ym ks ramen, fish rl do salmon, red nc bh chili, regular lt smoothie, green ip ar pesto, grain si hl millet, meat cg ts goose, regular gv in provolone
26 | aeiltrspm | green ro lc pesto, seafood pu tl mussel, drink uh sw mocha, regular ln chowmein, fish wr ag herring, breakfast hu gf muffin, italian ms nt risotto, regular fl ib lobster, sweet cg lh sorbet, fruit oa tp grape, cheese sy bk gruyere, regular ai yn gherkin
27 | aeipnrmsc | sweet al so lollipop, hot pd mf noodle, cold ct trifle, regular iu flounder, asian nc ly curry, green ys ep sprout, vegetable fe ui pepper, regular ea rh pistachio, bar pv sk vodka, fish tb vr haddock, herb kv ae chive, regular hw cn brownie
28 | aeinsrpcl | hot ik so pancake, cheese km cs parmesan, cold pu lq mousse, regular sf at roquefort, vegetable mi ta onion, italian nc qs focaccia, fruit op cn prune, regular ub ny raspberry, drink fw yt water, meat sl wm rabbit, grain iy po barley, regular tn rd lemonade
29 | aeorpcsln | meat pk cb kebab, herb ep ni paprika, pasta of ku fusilli, regular sh rt halibut, sweet fe ts applepie, baked pc lt biscuit, red tr cd radish, regular hn sardine, italian dt bm tiramisu, hot uc so macaroni, green nv md avocado, regular dh vl hotchocolate
30 | aeistpmnr | green no mu pesto, fruit pc in coconut, italian ap cd penne, regular ng eh sourdough, breakfast ua gc toast, red su db rhubarb, cheese ue od cheddar, regular dm camembert, bar ao ms prosecco, soup ei borscht, fish hl ca tilapia, regular an tg springroll
31 | aeonrsmpt | grain sl pi lentil, vegetable mc carrot, italian rp polenta, regular ph td enchilada, cold cs hm salad, drink it ou latte, red er salsa, regular mustard, meat ne uk steak, seafood to kn salmon, baked dc mi eclair, regular nb sh brioche
32 | aeolrstnp | fried om lu tempura, drink pg ui sangria, seafood th mc herring, regular gy ef crayfish, breakfast he sl cereal, grain fb nt barley, italian ys co risotto, regular bu ratatouille, green oc ty celery, meat ig lh sausage, baked ro un scone, regular om sp champagne
33 | aeicsmlpt | sweet pr ih caramel, vegetable co mb shallot, seafood tm en salmon, regular lw hashbrown, pasta we hf ramen, meat rl bi salami, sauce st mu aioli, regular ac fettuccine, cheese cm ua emmental, herb tc lr cinnamon, breakfast nt cl oatmeal, regular fs iy rosemary
34 | aeolnptcs | soup tr lm ramen, green mt cg pesto, italian oi sb penne, regular td gingerbread, bar dm bt martini, seafood nl eo tilapia, vegetable ms gc potato, regular au prosciutto, pasta of pv fusilli, fried le cn fritter, asian fa uy satay, regular sg vinaigrette
35 | aeincslrp | cheese at ro stilton, fried pf ca falafel, nut tm lk sesame, regular ah monkfish, herb mg hr ginger, sweet gm ku mousse, vegetable ea up onion, regular mc ft apricot, drink rg su cognac, breakfast ik te pancake, bar kr ns prosecco, regular pm rl guacamole
36 | aeomctnsr | bar ol cg lager, pasta to ad noodle, baked oi su meringue, regular rp dumpling, herb dt is nutmeg, sweet mo la nougat, sauce uh gi tahini, regular iw sweetpotato, cold sr hm water, asian wu nc tempura, grain ui pl millet, regular tk mackerel
37 | aeinpstcm | herb su pg nutmeg, cold ur to icecream, pasta eh mz gnocchi, regular cl gorgonzola, meat ls he goose, fried af nt fries, grain gc fu couscous, regular zm turmeric, italian oa tiramisu, sweet ul tb caramel, cheese rn st emmental, regular ik blackbean
38 | aeirtpnlc | fruit py nh lychee, breakfast co im omelette, herb tc yv clove, regular vs ew marshmallow, hot cn st wonton, sauce os tu salsa, nut le wb sesame, regular mg si aubergine, bar nc gd cider, cold bs cl salad, drink ut im latte, regular do sf meatloaf
39 | aeilrcstn | italian ip tm parmesan, seafood mg lz snapper, drink rl nt latte, regular th so gazpacho, herb gv ht clove, pasta vn li penne, meat em cu mutton, regular pr os tiramisu, fruit tg io mango, sauce si up marinara, bar zc iv cognac, regular cl ae provolone
40 | aeirslcmt | sweet to lu icecream, breakfast ml id cereal, vegetable lp cg pepper, regular eh sourdough, hot rt sc hotdog, nut de hn peanut, drink tm gh mocha, regular ul mi cannelloni, pasta nd lt padthai, italian pr ds risotto, soup cm on ramen, regular ab mk brisket
41 | aeorcpslm | meat lg rh goose, soup mu pl goulash, baked ob st bagel, regular bn ly chutney, fruit gp um peach, sauce ci ys tahini, asian pk ac kimchi, regular kr co minestrone, green tg sk gherkin, italian rc ku gnocchi, vegetable ip nr pepper, regular ra hl guacamole
42 | aeilcmtrn | italian tp is parmesan, nut ru mt peanut, drink co eg stout, regular th goulash, fried pb uc bacon, fish lv gy anchovy, vegetable nr yt carrot, regular vw be watercress, cheese od wm cheddar, sweet hl ti eclair, baked cb sz bread, regular ep bn marzipan
43 | aeomctlsr | italian li ob ciabatta, drink cl sg lager, fruit mn ld banana, regular gingerbread, french nc dl eclair, cold bf gp trifle, cheese fh ld cheddar, regular ds eo pistachio, grain cw se wheat, red tc ol chili, soup pm wn ramen, regular cg hu meringue
44 | aeocpntsm | vegetable ph cl shallot, nut tc ow cashew, hot cg mr lasagne, regular ak wi gherkin, meat lo hc goose, fish ga kd sardine, sauce et dh tahini, regular tp su cappuccino, pasta hm us macaroni, red ol it salsa, sweet pe nw caramel, regular cb my strawberry
45 | aeirtcnpl | green py ih celery, grain lw cs wheat, baked yb td bread, regular eo hashbrown, asian wi dy biryani, pasta sm hc macaroni, soup ye bf ramen, regular at ou fettuccine, fruit fa ms raisin, bar nd cq daiquiri, meat up qm pastrami, regular iw do sweetpotato
46 | aeontpsmc | french sr tf crepe, herb mt pg tarragon, breakfast ay cu yogurt, regular tl gd flounder, green oc fk celery, sauce ns da salsa, cold lw st water, regular wh rp ketchup, fried hm kr tempura, sweet to ps mousse, drink sl ut latte, regular yn ti macaroni
47 | aeicsnprl | green lh spinach, baked hl so eclair, vegetable nq iu pepper, regular cf lt roquefort, sweet rm fs mousse, bar si ol tequila, seafood ps ac mussel, regular un clementine, italian qf mu fusilli, cheese co up stilton, asian fd tr noodle, regular sg porridge
48 | aeonpslrc | soup cm sk ramen, sweet pc ri cookie, hot cb ld kebab, regular my kidneybean, pasta yl kc noodle, asian ew dt wonton, grain be of lentil, regular ls nh catfish, herb ap tr pepper, cheese fd wa cheddar, italian dm cn parmesan, regular ho persimmon
49 | aeotnmpls | asian td mb noodle, red nt ar lobster, pasta dn ti penne, regular nc sh brioche, green la ig cabbage, herb ht en tarragon, fish gu cm turbot, regular bs nd mustard, sauce ul oc salsa, seafood li tn scampi, hot ie dl paella, regular pb my cranberry
50 | aeitspmrc | fried cu tempura, baked md al strudel, asian th lw sushi, regular po ef swordfish, sweet hm fe mousse, hot of dl fusilli, fish lk fp kipper, regular ia wn parmesan, breakfast kt po toast, vegetable ei ap turnip, seafood mb ic turbot, regular nh borscht
51 | aeipntsmc | soup ir ch ramen, italian tl parmesan, grain pb ny barley, regular eo bw marshmallow, red yt mn salsa, pasta lp oe penne, green ho wg pesto, regular pi tangerine, fried eb rc bacon, bar am bj mojito, asian jd ou dimsum, regular cp tl dumpling
52 | aeolscmtn | sweet tr my scone, grain nb of barley, italian em bi salami, regular mh crayfish, breakfast lt io toast, green cp fu sprout, pasta re sn penne, regular pd eg doughnut, herb nm ue thyme, cold tl gn lemonade, seafood nc yk haddock, regular ms dr casserole
