# Nine Keys Still Lit

A word game in a web page. The power is out, and the restaurant's generator can light just nine
keys of the order keyboard. Diners ask for broad things, such as a fruit, a fish or something hot,
and you name a dish for each with the letters that are lit.

    stet run --watch    # serves it at http://127.0.0.1:8080
    stet test           # runs the tests, some of which need Chromium
    stet test --scripts # also drives the built page, as in high contrast
    stet prove          # proves the claims
    stet release        # writes the site to site/dist

It's written in Stet, and needs Node 22.15 or later. Stet's pages are experimental, and this one
has been tried only in Chromium.

## How to play

- **Serve.** Type a dish for any of the three tables, and press Enter. If it suits several, it goes
  to the longest wait, unless you pick a ticket by clicking it or with the arrow keys. The menu has
  over 1,300 dishes, and spaces in their names aren't typed.
- **On a touch screen,** each tap on a key counts once, in the order that the fingers landed. It
  shows when its finger and the earlier ones have lifted, since any of them may yet drag a plug. A
  finger that slides off its key types nothing, and a pinch that begins on a key doesn't zoom.
- **Move plugs.** Two can move before each order, and can be put back until you serve. Drag one to
  a dark key, or press Space and then the two letters. You can also type a dish that has dark
  letters and press Enter, to be asked which keys to give up.
- **Mind the candles.** There's no clock, but each order burns the other tables' candles down. A
  diner whose candle goes out leaves, and three walkouts close the restaurant.
- **Earn stars.** A dish pays a coin a letter, and critics pay double. The stars are for lasting
  until closing, for feeding everyone, and for also taking as much as the chef's own plan.
- **If you're stuck,** the chef has three hints a go, or you can turn a diner away.
- **Play it again.** A finished evening opens on its bill, and "Play it again" starts it afresh.
  "Restart this evening" does too, and asks first while the go is unfinished. A replay earns stars
  like any other go, and has three fresh hints. Each evening keeps its best stars.

There are 52 weeks of evenings, which get harder from Monday to Sunday. Progress is kept in the
browser, and a link such as `?evening=12` gives a friend the same tickets. Every bill shows the
chef's plan, with the plugs that were moved before each dish.

In high contrast, whatever is lit or earned is filled in: keys, letters, flames, lamps and stars.
Keys that are offered for a move have a dashed line, and the ticket in hand and the current night
have the system's highlight.

## Short names

A table that wants a soup takes any soup on the menu without its last word, so TOMATO does for
tomato soup. So it goes for "sauce", "cheese" and "bean" at the tickets that name them: HOT or APPLE
for a sauce, GOAT for a cheese, and NAVY for a bean.

- **Only those four words drop,** and a short name gains no plural. PEAS isn't a soup, and BAKED
  isn't baked beans, whose last word is "beans".
- **Only the letters typed** need be lit, and only they are paid for. The order pad's message,
  "Served tonight" and the bill give the full name. A name that the menu itself lists for that
  craving, such as MISO or LIMA, is an ordinary name, and is shown as it's typed.
- **At any other table** the word means what the menu says, if anything. Tomato is a vegetable, and
  a different dish from tomato soup. A word that suits several tables goes to the picked one, or
  else the longest wait, passing over any whose dish has been served or is kept.
- **A regular takes no short name,** so KIDNEY isn't their kidney bean, and a short name can't take
  a usual that's kept. In week 49's club, CRANBERRY is a usual and also does for cranberry sauce.
  While both tables can have it, it goes to the picked one or the longest wait, like any such word.
- **Tickets count** the dishes that a short name lights or brings in reach. The chef picks a short
  name for a hint only when nothing else is in reach for that table, and it then lasts like any
  hint.

## The supper club

Each week also has a supper club, which takes planning. It's after Sunday in the week's list, and on
Sunday's bill, and its own bill leads on to the next week's. Its links are `?club=1` to `?club=52`,
though a valid `evening` in the same address wins. It's played and saved like any other evening.

- **Regulars.** Of its twelve diners, the 4th, 8th and 12th want one dish, their usual, under any of
  its names. That has seven or eight different letters, so plugs have to be moved ahead for it.
- **The bookings** show each usual until its regular has left, and where that regular is. They and
  the regular's ticket draw one name of the dish, and count its dark letters as the plugs are now.
- **A usual is kept** until its regular has left, even while they're outside. Nobody else can have
  it, and it's in no other ticket's counts or hints. Enter sends it to its regular, even if another
  table was picked before it was typed. Once it's typed, picking another table is refused, unless
  the word is that table's short name for another dish. If its regular leaves hungry, it becomes an
  ordinary dish.
- **Asking the chef** about a regular costs no hint. The chef names the dark letters, and says
  whether the usual is in reach for this order. If only another of its names is, the chef says
  which.
- **The chef's plans** use familiar dishes, and no craving twice. Every name of a usual has at least
  five different dark letters as the chef begins the four tickets that end with it. No dish is a
  usual in more than five clubs.

## What counts as one dish

No dish goes out twice in an evening, under any of its names.

- **A short name and a long one.** Take a name that ends in cheese, sauce, soup, salad, bean or
  seed, or their plurals, and leave off that word. If what's left is on the menu, it's either the
  same dish, or the menu doesn't list it for the craving which that word names (for salad, something
  cold). So MISO and MISO SOUP are one dish, while tomato and tomato soup are two. At a table that
  wants a soup, TOMATO is the soup, as "Short names" says.
- **That rule has a limit.** It covers just those six endings, and just the craving that each names.
  APPLE and APPLE JUICE are two dishes, and either does for breakfast. So are SOY and SOY SAUCE,
  and either is something Asian.
- **Near twins are separate dishes,** such as prawn and shrimp, or porridge and oatmeal. So are a
  general word and its kinds, such as pepper and black pepper.

## If the save is damaged

While the save is still JSON with its list of evenings, damage to one evening never costs another
its stars. It can cost another its go only if both entries then have the same number.

- Each evening keeps its best stars, and its steps up to the first that's unreadable or refused.
  Unreadable stars count as none, and an entry that names no real evening is skipped. A field that's
  missing counts as unreadable, since the page always writes them all.
- If two entries name one evening, it keeps the better stars. It keeps the go that its rules accept
  to the end, or else the one that feeds more diners, or else the longer. That's a best guess, as
  nothing in the save tells which entry is the true one.
- If the last evening played is unreadable, the page opens the linked evening, or else the first.
- The next save writes what was rescued, and keeps the damaged text in the browser's storage, as
  "nine-keys-logbook.unread". A tab that had read the save before it was damaged writes its copy.

A notice above the dining room says when some of the save couldn't be read, or none could. It also
says when the evening that's open had its go cut short by a step that the rules now refuse, whether
that go was just opened or another tab has just saved it. It stays until it's dismissed or another
go is opened, and play goes on meanwhile. Saving another evening doesn't bring it back. A tab that
has missed another's save of its go takes that up at its next step, in place of the step.

## The rules that it keeps

These are **proved** of the game's rules, in site/src/rules/. A *go* is one attempt at an evening,
and it's saved as the steps that the player took.

- **Keys.** Exactly nine different keys are lit at all times. At most two of them change before the
  first order, and between one order and the next. Turning a diner away counts as an order. Until
  the evening is over, any move within that limit is allowed.
- **Dishes.** A dish is served only if the letters typed for it are lit, and it's listed for that
  diner's craving, or is that regular's usual. A letter can be repeated freely. No dish is served
  twice in a go.
- **Short names.** A short name is taken just by a table that wants its soup, sauce, cheese or bean,
  and never by a regular. At any other table, the word means what the menu says. A short name never
  changes the meaning of a word that the menu already lists for that table.
- **Regulars.** Until a regular has left, their usual is kept: it isn't served to anyone else, or
  given as a hint. The bookings list just the dishes that are kept. The chef calls a usual in reach
  just when one of its names on the menu is. The bookings' order, and how far off they say a regular
  is, are only tested.
- **Serving.** Until the evening is over, a word can be served just when it's lit, and at some table
  means a dish that suits them and hasn't been served. It goes to the picked table if that's one of
  those, and otherwise to the one that has waited longest.
- **Reach.** A dish is in reach just when it hasn't been served, and two moves or fewer from the
  last order's keys would light it. There's then a plug to spare for each of its dark letters,
  wherever the plugs have been moved. A ticket counts the dishes in reach that suit its diner, and
  how many of those are lit.
- **Steps.** Moving a plug, putting them back, serving, turning away and asking the chef each do
  what they name and nothing else. A step that's refused changes nothing.
- **Candles.** The first three last for three, four and five orders, and later ones for five. After
  an order, its diner leaves and each other candle burns down by one. Another diner leaves just when
  their candle goes out. That never happens to a player who always attends to the longest wait.
- **Closing.** Diners come in once each, in turn, and don't wait at the door while a table is free.
  The evening ends when three have walked out or all have left, and not before. The warning that
  turning someone away will close early is worked out exactly.
- **Stars.** A dish pays a coin a typed letter, and double from a critic. There's a star just when
  all have left with fewer than three walkouts, a second just when all were fed, and a third just
  when the takings also match or beat the chef's.
- **Hints.** There are at most three in a go. Each is of a dish that's in reach and that its diner
  accepts. It lasts while that name is in reach, and asking again is about the same name. One is
  refused only for a regular, or if none is left, it's spelled out already or nothing is in reach.
  The chef's pick is a short name only if nothing else is in reach for that diner. That a new hint
  gives the chef's pick, and which of its letters show, are only tested.
- **Evenings.** The chef has an answer for every ticket of each evening and club. Those answers
  start from the player's keys, and keep the rules for keys and dishes. No two evenings or clubs are
  saved under one number. How many tickets there are is only tested.
- **Saving.** Saving a go keeps its steps, never lowers the best stars, and leaves the other
  evenings alone. A restored go has the saved steps, up to the first that the rules refuse. That it
  has the same keys, dishes and hints as before is only tested.
- **Reading a save.** A save that the page wrote is read back whole, and isn't called damaged. When
  the entries of a damaged save are merged, each evening keeps its best stars and one of its goes.
  The rest of the rescue, and so what a damaged save comes back with, is only tested.

One more is proved of views/presses.stet. Of the taps that it's told of, each counts once, in the
order of landing, as soon as its finger and the earlier ones have lifted or been withdrawn. That the
keys tell it of each finger, and act on what it counts, is only tested.

**The proofs take the menu as given.** Which names are one dish, which cravings a dish answers, and
what each short name stands for are only tested. So is whether an older save still means the same.

Two things are proved of the page itself, with Stet's experimental model of pages:

- Nobody is turned away without a yes in a dialog.
- Opening an evening picks up its saved go. Only the go on the screen can be restarted, and that
  takes a yes while it's unfinished.

The rest of the page is only tested: that a control passes on the right word or table, what's drawn,
what's loaded from the browser's storage or another tab, and when the notice about a save shows.
Nor do the proofs rule out a panic, which is an error that stops a step partway.

These are **checked as the page is built**: each name on the menu is at most 16 plain letters, which
is what the order pad holds, and no name belongs to two dishes. There are 52 clubs, whose dishes are
all on the menu.

These are **only tested**:

- All 364 evenings have their full number of tickets, and the keys, tickets, chef's dishes and
  takings that are written in rules/year.txt. The tests check every one in the rules, and open 34 on
  the page.
- Making the bill's moves and serving its dishes earns three stars. The tests play every evening and
  club. That's from the start: your own choices can still leave a ticket with nothing in reach.
- All 52 clubs keep the rules above for their regulars and the chef's plans. A player who serves the
  longest name in reach, and never looks ahead, feeds everyone in five of them at most.
- The menu. Each name answers the cravings of its dish's sections, and no word's plural is another
  dish. The names that share a dish, and each plural that isn't a plain "s", match rules/names.txt.
  A dish suits the cravings that its name spells out, as a pork pie is baked. Each is listed as a
  kind of food, such as meat or something sweet, apart from a reviewed list. Every name with one of
  the six endings keeps the rule for a short name and a long one.
- The 33 short names are just those that the tests list, and each one that a ticket counts can be
  served to it. That's tried through every Sunday and club.
- The page keeps the rules. Fourteen whole evenings and seven clubs are played at random beside a
  plain model, which checks the keys, tickets, bookings, candles, counts, takings and stars.
- A saved go comes back as the same go, including one from the first release, and a dish and a hint
  from before there were short names. Play in two tabs, with drawn runs of one saving a go that
  the other cuts short.
- A damaged save. Each part of a generated save is replaced with 13 kinds of wrong JSON, and just
  that part may be lost. What was rescued outlasts play, reloads, other tabs and full storage.
  The notice is checked for each way of reaching an evening.
- Overlapping taps, with up to three fingers in drawn orders. Touch is emulated, and no test has a
  pen or a real phone.
- A refusal for a dish that's out of reach names just the letters that are dark now, and no sentence
  has a verb that must agree with a dish's name. Both are tried for every name on the menu.
- High contrast, by the page's pixels, in Chromium's light and dark themes and at two widths.
- Which dish a hint picks, the wording, the bill, and all else that the page draws, and its
  controls, including dragging and a phone's layout. The tests play the sounds, but don't listen.

The menu was written by hand. Beyond what its name says, and that it's some kind of food, only spot
checks test whether a dish suits a craving, and only a reader can tell that two names mean one food.
Doubtful cravings are left out: chicken soup and korma aren't meat, risotto isn't a grain, and
habanero isn't a spice. The menu will lack some real dishes, and 24 that it has need more than nine
different letters, so they can never be served.

## The code

| In site/src/ | |
|-|-|
| rules/ | The game, with no vars or views. `wiring` and `kitchen` have the brief's rules, `evening` writes the tickets, and `service` runs the dining room |
| rules/reach.stet | The proof that counting letters tells what's within two moves |
| rules/open_go.stet | The go that's on the screen, and how it stands with the save |
| rules/rescue.stet | Reads the save, and keeps what it can of a damaged one |
| rules/menu.txt | The dishes, from which `menu` also works out the short names. Changing a familiar one can change the evenings, and cut a saved go short. A craving that's added at its end leaves the evenings alone, but can change the dish in a saved hint |
| rules/clubs.txt | The chef's plan for each club, which the search in rules/planner.tests wrote from week 2 on. Changing a line changes what that club's links and saves mean. Clubs are saved as evenings 1001 to 1052 |
| rules/year.txt, rules/names.txt | What the tests hold the evenings and the menu's names to. If a line of year.txt has to change, so does what that evening's links and saves mean |
| game.stet, progress.stet | The order in hand, and the saved evenings |
| views/pointers.stet, views/presses.stet | Whether a press on a key is a tap, a drag or a click, and the order in which taps count |
| views/ | The HTML and SVG, each with its styles beside it |

The scripts in test/ drive Chromium themselves, since Stet's tabs can't force colors or tap with a
broad fingertip.

The page uses Stet's look, icons, dialogs and toasts, and extra/data_table for the bill. It leaves
widgets/shortcuts, since every letter is a key of the game and Enter and Space depend on the focus.
It also leaves extra/sortable, which reorders lists, as a plug is dragged to a fixed key.
The notice about a save is the look's alert and not a toast, since it has to stay until it's read,
and on a phone a toast would cover the controls.
