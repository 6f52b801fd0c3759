# Nine Keys Still Lit

This is a word game in a web page. The power is out, and the restaurant's generator can light just
nine keys of the order keyboard. Diners ask for broad things, such as a fruit, a fish or something
hot, and you name a dish for each with the letters that are lit.

To start it, run `stet run --watch` in this folder, and open <http://127.0.0.1:8080>. You need the
Stet toolchain, and Node 22.15 or later.

## How to play

Open <http://127.0.0.1:8080/?evening=1>. The plugs are in A, C, E, N, O, P, R, S and T. Table 1's
ticket asks for a fruit, table 2's for a vegetable, and table 3's for something sweet. The order pad
shows what you type, and answers you.

| You type | The pad says |
|-|-|
| CARROT | Carrot for table 2 will pay 6 coins. |
| Enter | Table 2 paid 6 for the carrot. Need a dark letter? Type the dish anyway, then move a plug. |
| APPLE | Apple would suit table 1, but would need L lit. |
| Enter | L needs a plug. Press the lit key that you'll give up for it. |
| N | Apple for table 1 will pay 5 coins. |
| Enter | Table 1 paid 5 for the apple. Each order burns the other tables' candles down. |

That moved N's plug to L, where it stays. Feed the other four diners, and you'll get the bill, which
sets your dishes beside the chef's own plan and its plug moves.

The menu has over 1,300 dishes, and you leave out the spaces in their names. You can also move a
plug by dragging it to a dark key, or by pressing Space and then the two letters before you type a
dish. To pick a table, click its ticket or use the left and right arrows. If you're stuck, ask the
chef for a hint, or turn the diner away.

## The rules

A *go* is one attempt at an evening. An *order* is a dish served, or a diner turned away.

- **Keys.** Exactly nine keys are lit. Two plugs can move before each order, and until that order
  they can move again or be put back.
- **Dishes.** A dish must be on the menu, and be what its diner asked for. Its letters must be lit,
  and can repeat. No dish is served twice in a go, under any of its names.
- **Tables.** A word goes to the picked table if they can have it, and otherwise to the longest wait
  that can.
- **Reach.** A dish is *in reach* if it hasn't been served, and two moves or fewer from the last
  order's keys would light it. A ticket counts the dishes in reach that suit its diner, and how many
  of those are lit.
- **Candles.** There's no clock, but each order burns the other tables' candles down by one. The
  first three last for three, four and five orders, and later ones for five. A diner whose candle
  goes out is a walkout, as is one whom you turn away.
- **Closing.** Diners come in once each, in turn, as soon as a table is free. The evening ends when
  all have left, or three have walked out. Turning someone away asks first, with a warning if it
  would close early.
- **Stars.** A dish pays a coin a typed letter, and critics pay double. The stars are for lasting
  until closing, for feeding everyone, and for also taking as much as the chef's plan.
- **Hints.** A go has three. A hint shows half the letters of a dish that's in reach and suits its
  diner, and a second spells it out. It lasts while that name is in reach.
- **Evenings.** There are 52 weeks of them, which get harder from Monday to Sunday. A link such as
  `?evening=12` gives a friend the same tickets.
- **Playing again.** An evening opens where you left it, or on its bill if it's finished. "Play it
  again" and "Restart this evening" begin a new go, and ask first if the old one is unfinished.
  Each evening keeps its best stars.

### Names

A table that wants a soup, a sauce, a cheese or a bean takes a name without that last word. So
TOMATO is a *short name* for tomato soup, and so are HOT and APPLE for sauces, GOAT for a cheese,
and NAVY for a bean.

- Only those four words drop, and a short name gains no plural. PEAS isn't a soup, and BAKED isn't
  baked beans.
- Only the letters typed need be lit, but the page shows the full name. Tickets count short names,
  and the chef hints at one only when nothing else is in reach for that table.
- At any other table, the word means what the menu says, if anything. Tomato is a vegetable, and a
  different dish from tomato soup.
- A word that the menu itself lists for that craving, such as MISO or LIMA, is an ordinary name,
  and is shown as it's typed.
- Take a name that ends in one of those four words, in "seed" or "salad", or in their plurals. If
  the rest of it is listed for the craving that the ending names (for salad, something cold), the
  two are one dish, as MISO and MISO SOUP are.
- Other endings and cravings aren't covered, so APPLE and APPLE JUICE are two breakfasts, and SOY
  and SOY SAUCE are two Asian dishes. Near twins such as prawn and shrimp are separate too, as are a
  general word and its kinds, such as pepper and black pepper.

### The supper club

Each week ends with a supper club, which is played like any other evening but takes planning. The
week's list and Sunday's bill lead to it, and its own bill leads to the next week's. Its links are
`?club=1` to `?club=52`, though a valid `evening` in the same address wins.

- **Regulars.** Of its twelve diners, the 4th, 8th and 12th want one dish, their *usual*. They take
  any of its names but a short one, so KIDNEY isn't their kidney bean. A usual has seven or eight
  different letters, so plugs have to be moved ahead for it.
- **A usual is kept** until its regular has left, even while they're outside. Nobody else can have
  it, even by a short name, and it's in no other ticket's counts or hints. Enter sends it to its
  seated regular, whichever table was picked, and once it's typed no other can be picked. The
  exception is a word that's also a short name for another dish. In week 49, CRANBERRY is both a
  usual and cranberry sauce, so while both tables can have it, it goes by the rule for tables. If a
  regular leaves hungry, their usual becomes an ordinary dish.
- **The bookings** show each kept usual, and where its regular is. They and the regular's ticket
  draw one name of the dish, and count its dark letters as the plugs are now.
- **Asking the chef** about a regular costs no hint. The chef names the dark letters, and says
  whether the usual is in reach, or which of its other names is.
- **The chef's plans** use familiar dishes, and no craving twice. Every name of a usual has at least
  five different dark letters as the chef begins the four tickets that end with it. No dish is a
  usual in more than five clubs.

### Touch and high contrast

Each tap on a key counts once, in the order that the fingers landed. It shows when its finger and
the earlier ones have lifted, since any of them may yet drag a plug. A finger that slides off its
key types nothing, and a pinch that begins on a key doesn't zoom.

In high contrast, whatever is lit or earned is filled in. Keys that are offered for a move have a
dashed line, and the ticket in hand and the current night have the system's highlight.

### Saving

The browser keeps each evening's latest go, and all tabs share it. It's saved as your *steps*, which
are moving plugs, putting them back, serving, turning away and taking hints. It's restored by taking
them again, and is *cut short* at the first that the rules now refuse. A tab that has missed
another's save of its go takes that up at its next step, in place of the step.

While a damaged save is still JSON with its list of evenings, the page rescues what it can.

- Each evening keeps its best stars, and its steps up to the first that's unreadable. A missing
  field is unreadable, unreadable stars count as none, and an entry for no real evening is skipped.
- Damage to one evening never costs another its stars, and costs it its go only if both entries
  then have the same number. The evening then keeps the better stars, and the go that its rules
  accept to the end, or else the one that feeds more diners, or else the longer.
- If the last evening played is unreadable, the page opens the linked evening, or else the first.
- The next save writes what was rescued, and keeps the damaged text in the browser's storage as
  "nine-keys-logbook.unread".

A notice says when some or all of the save couldn't be read. It also says when the open go was cut
short, whether it was just opened or another tab has just saved it. Play goes on, and the notice
stays until it's dismissed or another go is opened. Saving another evening doesn't bring it back.

## Limits

- Another tab's step that can't be parsed counts as damage. A tab that had read the save intact
  writes its own copy over any damage, with no notice.
- A dish that gains a craving can change an older go's hints, and so might cut it short.
- Opening a go that's cut short makes that final.
- When a missed save takes a step's place, the pad may still report the dropped plug move.
- A save that isn't JSON loses everything. When two entries name one evening, the choice between
  their goes is only a guess.
- A tap on Serve that overlaps a letter's has to be repeated.
- Accented letters are dropped as they're typed.
- The chef's plan works from the start, but your own choices can leave a ticket with nothing in
  reach.
- The menu was written by hand, and lacks some real dishes. It leaves out doubtful cravings, so
  chicken soup and korma aren't meat, risotto isn't a grain, and habanero isn't a spice. Of its
  dishes, 24 need more than nine different letters, and can never be served.
- Stet's pages are experimental. This one has been tried only in Chromium, with emulated touch, and
  never on a real phone or with a real pen.

## What's proved

`stet prove` shows that these hold for every input. All but the last two points are about the code
in rules/, and not the page that calls it. The proofs take the menu as given, and don't rule out a
panic, which is an error that stops a step partway.

- The rules above for keys, dishes, tables, reach, candles, closing and stars always hold, and the
  warning of an early close is worked out exactly. Until the evening is over, every move and every
  dish that they allow is accepted.
- A dish that's in reach has a plug to spare for each dark letter, wherever the plugs have moved. A
  player who always attends to the longest wait never loses a diner to a candle.
- Each step does what it names and nothing else, and a step that's refused changes nothing.
- A short name is taken just by a table that names its missing word, and never changes the meaning
  of a word that the menu lists for that table.
- A kept usual is never served to anyone else or given as a hint, and the bookings list just the
  dishes that are kept. The chef calls a usual in reach just when one of its names on the menu is.
- A go has at most three hints, each of a dish that's in reach and suits its diner, and asking again
  is about the same name while that's in reach. A hint is refused only for a regular, or if none is
  left, it's spelled out already or nothing is in reach. The chef's pick is a short name only as a
  last resort.
- The chef has an answer for every ticket. Those answers start from the player's keys, and keep the
  rules for keys and dishes. No two evenings or clubs are saved under one number.
- Saving a go keeps its steps, never lowers the best stars, and leaves the other evenings alone. A
  restored go has the saved steps, up to the first that the rules refuse.
- A save that the page wrote is read back whole, and isn't called damaged. When a damaged save's
  entries are merged, each evening keeps its best stars and one of its goes.
- Once a press is taken for a tap, it counts once and in the order of landing, unless it's
  withdrawn or becomes a drag. No click or drag changes that order.
- Nobody is turned away without a yes in a dialog. Opening an evening picks up its saved go. Only
  the go on the screen can be restarted, and that takes a yes while it's unfinished. These three
  rely on Stet's experimental model of pages.

The build also checks that no name on the menu is more than the pad's 16 plain letters or belongs to
two dishes, and that there are 52 clubs, whose dishes are all on the menu.

## What's only tested

Everything else is only tested, by `stet test --scripts`, which needs Chromium.

- **The page.** The tests check that each control passes on the right word or table, and read back
  what's drawn, including the example above, the wording, the bookings' order and distances, the
  bill and a phone's layout. Fourteen evenings and seven clubs are played at random beside a plain
  model. Sounds are played but not listened to, and high contrast is checked by its pixels.
- **Sentences.** For every name on the menu, a refusal names just the letters that are dark now, and
  no sentence has a verb that must agree with the name.
- **Presses.** The tests check whether a press is taken for a tap, a drag or a click, and that its
  key then acts, with up to three fingers at once.
- **Evenings.** All 364 have their full number of tickets and match rules/year.txt, and all 52 clubs
  keep the rules for their regulars and plans. Following the bill earns three stars on every one. A
  player who serves the longest name and never looks ahead feeds everyone in five clubs at most.
- **Hints.** The tests check which dish a new hint picks, and which of its letters show.
- **The menu.** The tests check which names are one dish, what the 33 short names stand for, and
  that a dish suits the cravings that its name spells out. Each dish is listed as a kind of food,
  apart from a reviewed list. Other cravings have only spot checks, and only a reader can tell that
  two names mean one food.
- **Saves.** A restored go has the same keys, dishes and hints, even from the first release. The
  tests also cover loading from storage, two tabs, full storage, when the notice shows, and what's
  rescued when each part of a save is replaced with 13 kinds of wrong JSON.

## The code

`stet release` writes the site to site/dist. The source is in site/src/.

| Where | What it does |
|-|-|
| rules/ | This is the game, with no vars or views. `wiring` and `kitchen` keep the brief's rules, `evening` writes the tickets, `service` runs the dining room, and `rescue` reads the save. |
| rules/menu.txt | This lists the dishes. Read its header first, since a change can alter evenings and saved goes. |
| rules/clubs.txt, year.txt, names.txt | The first has the clubs' plans, which rules/planner.tests found. The tests hold the evenings and the menu's names to the others. Changing a club or an evening changes what its links and saves mean. Clubs are saved as evenings 1001 to 1052. |
| game.stet, wording.stet | These hold the order in hand, and the pad's sentences. |
| progress.stet | This keeps the go on the screen in step with the browser's save. |
| views/ | These are the HTML and SVG. `pointers` decides whether a press is a tap, a drag or a click. |

Tests sit beside their module, or are named for their subject, and share the two helpers.tests. The
scripts in test/ drive Chromium themselves, since Stet's tabs can't force colors or tap with a broad
fingertip.

The page uses Stet's look, icons, dialogs and toasts, and extra/data_table for the bill. It leaves
widgets/shortcuts, since every letter is a key of the game and Enter and Space depend on the focus.
It leaves extra/sortable, which reorders lists, as a plug is dragged to a fixed key. The notice is
an alert and not a toast, since it has to stay until it's read, and on a phone a toast would cover
the controls.
