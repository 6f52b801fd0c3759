# Nine Keys Still Lit

A word game in a web page. The power is out, and the restaurant's generator can light just nine
keys of the order keyboard. Diners ask for broad things, such as a fruit, a fish or something hot,
and you name a dish for each with the letters that are lit.

    stet run --watch    # serves it at http://127.0.0.1:8080
    stet test           # runs the tests, some of which need Chromium
    stet prove          # proves the claims
    stet release        # writes the site to site/dist

It's written in Stet, and needs Node 22.15 or later. Stet's pages are experimental, and this one
has been tried only in Chromium.

## How to play

- **Serve.** Type a dish for any of the three tables, and press Enter. If it suits several, it goes
  to the longest wait, unless you pick a ticket by clicking it or with the arrow keys. The menu has
  about 1,350 dishes, and spaces in their names aren't typed.
- **Move plugs.** Two can move before each order, and can be put back until you serve. Drag one to
  a dark key, or press Space and then the two letters. You can also type a dish that has dark
  letters and press Enter, to be asked which keys to give up.
- **Mind the candles.** There's no clock, but each order burns the other tables' candles down. A
  diner whose candle goes out leaves, and three walkouts close the restaurant.
- **Earn stars.** A dish pays a coin a letter, and critics pay double. The stars are for lasting
  until closing, for feeding everyone, and for also taking as much as the chef's own plan.
- **If you're stuck,** the chef has three hints an evening, or you can turn a diner away.

There are 52 weeks of evenings, which get harder from Monday to Sunday. Progress is kept in the
browser, and a link such as `?evening=12` gives a friend the same tickets.

## The rules that it keeps

These are **proved**, for the values that hold the game, in site/src/rules/:

- Exactly nine different keys are lit at all times.
- At most two of the lit keys change before the first order, and between one order and the next.
  Turning a diner away counts as an order.
- Every dish that's served is spelled with keys that were lit then, and is one that the menu lists
  for that diner's ticket.
- No dish is served twice in an evening, under any of the names that the menu gives it.
- Until the evening is over, a dish from the menu is accepted whenever the diner asked for it,
  it's lit and it hasn't been served. A letter can be repeated freely.
- Each evening's tickets have a sequence of answers, the chef's, that starts from the player's keys
  and keeps the first four of these rules.
- A step that's refused changes nothing, there are at most three hints in a go at an evening, and
  recording a go never lowers an evening's best stars.

These are **only tested**:

- All 364 evenings have their full number of tickets, and serving the chef's dishes feeds everyone
  before a candle goes out and earns three stars. The tests play every one. That's from the start of
  an evening: your own choices can still leave a ticket with nothing in reach.
- Candles, prices, stars, the counts on the tickets, and what the hints say.
- Reading the menu, saving and restoring, and play in two tabs.
- All that the page draws and all of its controls, including dragging and a phone's layout.

The menu was written by hand, and only spot checks test what's in it. It will lack some real dishes,
and it treats a few near twins, such as prawn and shrimp, as different. The tests play the sounds,
but don't listen to them.

## The code

| In site/src/ | |
|-|-|
| rules/ | The game, with no vars or views. `wiring` and `kitchen` have the brief's rules, `evening` writes the tickets, and `service` runs the dining room |
| rules/menu.txt | The dishes. Changing a familiar one can change the evenings, and cut a saved go short |
| game.stet, progress.stet | The order in hand, and the saved evenings |
| views/ | The HTML and SVG, each with its styles beside it |

The page uses Stet's look, icons, dialogs and toasts, and extra/data_table for the bill. It leaves
widgets/shortcuts, since every letter is a key of the game and Enter and Space depend on the focus.
It also leaves extra/sortable, which reorders lists, as a plug is dragged to a fixed key.
