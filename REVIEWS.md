# Reviews

## 2027-01-09, of 9c42a11 (issue 20)

One small bug, in saving. I found none in the rules of the game.

**What I tried,** on the built page in Chromium:

- All 364 evenings and 52 clubs, played at random beside a model of my own, with spare plug moves,
  picked tables and reloads. That was 4,538 dishes, 332 of them short names, and 665 hints. The
  keys, counts, dishes, coins and endings all agreed, and each hint was one that the rules allow.
- Two tabs, a frozen tab, the Back button, full storage, damaged saves, odd links, typing under a
  dialog, dragging a plug, and a double click on the order that ends an evening.
- A save of the whole year (299 KB), which loads in 0.3 s, and takes about 40 ms a plug move.
- Each club's last usual at widths from 320 to 1,000 pixels, and pictures of the tiles and the bill.

### Bugs

**1. An open tab can cut another tab's go short with no notice, and then overwrite it.**

- Input: open `?evening=1` and serve PEAR. Then, from another tab, set "nine-keys-logbook" to this,
  in which "corm" stands for a dish that this release refuses:

      {"latest":1,"evenings":[[1,{"steps":[{"serve":[0,"pear"]},{"serve":[1,"corm"]},{"serve":[2,"tart"]}],"best_stars":0}]]}

- Right answer: "Only part of your go at this evening could be restored." README.md promises that
  for a go that's cut short by a refused step. The same write does bring it up in a tab that hasn't
  served PEAR.
- What it did: no notice. Moving C to Z then saved over the go, so its last two dishes were gone,
  and a reload said nothing either.
- A player meets this by leaving a tab open across a release that accepts new words. With the page
  from e098fc5 in one tab and today's in another, both on evening 112, I served POTATO and PEAR in
  today's. The old tab said nothing, and one plug move there put both tabs back to 0 fed. Today's
  page is the old tab at the next such release.

### For the owner to decide

README.md names or allows each of these.

1. **A save that isn't JSON loses every star.** With just the last byte cut from the whole year's
   save, the page starts afresh, with a notice. The text is kept as "nine-keys-logbook.unread", but
   a player has no way to get it back.
2. **Just opening a go that's cut short makes that final.** With the save above, choosing Monday
   from the week's list shows the notice, and saves PEAR alone. No copy is kept, as it is for an
   unreadable save. So a rollback would cost such goes for good, though not their stars.
3. **An entry with a damaged number can take over another evening.** Evening 1 had one hint saved,
   and a second entry numbered 1 had three turnings away and three stars. It opened as "Closed
   early", with three stars in the week's list and the notice that some of the save was unreadable.
4. **24 dishes can never be served,** as they need over nine letters. They include cauliflower,
   cornflakes, orange juice and scrambled egg. The page does say why.
5. **One food can go out twice, and two foods can be one dish.** On evening 119, move C to T and L
   to G, and both POTAGE and POTTAGE are served. On evening 112, move N to I, and CRISPS does for
   something sweet, since it shares a dish with the pudding called a crisp.
6. **Picking a table doesn't hold a dish back from the others.** On evening 1, pick table 2, type
   PEAR and press Enter. Table 1 gets it, with no undo, though the message says so before Enter.
   Picking table 2 after typing it is refused.
7. **In week 49's club, Enter can pass over a regular.** With the sauce's table waiting longer,
   CRANBERRY goes there as cranberry sauce. Typing it again fed the regular, so nothing was lost.
8. **MISO for a soup is shown as "Miso",** and not "Miso soup". The ticket asks for the full name,
   and only the 33 new short names get it.

## 2027-01-09, of 3cf5711 (issue 23)

Two small bugs, in typing on a phone and in the menu. Neither loses saved progress. The code is the
same as in the review above, so its bug and its eight points are still open.

**What I tried,** on the released page in Chromium, looking where that review didn't:

- Reading each of the 416 bills off the page, and typing its moves and dishes. All earned three
  stars. Nothing overflowed, and at 1366x650 and 390x800 each club's tickets, bookings and keys fit
  the screen together before every order.
- 364 goes with hints, played on four earlier releases and then opened today. All came back the
  same but one, which had SOYA for a sauce. That was dropped on purpose, and the page gave a notice.
- 11,160 random key presses, words, clicks, taps and drags, with no error or stuck dialog. Each of
  those 93 runs ended the same after a reload.
- Two fingers at once, a double tap on the last Serve, blocked storage, high contrast, reduced
  motion, an Arabic locale, a phone on its side, and the menu's dishes beside their cravings.

Touch and high contrast were emulated. I had no real phone, and no other browser.

### Bugs

**1. Typing with two thumbs loses letters.**

- Input: open `?evening=1` on a touch screen, at 390x800. Tap P, E, A and R, with the second thumb
  landing on E just before the first leaves P. An overlap of some 10 ms is enough.
- Right answer: PEAR, as on a phone's own keyboard. These keys are the only way to type there, and
  quick thumbs do overlap.
- What it did: the pad showed AR. Both letters were lost, with no message. Overlapping A and R left
  PE. The same taps with 30 ms between them gave PEAR.

**2. Some dishes on the menu are refused for just what they are.**

- Input: on evening 1, where table 3 wants something sweet, move S to I and enter TARTE TATIN.
- Right answer: it's served to table 3, for 10 coins. It's an apple tart, and that table takes both
  TART and APPLE PIE. SPEC.md has the player answer a broad craving with any built-in answer.
- What it did: "No table wants tarte tatin. It counts as something French."
- These were refused in the same way, and may not be all:

  | Evening | Ticket | Moves | Dish |
  |-|-|-|-|
  | 2 | Something baked | L to R | TARTE TATIN |
  | 141 | Something sweet | N to F, S to U | MILLEFEUILLE |
  | 10 | Some meat | M to D, N to U | COLD CUTS |
  | 10 | Some meat | M to B, N to U | OSSO BUCO |

### For the owner to decide

1. **Which cravings a dish answers is only spot-checked,** as README.md says, and there are more
   doubtful cases than bug 2's. BEEF STEW, COQ AU VIN and FOIE GRAS aren't meat, PAIN AU CHOCOLAT
   isn't baked, and HABANERO is neither a vegetable nor a spice.
2. **High contrast hides much of the game.** With forced colors, a lit key differs from a dark one
   only by a thin dash and its cable. Only the ticket in hand shows its row of flames. In the dark
   theme, the current night's name in the week's list is black on dark brown.
3. **A refusal can ask for letters that are lit.** On evening 1, move C to H and N to L, and enter
   LYCHEE. The page says "Lychee needs L, Y and H", while the dark letters are Y and C. It's rightly
   refused, but the message counts from the last order's keys, and doesn't say so.
4. **Accented letters are dropped as they're typed.** "crêpe" becomes CRPE, which "isn't on the
   menu", though CREPE is. So it goes for pâté, soufflé and jalapeño.
5. **A double click on Hint spends two of the three hints,** and spells the dish out.
6. **Point 3 of the review above breaks a closed ticket's rule.** The ticket in 08c240d says that
   while the save is still JSON, damage to one evening never costs another "its stars or its go".
   README.md now allows the loss of a go when two entries have one number, and I saw that too.
