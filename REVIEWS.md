# Reviews

## 2027-01-09, of 9c42a11 (issue 20)

One small bug, in saving. I found none in the rules of the game.

**What I tried,** on the built page in Chromium:

- All 364 evenings and 52 clubs, played at random beside a model of my own, with spare plug moves,
  picked tables and reloads. That was 4,538 dishes, 332 of them short names, and 665 hints. The
  keys, counts, dishes, coins and endings all agreed, and each hint was one that the rules allow.
- Two tabs, a frozen tab, the Back button, full storage, damaged saves, odd links, typing under a
  dialog, dragging a plug, and a double click on the order that ends an evening.
- A save of the whole year (299 KB), which loads in 0.3 s, and takes about 40 ms a plug move.
- Each club's last usual at widths from 320 to 1,000 pixels, and pictures of the tiles and the bill.

### Bugs

**1. An open tab can cut another tab's go short with no notice, and then overwrite it.**

- Input: open `?evening=1` and serve PEAR. Then, from another tab, set "nine-keys-logbook" to this,
  in which "corm" stands for a dish that this release refuses:

      {"latest":1,"evenings":[[1,{"steps":[{"serve":[0,"pear"]},{"serve":[1,"corm"]},{"serve":[2,"tart"]}],"best_stars":0}]]}

- Right answer: "Only part of your go at this evening could be restored." README.md promises that
  for a go that's cut short by a refused step. The same write does bring it up in a tab that hasn't
  served PEAR.
- What it did: no notice. Moving C to Z then saved over the go, so its last two dishes were gone,
  and a reload said nothing either.
- A player meets this by leaving a tab open across a release that accepts new words. With the page
  from e098fc5 in one tab and today's in another, both on evening 112, I served POTATO and PEAR in
  today's. The old tab said nothing, and one plug move there put both tabs back to 0 fed. Today's
  page is the old tab at the next such release.

### For the owner to decide

README.md names or allows each of these.

1. **A save that isn't JSON loses every star.** With just the last byte cut from the whole year's
   save, the page starts afresh, with a notice. The text is kept as "nine-keys-logbook.unread", but
   a player has no way to get it back.
2. **Just opening a go that's cut short makes that final.** With the save above, choosing Monday
   from the week's list shows the notice, and saves PEAR alone. No copy is kept, as it is for an
   unreadable save. So a rollback would cost such goes for good, though not their stars.
3. **An entry with a damaged number can take over another evening.** Evening 1 had one hint saved,
   and a second entry numbered 1 had three turnings away and three stars. It opened as "Closed
   early", with three stars in the week's list and the notice that some of the save was unreadable.
4. **24 dishes can never be served,** as they need over nine letters. They include cauliflower,
   cornflakes, orange juice and scrambled egg. The page does say why.
5. **One food can go out twice, and two foods can be one dish.** On evening 119, move C to T and L
   to G, and both POTAGE and POTTAGE are served. On evening 112, move N to I, and CRISPS does for
   something sweet, since it shares a dish with the pudding called a crisp.
6. **Picking a table doesn't hold a dish back from the others.** On evening 1, pick table 2, type
   PEAR and press Enter. Table 1 gets it, with no undo, though the message says so before Enter.
   Picking table 2 after typing it is refused.
7. **In week 49's club, Enter can pass over a regular.** With the sauce's table waiting longer,
   CRANBERRY goes there as cranberry sauce. Typing it again fed the regular, so nothing was lost.
8. **MISO for a soup is shown as "Miso",** and not "Miso soup". The ticket asks for the full name,
   and only the 33 new short names get it.
