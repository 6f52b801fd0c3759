// Words such as TOMATO, which are a soup, a sauce, a cheese or a bean at the ticket that says so.
import test_tabs { BrowserTab, css }
import ./helpers {
  close_early, follow_the_chef, lit_keys, message, open_game, open_with_save, order, pick_table,
  text_of, turn_away, type_letters,
}
import ./rules/evening { Evening }

with test_tabs

fn counts(tab: BrowserTab, table: Int) -> Text { text_of(tab, "#ticket-{table} .prospects") }

fn served(tab: BrowserTab) -> Text { text_of(tab, "aside li") }

// Opens a club, and follows the chef's plan for its first tickets.
fn club_after(week: Int, tickets: Int) -> BrowserTab {
  tab = open_game(address: "/?club={week}")
  club = Evening(1000 + week)
  for ticket in 0..tickets { follow_the_chef(tab, club, ticket) }
  tab
}

test "POTATO is potato soup for a soup, on the pad, the chalkboard and the bill" {
  tab = open_game(address: "/?evening=112")
  expect text_of(tab, ".craving") == "A soup or stew|Something sweet|Something fried"
  expect counts(tab, 1) == "2 lit · 36 in reach" and counts(tab, 3) == "2 lit · 47 in reach"
  type_letters(tab, "potato")
  expect message(tab) == "Potato soup for table 1 will pay 6 coins."
  tab.press("enter")
  expect message(tab) == "Table 1 paid 6 for the potato soup." and served(tab) == "Potato soup 6"
  tab.reload()
  expect served(tab) == "Potato soup 6" and text_of(tab, "#fed") == "1 of 16"
  expect tab.count(css("#notice")) == 0
  close_early(tab)
  expect tab.texts(css(".is-dish"))[0] == "Potato soup" and tab.texts(css(".is-coins"))[0] == "6"
}

test "at another table POTATO is potato, and the soup can still be had" {
  tab = open_game(address: "/?evening=112")
  type_letters(tab, "potato")
  pick_table(tab, 2)
  expect message(tab) == "Potato won't do for table 2."
  pick_table(tab, 3)
  tab.press("enter")
  expect served(tab) == "Potato 6" and counts(tab, 1) == "2 lit · 36 in reach"
  order(tab, "potato")
  expect served(tab) == "Potato 6|Potato soup 6"
}

test "a word that suits two tables goes to the longest wait, and the long name still pays more" {
  tab = open_game(address: "/?evening=357")
  expect text_of(tab, ".craving") == "A vegetable|A soup or stew|Something red"
  order(tab, "pea")
  expect message(tab) == "Table 1 paid 3 for the pea."
  order(tab, " cu" + "peasoup")
  expect message(tab) == "Table 2 paid 7 for the pea soup."
  expect text_of(tab, "#fed") == "2 of 16" and text_of(tab, "#takings").starts_with("10 · ")
}

test "PEA is pea soup if the soup's table is picked, by a click or an arrow" {
  tab = open_game(address: "/?evening=357")
  type_letters(tab, "pea")
  tab.press("left")
  expect message(tab) == "Pea soup for table 2 will pay 3 coins."
  tab.press("right")
  expect message(tab) == "Pea for table 1 will pay 3 coins."
  pick_table(tab, 2)
  tab.press("enter")
  expect served(tab) == "Pea soup 3"
}

test "a short name has no plural" {
  tab = open_game(address: "/?evening=357")
  type_letters(tab, "peas")
  pick_table(tab, 2)
  expect message(tab) == "Peas won't do for table 2."
}

test "HOT asks for a plug, and is hot sauce only for the table that wants a sauce" {
  tab = open_game(address: "/?club=24")
  expect text_of(tab, ".craving") == "Something hot|A sauce or dip|A drink"
  expect counts(tab, 2) == "3 lit · 41 in reach"
  type_letters(tab, "hot")
  expect message(tab) == "Hot sauce would suit table 2, but would need H lit."
  tab.press("enter")
  expect message(tab).starts_with("H needs a plug.")
  tab.press("c")
  pick_table(tab, 1)
  expect message(tab) == "“Hot” won't do for table 1."
  tab.press("enter")
  expect message(tab) == "Table 2 paid 3 for the hot sauce."
}

test "APPLE does for applesauce" {
  tab = open_game(address: "/?club=24")
  order(tab, " cl" + "apple")
  expect message(tab) == "Table 2 paid 5 for the applesauce."
}

test "soy does for a sauce, and soy sauce pays for all of its letters" {
  tab = open_game(address: "/?evening=46")
  expect lit_keys(tab) == "ACEMNOPST" and text_of(tab, "#ticket-3 .craving") == "A sauce or dip"
  type_letters(tab, " my pu")
  type_letters(tab, "soy")
  expect message(tab) == "Soy sauce for table 3 will pay 3 coins."
  order(tab, " sauce")
  expect message(tab) == "Table 3 paid 8 for the soy sauce."
}

test "GOAT is goat cheese for a cheese and goat for some meat, and those are two dishes" {
  tab = open_game(address: "/?evening=6")
  expect lit_keys(tab) == "ACELMNORT"
  expect text_of(tab, ".craving") == "A cheese|Something baked|Some meat"
  order(tab, " ng" + "goat")
  expect message(tab) == "Table 1 paid 4 for the goat cheese."

  other = open_game(address: "/?evening=6", browser: "other")
  type_letters(other, " lg" + "goat")
  pick_table(other, 1)
  expect message(other) == "Goat cheese for table 1 will pay 4 coins."
  pick_table(other, 3)
  other.press("enter")
  expect message(other) == "Table 3 paid 4 for the goat."
  order(other, " mh ns" + "goat cheese")
  expect message(other) == "Table 1 paid 10 for the goat cheese."
  expect text_of(other, "#takings").starts_with("14 · ")

  picked_first = open_game(address: "/?evening=6", browser: "picked first")
  pick_table(picked_first, 3)
  order(picked_first, " ng" + "goat")
  expect message(picked_first) == "Table 3 paid 4 for the goat."
}

test "NAVY does for a bean" {
  tab = open_game(address: "/?club=51")
  expect text_of(tab, ".craving") == "A soup or stew|Something Italian|A bean or grain"
  order(tab, " cv my" + "navy")
  expect message(tab) == "Table 3 paid 4 for the navy bean."
}

test "HOT isn't on the menu while nobody wants a sauce" {
  tab = open_game(address: "/?evening=1")
  order(tab, " ch" + "hot")
  expect message(tab) == "“Hot” isn't on the menu." and text_of(tab, "#fed") == "0 of 6"
}

test "a word passes over a table whose dish has gone out, and that table can't be picked" {
  tab = open_game(address: "/?evening=357")
  pick_table(tab, 3)
  order(tab, " cm" + "tomato")
  type_letters(tab, "tomato")
  pick_table(tab, 1)
  expect message(tab) == "You've served the tomato tonight already."
  tab.press("right")
  tab.press("enter")
  expect served(tab) == "Tomato 6|Tomato soup 6"
  order(tab, " lu" + "tomatosoup")
  expect message(tab) == "You've served the tomato soup tonight already."
}

test "a dish that has gone out under its full name can't go out under its short one" {
  tab = open_game(address: "/?evening=357")
  pick_table(tab, 3)
  order(tab, " cm lu" + "tomatosoup")
  pick_table(tab, 2)
  order(tab, "tomato")
  expect served(tab) == "Tomato soup 10|Tomato 6"
  order(tab, "tomato")
  expect message(tab) == "You've served the tomato soup tonight already."
  expect text_of(tab, "#fed") == "2 of 16"
}

test "a short name can't take a usual that's kept" {
  // Week 37's 7th diner wants a bean or grain, and its 12th has black bean for their usual.
  tab = club_after(37, 6)
  order(tab, "black")
  expect message(tab) == "Black bean must be kept for a regular."
  pick_table(tab, 1)
  expect message(tab) == "Black bean must be kept for a regular."
    and text_of(tab, "#fed") == "6 of 12"
}

test "KIDNEY doesn't do for a regular whose usual is kidney bean" {
  tab = club_after(48, 3)
  expect text_of(tab, ".ticket .usual") == "KIDNEY BEAN"
  order(tab, " my" + "kidney")
  expect message(tab).starts_with("No table wants kidney.")
  order(tab, "bean")
  expect text_of(tab, "#fed") == "4 of 12"
}

test "CRANBERRY is both a usual and a sauce, and the sauce leaves the usual for its regular" {
  tab = club_after(49, 8)
  order(tab, " dc mn" + "toast")
  order(tab, " ub se" + "crab")
  type_letters(tab, " oy" + "cranberry")
  expect message(tab) == "Cranberry sauce for table 3 will pay 9 coins."
  pick_table(tab, 2)
  expect message(tab) == "Cranberry for table 2 will pay 9 coins."
  pick_table(tab, 3)
  tab.press("enter")
  order(tab, "cranberry")
  dishes = tab.texts(css(".is-dish"))
  expect dishes[8] == "Cranberry sauce" and dishes[11] == "Cranberry"
}

test "a potato that was saved before there were short names is still potato" {
  tab = open_with_save(
    `{"latest":112,"evenings":[[112,{"steps":[{"serve":[2,"potato"]}],"best_stars":0}]]}`
  )
  expect served(tab) == "Potato 6" and text_of(tab, "#takings").starts_with("6 · ")
  expect tab.count(css("#notice")) == 0
}

test "the chef hints at a short name when nothing else is in reach" {
  tab = open_game(address: "/?evening=70")
  order(tab, " iq lv" + "carp")
  order(tab, " ri ex" + "scampi")
  for moves in [" ak ig", " pj sf"] {
    type_letters(tab, moves)
    turn_away(tab)
  }

  expect counts(tab, 3) == "0 lit · 1 in reach"
  pick_table(tab, 3)
  tab.click("Hint (3)")
  expect message(tab) == "The chef whispers L_E_ for table 3, in 4 letters."
  tab.click("Hint (2)")
  tab.reload()
  expect text_of(tab, "#ticket-3 .clue") == "LEEK"
}

// This was saved before there were short names. No well-known soup is in reach for table 1, and
// POTATO is nearer than CURRY to the length that the chef likes.
const hinted_logbook = """
  \{"latest":182,"evenings":[[182,\{"best_stars":0,"steps":[
    \{"move_plug":[114,122]},\{"move_plug":[110,113]},\{"serve":[0,"pea"]},
    \{"move_plug":[101,109]},\{"move_plug":[108,120]},\{"serve":[1,"scampi"]},
    \{"move_plug":[105,121]},\{"move_plug":[109,106]},\{"serve":[2,"papaya"]},
    \{"move_plug":[120,117]},\{"move_plug":[115,118]},\{"serve":[0,"yuca"]},\{"ask_chef":0}
  ]}]]}
  """

test "a saved hint is the same hint, though a short name is now in reach" {
  tab = open_with_save(hinted_logbook)
  expect text_of(tab, "#ticket-1 .clue") == "C_R_Y" and tab.count(css("#notice")) == 0
  pick_table(tab, 1)
  type_letters(tab, "potato")
  expect message(tab).starts_with("Potato soup would suit table 1")
}

test "the help says which words can be left off" {
  tab = open_game()
  tab.click("How to play")
  expect tab.has_text(css("dialog"), "You can leave off “soup”, “sauce”, “cheese” or “bean”")
}
