// The regulars of week 1's club, whose usuals are halibut, croissant and honeydew. Its first
// tickets are for a fruit, something hot and a fish.
import test_tabs { BrowserTab, css }
import ./helpers {
  first_club, message, open_game, order, pick_table, serve_courses, text_of, turn_away,
  type_letters,
}

with test_tabs

fn open_club() -> BrowserTab { open_game(address: "/?club=1") }

test "a usual is kept while its regular is outside, and offering it costs nothing" {
  tab = open_club()
  expect text_of(tab, "#ticket-2 .prospects") == "35 lit · 437 in reach"
  order(tab, "croissant")
  expect message(tab) == "Croissant must be kept for a regular."
    and tab.count(css(".is-offered")) == 0
  tab.press("escape")
  order(tab, " ei" + "croissant")
  expect message(tab) == "Croissant must be kept for a regular."
  order(tab, "s")
  expect message(tab) == "Croissants must be kept for a regular."
  expect text_of(tab, "#fed") == "0 of 12" and tab.count(css(".is-burning")) == 3 + 4 + 5
}

test "Enter sends a usual to its regular, past a longer wait, whose table can't be picked" {
  tab = open_club()
  serve_courses(tab, first_club[..2])
  type_letters(tab, " cb")
  expect text_of(tab, "#ticket-3 .prospects") == "3 lit · 54 in reach"
  type_letters(tab, "halibut")
  pick_table(tab, 3)
  expect message(tab) == "Halibut must be kept for a regular."
  tab.press("enter")
  expect message(tab) == "Table 1 paid 7 for the halibut."
  expect text_of(tab, "#takings") == "19 · chef 92"
}

test "a usual that isn't lit is kept too, and asks for plugs only on its way to its regular" {
  tab = open_club()
  serve_courses(tab, first_club[..1])
  order(tab, "halibut")
  expect message(tab)
    == "Halibut would need H, B and U lit. That dish is out of reach for this order."
  pick_table(tab, 3)
  expect message(tab) == "Halibut must be kept for a regular."
  tab.press("escape")
  serve_courses(tab, first_club[1..2])
  pick_table(tab, 3)
  order(tab, "halibut")
  expect message(tab).starts_with("B needs a plug.")
  pick_table(tab, 2)
  expect message(tab) == "Halibut must be kept for a regular."
    and tab.count(css(".is-offered")) == 0
  tab.press("enter")
  order(tab, "c")
  expect message(tab) == "Table 1 paid 7 for the halibut."
}

test "once its regular is turned away, a usual is an ordinary dish" {
  tab = open_club()
  serve_courses(tab, first_club[..1])
  type_letters(tab, " oh ru")
  pick_table(tab, 1)
  turn_away(tab)
  order(tab, " cb" + "halibut")
  expect message(tab) == "Table 2 paid 7 for the halibut."
  expect text_of(tab, "header dd") == "2 of 12|14 · chef 92|1 of 3"
}

test "a regular's candle goes out like any other, and the next takes their usual's other name" {
  tab = open_club()
  for word in ["pear", "tea", "carp", "pepper", "capon"] { order(tab, word) }
  expect text_of(tab, "#ticket-1 .patience") == "Last chance"
  order(tab, "pesto")
  expect text_of(tab, "header dd") == "6 of 12|33 · chef 92|1 of 3"
  order(tab, " ei" + "croissants")
  expect message(tab) == "Table 3 paid 10 for the croissants."
}
