import test_tabs { css }
import ../helpers {
  draft, first_club, message, open_game, order, pick_table, serve_courses, text_of, type_letters,
}

with test_tabs

test "a hint is written on the ticket in hand, and a second one spells it out" {
  tab = open_game()
  tab.click("Hint (3)")
  expect message(tab) == "The chef whispers A_P_E for table 1, in 5 letters."
  expect text_of(tab, "#ticket-1 .clue") == "A_P_E"
  tab.click("Hint (2)")
  tab.click("Hint (1)")
  expect message(tab) == "The chef has spelled that one out already."
  tab.press("right")
  tab.click("Hint (1)")
  expect text_of(tab, ".clue") == "APPLE|O_I_N" and tab.is_disabled("Hint (0)")
}

test "turning a diner away is asked about first, and then shows what would have done" {
  tab = open_game()
  type_letters(tab, " tlpe")
  tab.click("Turn away")
  tab.press("x")
  tab.click("Keep trying")
  expect text_of(tab, "#walkouts") == "0 of 3" and draft(tab) == "PE"
  expect tab.is_focused(css("#order"))
  tab.click("Turn away")
  tab.click("Send them home")
  expect message(tab) == "Table 1 left hungry. You had apple in reach."
  expect text_of(tab, "#walkouts") == "1 of 3" and text_of(tab, "#moves") == "2 moves left"
  expect text_of(tab, ".craving") == "Something hot|A vegetable|Something sweet"
}

test "the chalkboard lists what has been served, and what it paid" {
  tab = open_game()
  expect tab.is_visible("Nothing yet. No dish can go out twice.")
  for word in ["carrots", "toast", "snapper"] { order(tab, word) }
  expect text_of(tab, "aside li span") == "Carrots|Toast|Snapper"
  expect text_of(tab, "aside li b") == "7|5|14"
}

test "the question warns when another candle going out would close the restaurant" {
  tab = open_game()
  warning = "The restaurant will close early, with too many walkouts."
  order(tab, "carrot")
  tab.press("right")
  tab.click("Turn away")
  expect not tab.is_visible(warning)
  tab.click("Send them home")
  tab.press("right")
  tab.click("Turn away")
  expect tab.is_visible(warning)
  tab.click("Send them home")
  expect text_of(tab, "#headline") == "Closed early" and text_of(tab, "#walkouts") == "3"
}

test "asking about a regular names the dark letters, and spends no hint" {
  tab = open_game(address: "/?club=1")
  serve_courses(tab, first_club[..1])
  pick_table(tab, 1)
  expect tab.is_visible("Hints on table 1 are free.")
  tab.click("Hint (3)")
  expect message(tab)
    == "Halibut: H, B and U dark. The chef says that dish is out of reach for this order."

  // Both moves are then spent, so even one dark letter is too many.
  type_letters(tab, " oh ru")
  tab.click("Hint (3)")
  expect message(tab) == "Halibut: B dark. The chef says that dish is out of reach for this order."
}

test "a regular can be asked about with no hints left" {
  tab = open_game(address: "/?club=1")
  for left in [3, 2, 1] {
    tab.click("Hint ({left})")
    tab.press("right")
  }

  serve_courses(tab, first_club[..2])
  expect tab.is_disabled("Hint (0)")
  pick_table(tab, 1)
  tab.click("Hint (0)")
  expect message(tab) == "Halibut: B dark. The chef says that dish is in reach for this order."
  type_letters(tab, " cb")
  tab.click("Hint (0)")
  expect message(tab) == "Halibut: all lit. The chef says that dish is in reach for this order."
}
