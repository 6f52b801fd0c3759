import test_tabs
import ./helpers { draft, message, open_game, pick_table, text_of, type_letters }

with test_tabs

test "a typed dish is priced, served and replaced by the next ticket" {
  tab = open_game()
  type_letters(tab, "carrot")
  expect message(tab) == "Carrot for table 2 will pay 6 coins."
  tab.press("enter")
  expect message(tab)
    == "Table 2 paid 6 for the carrot. Need a dark letter? Type the dish anyway, then move a plug."
  expect draft(tab) == ""
  expect text_of(tab, ".craving") == "A fruit|Something hot|Something sweet"
  expect text_of(tab, "header dd") == "1 of 6|6 · chef 28|0 of 3"
  tab.press("enter")
  expect text_of(tab, "#fed") == "1 of 6"
}

test "a dish that suits two tables goes to the one that's chosen" {
  tab = open_game()
  type_letters(tab, "pear")
  expect message(tab) == "Pear for table 1 will pay 4 coins."
  pick_table(tab, 2)
  expect message(tab) == "Pear won't do for table 2."
  pick_table(tab, 3)
  expect message(tab) == "Pear for table 3 will pay 4 coins."
  tab.press("right")
  expect message(tab) == "Pear for table 1 will pay 4 coins."
  tab.press("right")
  tab.press("enter")
  expect text_of(tab, ".craving") == "A fruit|A vegetable|Something hot"
}
