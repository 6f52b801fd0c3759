// The menu as the page takes it: which names are one dish, and which cravings a dish answers.
import test_tabs
import ./helpers { message, open_game, order, pick_table, text_of, type_letters }

with test_tabs

test "a dish can't go out again under another of its names" {
  tab = open_game()
  for word in ["pear", "pea", "tart"] { order(tab, word) }
  type_letters(tab, " cd")
  order(tab, "deer")
  type_letters(tab, " pv ti")
  order(tab, "venison")
  expect message(tab) == "You've served the venison tonight already, as deer."
  expect text_of(tab, "#fed") == "4 of 6"
}

test "pumpkin isn't a seed" {
  tab = open_game(address: "/?evening=125")
  expect text_of(tab, "#ticket-2 .craving") == "A nut or seed"
  type_letters(tab, " ck lu")
  order(tab, "pumpkin")
  expect message(tab).starts_with("No table wants pumpkin.")
}

test "miso and miso soup are one dish" {
  tab = open_game(address: "/?evening=119")
  type_letters(tab, " ci lm")
  order(tab, "miso")
  expect message(tab) == "Table 1 paid 4 for the miso."
  expect text_of(tab, "#ticket-3 .craving") == "A soup or stew"
  type_letters(tab, " nu")
  order(tab, "miso soup")
  expect message(tab) == "You've served the miso soup tonight already, as miso."
  expect text_of(tab, "#takings").starts_with("4 · ")
}

test "caesar and caesar salad are one dish, which is cold and isn't a sauce" {
  tab = open_game(address: "/?evening=67")
  expect text_of(tab, ".craving").starts_with("Something cold|A sauce or dip|")
  type_letters(tab, " mccaesar")
  pick_table(tab, 2)
  expect message(tab) == "Caesar won't do for table 2."
  tab.press("enter")
  expect message(tab) == "Table 1 paid 6 for the caesar."
  order(tab, "caesar salad")
  expect message(tab) == "You've served the caesar salad tonight already, as caesar."
}

test "a meat pie does for a diner who wants something baked" {
  tab = open_game(address: "/?evening=9")
  expect text_of(tab, "#ticket-2 .craving") == "Something baked"
  order(tab, "meat pie")
  expect message(tab) == "Table 2 paid 7 for the meat pie."
}

test "a tarte tatin is sweet and baked, and cold cuts and osso buco are meat" {
  for (evening, keys, paid) in [
    (1, " si" + "tartetatin", "Table 3 paid 10 for the tarte tatin."),
    (2, " lr" + "tartetatin", "Table 1 paid 10 for the tarte tatin."),
    (141, " nf su" + "millefeuille", "Table 3 paid 12 for the millefeuille."),
    (10, " md nu" + "coldcuts", "Table 3 paid 8 for the cold cuts."),
    (10, " mb nu" + "ossobuco", "Table 3 paid 8 for the osso buco."),
  ] {
    tab = open_game(address: "/?evening={evening}", browser: keys)
    order(tab, keys)
    expect message(tab).starts_with(paid)
  }

  tab = open_game(address: "/?evening=10")
  order(tab, "beef stew")
  expect message(tab)
    == "Beef stew would need B, F and W lit. That dish is out of reach for this order."
}
