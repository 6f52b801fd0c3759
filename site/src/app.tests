import test_tabs { css }
import ./helpers { draft, follow_the_chef, lit_keys, message, open_game, order, pick_table, text_of, type_letters }
import ./rules/evening { Evening }

with test_tabs

test "the first screen has nine lit keys, three tickets and the queue" {
  tab = open_game()
  expect lit_keys(tab) == "ACENOPRST"
  expect text_of(tab, ".craving") == "A fruit|A vegetable|Something sweet"
  expect text_of(tab, ".door h2").lower_ascii() == "3 at the door"
  expect text_of(tab, ".door li") == "Something hot|A fish ×2|Some meat"
  expect text_of(tab, "header dd") == "0 of 6|0 · chef 28|0 of 3"
  expect text_of(tab, "#ticket-1 .prospects").starts_with("1 lit · ")
}

test "a typed dish is priced, served and replaced by the next ticket" {
  tab = open_game()
  type_letters(tab, "carrot")
  expect message(tab) == "Carrot for table 2 will pay 6 coins."
  tab.press("enter")
  expect message(tab)
    == "Table 2 paid 6 for the carrot. Need a dark letter? Type the dish anyway, then move a plug."
  expect draft(tab) == ""
  expect text_of(tab, ".craving") == "A fruit|Something hot|Something sweet"
  expect text_of(tab, "header dd") == "1 of 6|6 · chef 28|0 of 3"
  tab.press("enter")
  expect text_of(tab, "#fed") == "1 of 6"
}

test "the keys on the screen type and erase, and Enter then serves" {
  tab = open_game()
  for label in ["P, lit", "E, lit", "A, lit", "Z, dark", "Erase", "R, lit"] { tab.click(label) }
  expect draft(tab) == "PEAR"
  tab.press("enter")
  expect text_of(tab, "#takings") == "4 · chef 28"
}

test "each kind of mistake is explained, and costs nothing" {
  tab = open_game()
  order(tab, "peas")
  for (word, reason) in [
    ("parrot", "“Parrot” isn't on the menu."),
    ("peas", "You've served the peas tonight already."),
    ("pea", "You've served the pea tonight already, as peas."),
    (
      "port",
      "No table wants port. That dish counts as a drink from the bar, a drink and something cold.",
    ),
    ("kiwi", "Kiwi would need K, I and W lit. That dish is out of reach for this order."),
    (
      "passion fruit",
      "Passion fruit would need 10 different letters, and there are only nine plugs.",
    ),
  ] {
    order(tab, word)
    expect message(tab) == reason
    tab.press("escape")
  }

  expect text_of(tab, "header dd") == "1 of 6|4 · chef 28|0 of 3" and draft(tab) == ""
}

test "a dish can't go out again under another of its names" {
  tab = open_game()
  for word in ["pear", "pea", "tart"] { order(tab, word) }
  type_letters(tab, " cd")
  order(tab, "deer")
  type_letters(tab, " pv ti")
  order(tab, "venison")
  expect message(tab) == "You've served the venison tonight already, as deer."
  expect text_of(tab, "#fed") == "4 of 6"
}

test "goat is meat at one table and goat cheese at another, and those are two dishes" {
  tab = open_game(address: "/?evening=6")
  expect lit_keys(tab) == "ACELMNORT"
  expect text_of(tab, ".craving") == "A cheese|Something baked|Some meat"
  type_letters(tab, " lggoat")
  pick_table(tab, 1)
  expect message(tab) == "Goat cheese for table 1 will pay 4 coins."
  pick_table(tab, 3)
  tab.press("enter")
  expect message(tab) == "Table 3 paid 4 for the goat."
  type_letters(tab, " mh ns")
  order(tab, "goat cheese")
  expect message(tab) == "Table 1 paid 10 for the goat cheese."
  expect text_of(tab, "#takings").starts_with("14 · ")
}

test "soy does for a sauce, and soy sauce pays for all of its letters" {
  tab = open_game(address: "/?evening=46")
  expect lit_keys(tab) == "ACEMNOPST" and text_of(tab, "#ticket-3 .craving") == "A sauce or dip"
  type_letters(tab, " my pu")
  type_letters(tab, "soy")
  expect message(tab) == "Soy sauce for table 3 will pay 3 coins."
  order(tab, " sauce")
  expect message(tab) == "Table 3 paid 8 for the soy sauce."
}

test "pumpkin isn't a seed" {
  tab = open_game(address: "/?evening=125")
  expect text_of(tab, "#ticket-2 .craving") == "A nut or seed"
  type_letters(tab, " ck lu")
  order(tab, "pumpkin")
  expect message(tab).starts_with("No table wants pumpkin.")
}

test "miso and miso soup are one dish" {
  tab = open_game(address: "/?evening=119")
  type_letters(tab, " ci lm")
  order(tab, "miso")
  expect message(tab) == "Table 1 paid 4 for the miso."
  expect text_of(tab, "#ticket-3 .craving") == "A soup or stew"
  type_letters(tab, " nu")
  order(tab, "miso soup")
  expect message(tab) == "You've served the miso soup tonight already, as miso."
  expect text_of(tab, "#takings").starts_with("4 · ")
}

test "caesar and caesar salad are one dish, which is cold and isn't a sauce" {
  tab = open_game(address: "/?evening=67")
  expect text_of(tab, ".craving").starts_with("Something cold|A sauce or dip|")
  type_letters(tab, " mccaesar")
  pick_table(tab, 2)
  expect message(tab) == "Caesar won't do for table 2."
  tab.press("enter")
  expect message(tab) == "Table 1 paid 6 for the caesar."
  order(tab, "caesar salad")
  expect message(tab) == "You've served the caesar salad tonight already, as caesar."
}

test "a meat pie does for a diner who wants something baked" {
  tab = open_game(address: "/?evening=9")
  expect text_of(tab, "#ticket-2 .craving") == "Something baked"
  order(tab, "meat pie")
  expect message(tab) == "Table 2 paid 7 for the meat pie."
}

test "a tarte tatin is sweet and baked, and cold cuts and osso buco are meat" {
  for (evening, keys, paid) in [
    (1, " si" + "tartetatin", "Table 3 paid 10 for the tarte tatin."),
    (2, " lr" + "tartetatin", "Table 1 paid 10 for the tarte tatin."),
    (141, " nf su" + "millefeuille", "Table 3 paid 12 for the millefeuille."),
    (10, " md nu" + "coldcuts", "Table 3 paid 8 for the cold cuts."),
    (10, " mb nu" + "ossobuco", "Table 3 paid 8 for the osso buco."),
  ] {
    tab = open_game(address: "/?evening={evening}", browser: keys)
    order(tab, keys)
    expect message(tab).starts_with(paid)
  }

  tab = open_game(address: "/?evening=10")
  order(tab, "beef stew")
  expect message(tab)
    == "Beef stew would need B, F and W lit. That dish is out of reach for this order."
}

test "a dish that suits two tables goes to the one that's chosen" {
  tab = open_game()
  type_letters(tab, "pear")
  expect message(tab) == "Pear for table 1 will pay 4 coins."
  pick_table(tab, 2)
  expect message(tab) == "Pear won't do for table 2."
  pick_table(tab, 3)
  expect message(tab) == "Pear for table 3 will pay 4 coins."
  tab.press("right")
  expect message(tab) == "Pear for table 1 will pay 4 coins."
  tab.press("right")
  tab.press("enter")
  expect text_of(tab, ".craving") == "A fruit|A vegetable|Something hot"
}

test "a ticket warns of its last chance, and then the diner leaves" {
  tab = open_game()
  expect tab.count(css("#ticket-1 .is-burning")) == 3
  order(tab, "carrot")
  order(tab, "toast")
  expect text_of(tab, "#ticket-1 .patience") == "Last chance"
  order(tab, "snapper")
  expect message(tab)
    == "Table 2 paid 14 for the snapper. Table 1's candle went out, and they left."
  expect text_of(tab, "header dd") == "3 of 6|25 · chef 28|1 of 3"
}

test "capitals type, and the browser's shortcuts don't" {
  tab = open_game()
  for key in ["shift+p", "ctrl+a", "1", "e", "backspace", "backspace", "backspace", "t"] {
    tab.press(key)
  }

  expect draft(tab) == "T"
}

test "switching the keyboard's language with Ctrl+Space doesn't make the next word move a plug" {
  tab = open_game()
  tab.press("ctrl+space")
  type_letters(tab, "lemon")
  expect lit_keys(tab) == "ACENOPRST" and draft(tab) == "LEMON"
}

test "no key of the game does anything with Ctrl, Alt or Meta held, on the pad or off it" {
  for (word, place) in [("", "#order"), ("pear", "#order"), ("", "h1"), ("pear", "h1")] {
    tab = open_game()
    type_letters(tab, word)
    tab.click(css(place))
    before = tab.screen()
    for held in ["ctrl", "alt", "meta"] {
      for key in ["a", "space", "enter", "backspace", "escape", "left", "right"] {
        tab.press("{held}+{key}")
        expect (held, key, tab.screen() == before) == (held, key, true)
      }
    }
  }
}

test "a whole Sunday can be played from the keyboard, with nine keys lit throughout" {
  set_time_limit(5m)
  tab = open_game(address: "/?evening=7")
  sunday = Evening(7)
  for ticket in 0..16 {
    expect lit_keys(tab).size == 9
    follow_the_chef(tab, sunday, ticket)
  }

  expect text_of(tab, "#headline") == "Toast of the town"
  expect text_of(tab, ".is-dish") == text_of(tab, ".is-chef_dish")
}

test "on a small phone nothing overflows, and the keys stay put as the tickets change" {
  set_time_limit(5m)
  tab = open_game(address: "/?evening=7")
  tab.resize(360, 740)
  sunday = Evening(7)
  keyboard = tab.bounding_box(css("#keyboard"))
  for ticket in 0..16 {
    expect not tab.overflows_horizontally(css("html"))
    expect tab.bounding_box(css("#keyboard")) == keyboard
    follow_the_chef(tab, sunday, ticket)
  }

  expect not tab.overflows_horizontally(css("html"))
}

test "nine keys stay lit whatever is pressed" {
  set_time_limit(5m)
  tab = open_game()
  always(
    () => tab.count(css("#keyboard")) * 9 == tab.count(css(".key.is-lit")),
    () => tab.run_random_steps(150),
  )
}

test "Enter still serves after a click on the background" {
  tab = open_game()
  type_letters(tab, "pear")
  tab.click(css("h1"))
  expect not tab.is_focused(css("#order"))
  tab.press("enter")
  expect text_of(tab, "#fed") == "1 of 6"
}

test "a dish that's out of reach is refused with the letters that are dark now" {
  tab = open_game()
  order(tab, " ch nl" + "lychee")
  expect message(tab) == "Lychee would need Y and C lit. That dish is out of reach for this order."
  tab.click("Put back")
  tab.press("enter")
  expect message(tab)
    == "Lychee would need L, Y and H lit. That dish is out of reach for this order."
}

test "the pad's sentences read right for one pea and for several" {
  for (word, pay) in [
    ("peas", "Peas for table 2 will pay 4"),
    ("pea", "Pea for table 2 will pay 3"),
  ] {
    tab = open_game(browser: word)
    type_letters(tab, word)
    expect message(tab) == "{pay} coins."
    tab.press("enter")
    order(tab, word)
    expect message(tab) == "You've served the {word} tonight already."
    tab.press("escape")
    order(tab, "blueberries")
    expect message(tab)
      == "Blueberries would need B, L, U and I lit. That dish is out of reach for this order."
  }

  for name in ["Croissants", "Croissant"] {
    tab = open_game(address: "/?club=1")
    order(tab, name.lower_ascii())
    expect message(tab) == "{name} must be kept for a regular."
  }
}
