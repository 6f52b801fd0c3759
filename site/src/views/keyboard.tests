import test_tabs { css }
import ../helpers { draft, lit_keys, message, open_game, order, text_of, type_letters }

with test_tabs

test "a dish with dark letters asks for a plug for each, and is served only once they're lit" {
  tab = open_game()
  type_letters(tab, "lemon")
  expect message(tab) == "Lemon would suit table 1, but would need L and M lit."
  expect text_of(tab, "#order .is-dark") == "L|M"
  tab.click("Light L")
  expect text_of(tab, ".is-offered") == "A|C|P|R|S|T"
  tab.press("e")
  expect message(tab) == "This dish needs its E. Give up another key for L."
  tab.press("c")
  expect message(tab) == "M needs a plug. Press the lit key that you'll give up for it."
  tab.press("enter")
  expect text_of(tab, "#fed") == "0 of 6"
  tab.click("P, lit")
  expect lit_keys(tab) == "AELMNORST" and text_of(tab, "#moves") == "0 moves left"
  tab.press("enter")
  expect text_of(tab, "#fed") == "1 of 6" and text_of(tab, "#moves") == "2 moves left"
  expect lit_keys(tab) == "AELMNORST"
}

test "Space moves a plug, from either end, and nine keys stay lit while it's held" {
  tab = open_game()
  type_letters(tab, " t")
  expect lit_keys(tab) == "ACENOPRST" and text_of(tab, ".is-picked") == "T"
  tab.press("l")
  expect message(tab) == "L is lit and T is dark, with 1 move left."
  expect text_of(tab, "#ticket-1 .prospects").starts_with("3 lit · ")
  type_letters(tab, " ic")
  expect lit_keys(tab) == "AEILNOPRS" and draft(tab) == ""
  expect tab.count(css(".plug")) == 9 and tab.count(css(".plug.has-moved")) == 2
}

test "a third plug can't move, but the first two can move again or be put back" {
  tab = open_game()
  expect tab.is_disabled("Put back")
  type_letters(tab, " tl ci pz")
  expect message(tab) == "Two plugs have moved already. Move one of those again, or put them back."
  expect lit_keys(tab) == "AEILNOPRS"
  type_letters(tab, "lz")
  expect lit_keys(tab) == "AEINOPRSZ"
  tab.click("Put back")
  expect lit_keys(tab) == "ACENOPRST" and text_of(tab, "#moves") == "2 moves left"
}

test "with both moves spent elsewhere, a dish is offered the plugs that have moved" {
  tab = open_game()
  type_letters(tab, " tx cz")
  order(tab, "apple")
  expect text_of(tab, ".is-offered") == "X|Z"
}

test "a move that's given up leaves the draft and the keys alone" {
  tab = open_game()
  for key in ["escape", "backspace"] {
    order(tab, "lemon")
    tab.press(key)
    expect draft(tab) == "LEMON" and lit_keys(tab) == "ACENOPRST"
    expect tab.count(css(".is-offered")) == 0
    tab.press("escape")
  }

  tab.click("Move a plug")
  tab.click("Cancel move")
  tab.press("a")
  expect draft(tab) == "A"
}

test "a spare move can be made with a dish typed, and the dish is then checked again" {
  tab = open_game()
  type_letters(tab, "pear")
  tab.click("Move a plug")
  type_letters(tab, "pl")
  tab.press("enter")
  expect text_of(tab, "#fed") == "0 of 6" and text_of(tab, ".is-picked") == "P"
}

test "a moved plug's cable runs to its new key, and one of the generator's lamps goes out" {
  tab = open_game()
  expect tab.count(css(".lamps .is-on")) == 2
  type_letters(tab, " tq")
  expect tab.count(css(".lamps .is-on")) == 1 and tab.count(css(".cable")) == 9

  // Q's socket is 5% of the way across the keyboard, and 20.5% of the way down.
  expect (tab.attribute(css(".cable.has-moved"), "d") else "").ends_with(" 5 20.5")
}

test "typing the dish that the chef has just whispered doesn't move plugs" {
  tab = open_game()
  order(tab, "lemon")
  tab.click("Hint (3)")
  expect message(tab) == "The chef whispers A_P_E for table 1, in 5 letters."
  type_letters(tab, "apple")
  expect lit_keys(tab) == "ACENOPRST"
}

test "whatever interrupts a move, the pad goes on asking about it just if it's still under way" {
  set_time_limit(10m)

  // These are a dish that's lit, one that needs plugs, one that nobody wants, and no dish at all.
  for word in ["pear", "lemon", "carp", "xyz"] {
    for first_key in ["", "t", "z"] {
      for control in ["Hint (3)", css("#ticket-2"), css("#ticket-3"), css("#submit")] {
        tab = open_game(browser: "{word} {first_key} {control}")
        type_letters(tab, word)
        tab.click("Move a plug")
        type_letters(tab, first_key)
        tab.click(control)
        is_asking = message(tab).contains("Press ")
        before = draft(tab)
        tab.press("a")
        expect (word, first_key, control, draft(tab) == before)
          == (word, first_key, control, is_asking)
        tab.close()
      }
    }
  }
}

test "a plug can be put down again, and the last dark key that's pressed gets the next one" {
  tab = open_game(address: "/?evening=1")
  tab.click("Move a plug")
  expect message(tab) == "Press a lit key to pick up its plug."
  tab.press("c")
  expect message(tab) == "Press a dark key to move C's plug there."
  tab.press("c")
  expect message(tab) == "Press a lit key to pick up its plug."
  type_letters(tab, "lzt")
  expect message(tab) == "Z is lit and T is dark, with 1 move left."
  expect lit_keys(tab) == "ACENOPRSZ"
}

test "the keys on the screen type and erase, and Enter then serves" {
  tab = open_game()
  for label in ["P, lit", "E, lit", "A, lit", "Z, dark", "Erase", "R, lit"] { tab.click(label) }
  expect draft(tab) == "PEAR"
  tab.press("enter")
  expect text_of(tab, "#takings") == "4 · chef 28"
}
