import test_tabs { BrowserTab, css, open_blank_tab }
import ../helpers { draft, lit_keys, open_game, text_of, type_letters }

with test_tabs

fn carry(tab: BrowserTab, from: Str, to: Str) {
  tab.point_at(css(from), 20.0, 20.0)
  tab.pointer_down()
  tab.point_at(css(to), 20.0, 20.0)
}

test "a plug is dragged to a dark key, and nothing is typed" {
  tab = open_game()
  carry(tab, "#key-t", "#key-l")
  expect lit_keys(tab) == "ACENOPRST" and text_of(tab, ".is-picked") == "L"
  tab.pointer_up()
  expect lit_keys(tab) == "ACELNOPRS" and draft(tab) == ""
  tab.click("L, lit")
  expect draft(tab) == "L"
}

test "a plug goes back if it's dropped on a lit key or off the keys, or at Escape" {
  tab = open_game()
  tab.press("p")
  for place in ["#key-a", "#order"] {
    carry(tab, "#key-t", place)
    tab.pointer_up()
  }

  carry(tab, "#key-t", "#key-l")
  tab.press("escape")
  tab.pointer_up()
  expect lit_keys(tab) == "ACENOPRST" and draft(tab) == "P"
}

test "a third plug can't be dragged, and nor can a dark key" {
  tab = open_game()
  carry(tab, "#key-z", "#key-x")
  tab.pointer_up()
  expect lit_keys(tab) == "ACENOPRST" and draft(tab) == ""
  type_letters(tab, " tl ci")
  carry(tab, "#key-p", "#key-z")
  tab.pointer_up()
  expect lit_keys(tab) == "AEILNOPRS"
}

test "a finger drags a plug, and its next tap types" {
  tab = open_blank_tab()
  tab.add_touch_screen()
  tab.visit("/")
  tab.finger_down(css("#key-t"), 20.0, 20.0)
  tab.finger_move(css("#key-l"), 20.0, 20.0)
  tab.finger_up()
  tab.tap("A, lit")
  expect lit_keys(tab) == "ACELNOPRS" and draft(tab) == "A"
}
