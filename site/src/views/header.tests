import test_tabs { css, open_tab }
import ../helpers { draft, open_game, order, text_of, type_letters }

with test_tabs

test "typing in the help doesn't reach the order, which gets the focus back" {
  tab = open_game()
  type_letters(tab, "pea")
  tab.click("How to play")
  expect tab.is_visible("Watch the candles.")
  type_letters(tab, "xyz")
  tab.press("escape")
  expect not tab.is_visible("Watch the candles.")
  expect draft(tab) == "PEA" and tab.is_focused(css("#order"))
}

test "the game plays with its sound on, and the sound stays off once it's switched off" {
  tab = open_tab("/")
  order(tab, "parrot")
  tab.press("escape")
  type_letters(tab, " nl")
  order(tab, "apple")
  expect text_of(tab, "#fed") == "1 of 6"
  tab.click("Turn sound off")
  tab.reload()
  tab.click("Turn sound on")
  expect tab.is_visible("Turn sound off")
}
