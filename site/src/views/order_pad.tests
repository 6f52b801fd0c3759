import test_tabs
import ../helpers { draft, open_game, type_letters }
import ../rules/menu

with test_tabs

test "the longest name on the menu fits on the order pad, and a further letter doesn't" {
  longest = menu.answers.keys().max_by(word => word.size) else panic("the menu is empty")
  tab = open_game()
  type_letters(tab, longest)
  expect draft(tab).lower_ascii() == longest
  type_letters(tab, "a".repeat(17))
  expect draft(tab).size == 16
}
