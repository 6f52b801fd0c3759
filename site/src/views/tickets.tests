import test_tabs { css }
import ../helpers { message, open_game, order, text_of, type_letters }
import ../rules/craving { Craving }
import ../rules/menu

with test_tabs

// A plain count of the dishes for a craving that have a name with at most `moves` letters to light.
fn dishes(craving: Craving, keys: Str, moves: Int, served: Str) -> Int {
  var found = Set<Int>()
  for word, answer in menu.answers {
    letters = Set.of(word.bytes)
    is_possible = letters.size <= 9 and letters.count(letter => not keys.has(letter)) <= moves
    is_new = answer.dish != menu.find(served)?.dish
    if is_possible and is_new and answer.cravings.has(craving) { found.add(answer.dish) }
  }

  found.size
}

fn counts(craving: Craving, lit: Str, settled: Str, served: Str) -> Text {
  "{dishes(craving, lit, 0, served)} lit · {dishes(craving, settled, 2, served)} in reach"
}

test "a ticket counts what's lit now, and what's two moves from the last order" {
  tab = open_game()
  expect text_of(tab, "#ticket-3 .prospects") == counts(:sweet, "acenoprst", "acenoprst", "")
  type_letters(tab, " tl")
  expect text_of(tab, "#ticket-3 .prospects") == counts(:sweet, "acelnoprs", "acenoprst", "")
  order(tab, "apple")
  expect text_of(tab, "#ticket-3 .prospects") == counts(:sweet, "acelnoprs", "acelnoprs", "apple")
}

test "a critic is marked at the door and then on their ticket, and the queue runs out" {
  tab = open_game()
  order(tab, "pear")
  expect text_of(tab, ".door li") == "A fish ×2|Some meat" and text_of(tab, ".ticket .critic") == ""
  order(tab, "pea")
  expect text_of(tab, "#ticket-2 .critic").lower_ascii() == "critic ×2"
  order(tab, "tart")
  expect text_of(tab, ".door h2").lower_ascii() == "nobody else is coming"
}

test "the ticket in hand follows the dish or the choice, and then goes back to the longest wait" {
  tab = open_game()
  in_hand = ".ticket[aria-pressed=true] .craving"
  expect text_of(tab, in_hand) == "A fruit"
  tab.press("left")
  expect text_of(tab, in_hand) == "Something sweet"
  type_letters(tab, "carrot")
  expect text_of(tab, in_hand) == "A vegetable"
  tab.press("enter")
  expect text_of(tab, in_hand) == "A fruit"
}

test "a ticket warns of its last chance, and then the diner leaves" {
  tab = open_game()
  expect tab.count(css("#ticket-1 .is-burning")) == 3
  order(tab, "carrot")
  order(tab, "toast")
  expect text_of(tab, "#ticket-1 .patience") == "Last chance"
  order(tab, "snapper")
  expect message(tab)
    == "Table 2 paid 14 for the snapper. Table 1's candle went out, and they left."
  expect text_of(tab, "header dd") == "3 of 6|25 · chef 28|1 of 3"
}
