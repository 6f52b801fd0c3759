import test_tabs { BrowserTab, css }
import ../helpers {
  close_early, draft, feed_everyone, lit_keys, open_game, order, text_of, turn_away,
}

with test_tabs

fn stars(tab: BrowserTab) -> Int { tab.count(css(".award .is-earned")) }

test "the bill sets each of the player's dishes beside the chef's" {
  tab = open_game()
  feed_everyone(tab, "pea")
  expect text_of(tab, "#headline") == "Everyone ate" and stars(tab) == 2
  expect text_of(tab, "#totals") == "You took 27 coins, and the chef's plan takes 28."
  expect text_of(tab, "#remark") == "Take 1 more coin for the third star. Longer names pay more."
  expect text_of(tab, ".is-ticket")
    == "A fruit|A vegetable|Something sweet|Something hot|A fish ×2|Some meat"
  expect text_of(tab, ".is-dish") == "Pear|Pea|Tart|Tea|Carp|Capon"
  expect text_of(tab, ".is-coins") == "4|3|4|3|8|5"
  expect text_of(tab, ".is-chef_dish") == "Date|Corn|Tart|Stew|Bass|Lamb"
  expect text_of(tab, ".chef-moves") == "P to D|no moves|no moves|D to W|W to B|C to L, N to M"
  expect text_of(tab, ".is-chef_coins") == "4|4|4|4|8|4"
  expect text_of(tab, ".is-dish.is-ahead") == "Capon" and tab.count(css(".town-light")) == 0
}

test "matching or beating the chef earns three stars" {
  tab = open_game()
  feed_everyone(tab, "corn")
  expect stars(tab) == 3 and text_of(tab, "#remark") == "You matched the chef to the coin."
  expect tab.count(css(".town-light")) > 0
  tab.click("Play it again")
  feed_everyone(tab, "carrot")
  expect stars(tab) == 3 and text_of(tab, "#remark") == "You beat the chef by 2 coins."
}

test "a walkout leaves one star, however much was taken" {
  tab = open_game()
  turn_away(tab)
  for word in ["carrots", "scones", "toast", "snapper", "capon"] { order(tab, word) }
  expect stars(tab) == 1 and text_of(tab, "#takings") == "37 · chef 28"
}

test "three walkouts close early, and the evening can be played again from the start" {
  tab = open_game()
  order(tab, "carrot")
  close_early(tab)
  expect text_of(tab, "#headline") == "Closed early" and stars(tab) == 0
  expect text_of(tab, ".is-dish") == "Walked out|Carrot|Walked out|Walked out|—|—"
  tab.click("Play it again")
  expect text_of(tab, "header dd") == "0 of 6|0 · chef 28|0 of 3" and lit_keys(tab) == "ACENOPRST"
}

test "keys do nothing on the bill, and the next evening is the one that a reload opens" {
  tab = open_game()
  feed_everyone(tab, "pea")
  order(tab, "toast")
  tab.click("On to Tuesday")
  expect text_of(tab, "#fed") == "0 of 8" and draft(tab) == ""
  expect tab.is_focused(css("#order")) and tab.address().ends_with("/?evening=2")
  tab.visit("/")
  expect text_of(tab, "#fed") == "0 of 8"
}

test "the copied result has the score and a link, and no answers" {
  tab = open_game()
  feed_everyone(tab, "pea")
  tab.click("Copy result")
  [title, score, link] = (tab.copied() else "").lines() else panic("not three lines")
  expect title == "Nine Keys Still Lit: Monday, week 1" and score == "★★☆ 6 of 6 fed, 27 coins"
  expect link.starts_with("http") and link.ends_with("/?evening=1")
}

test "the copied link leaves out a fragment that the page was opened with" {
  tab = open_game(address: "/#_=_")
  feed_everyone(tab, "pea")
  tab.click("Copy result")
  expect (tab.copied() else "").ends_with(".test/?evening=1")
}

test "one star's bill says how to earn a second" {
  tab = open_game(address: "/?evening=1")
  turn_away(tab)
  for word in ["carrot", "tart", "tea", "carp", "capon"] { order(tab, word) }
  expect text_of(tab, "#headline") == "Open until closing"
  expect text_of(tab, "#totals") == "You took 26 coins, and the chef's plan takes 28."
  expect text_of(tab, "#remark") == "Feed every table for a second star."
}
