import test_tabs { css }
import ../helpers { close_early, draft, feed_everyone, open_game, order, text_of, type_letters }

with test_tabs

test "another evening can be opened, and the first is picked up where it was left" {
  tab = open_game()
  order(tab, "pear")
  type_letters(tab, "car")
  tab.click("Monday, week 1")
  expect tab.is_disabled("Previous week")
  tab.click("Next week")
  tab.click(css("#night-sunday"))
  expect text_of(tab, "#fed") == "0 of 16" and draft(tab) == ""
  tab.click("Sunday, week 2")
  tab.click("Previous week")
  tab.click(css("#night-monday"))
  expect text_of(tab, "#fed") == "1 of 6"
  tab.click("Monday, week 1")
  tab.click("Restart this evening")
  tab.click("Start again")
  expect text_of(tab, "#fed") == "0 of 6"
}

test "the week shows each evening's best stars, even after a worse go" {
  tab = open_game()
  feed_everyone(tab, "pea")
  tab.click("Play it again")
  close_early(tab)
  tab.click("Monday, week 1")
  expect tab.count(css("#night-monday .is-earned")) == 2
    and tab.count(css(".nights .is-earned")) == 2
  tab.click("Next week")
  expect tab.count(css(".nights .is-earned")) == 0
}

test "the year ends with its 52nd week" {
  tab = open_game(address: "/?evening=364")
  close_early(tab)
  expect tab.is_visible("That was the year's last evening. The lights come back on tomorrow.")
  tab.click("Sunday, week 52")
  expect tab.is_disabled("Next week")
}
