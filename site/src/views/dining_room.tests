import test_tabs { BrowserTab, css }
import ../helpers { message, open_game, order, text_of, type_letters }

with test_tabs

fn candle_heights(tab: BrowserTab) -> List<Text> {
  [1, 2, 3].map(table => tab.attribute(css("#table-{table} .wax"), "height") else "")
}

test "the room shows each candle, the queue, and who has just been served" {
  tab = open_game()
  expect candle_heights(tab) == ["31", "40", "49"]
  expect tab.count(css(".seated")) == 3 and tab.count(css(".waiting")) == 3
  order(tab, "carrot")
  expect candle_heights(tab) == ["22", "49", "40"] and tab.count(css(".waiting")) == 2
  expect tab.count(css("#table-1 .is-worried")) == 1 and tab.count(css(".is-worried")) == 1
  expect tab.count(css("#table-2 .is-delighted")) == 1 and text_of(tab, ".payment") == "+6"
}

test "a diner who walks out is cross, and a table that stays empty has no flame" {
  tab = open_game()
  for word in ["carrot", "toast", "snapper"] { order(tab, word) }
  expect tab.count(css("#table-1 .is-cross")) == 1 and text_of(tab, ".payment") == "+14"
  expect tab.count(css(".flame")) == 2 and tab.count(css("#table-2 .flame")) == 0
}

test "a table is chosen by clicking it" {
  tab = open_game()
  type_letters(tab, "pear")
  tab.click(css("#table-3"))
  expect message(tab) == "Pear for table 3 will pay 4 coins."
}

test "a regular wears a boater, at the door and then at a table" {
  tab = open_game(address: "/?club=1")
  expect tab.count(css(".waiting .boater")) == 1 and tab.count(css(".seated .boater")) == 0
  order(tab, "pear")
  expect tab.count(css("#table-1 .boater")) == 1 and tab.count(css(".seated .boater")) == 1
}
