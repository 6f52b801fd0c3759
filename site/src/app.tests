import test_tabs { css }
import ./helpers { draft, follow_the_chef, lit_keys, open_game, text_of, type_letters }
import ./rules/evening { Evening }

with test_tabs

test "the first screen has nine lit keys, three tickets and the queue" {
  tab = open_game()
  expect lit_keys(tab) == "ACENOPRST"
  expect text_of(tab, ".craving") == "A fruit|A vegetable|Something sweet"
  expect text_of(tab, ".door h2").lower_ascii() == "3 at the door"
  expect text_of(tab, ".door li") == "Something hot|A fish ×2|Some meat"
  expect text_of(tab, "header dd") == "0 of 6|0 · chef 28|0 of 3"
  expect text_of(tab, "#ticket-1 .prospects").starts_with("1 lit · ")
}

test "capitals type, and the browser's shortcuts don't" {
  tab = open_game()
  for key in ["shift+p", "ctrl+a", "1", "e", "backspace", "backspace", "backspace", "t"] {
    tab.press(key)
  }

  expect draft(tab) == "T"
}

test "switching the keyboard's language with Ctrl+Space doesn't make the next word move a plug" {
  tab = open_game()
  tab.press("ctrl+space")
  type_letters(tab, "lemon")
  expect lit_keys(tab) == "ACENOPRST" and draft(tab) == "LEMON"
}

test "no key of the game does anything with Ctrl, Alt or Meta held, on the pad or off it" {
  for (word, place) in [("", "#order"), ("pear", "#order"), ("", "h1"), ("pear", "h1")] {
    tab = open_game()
    type_letters(tab, word)
    tab.click(css(place))
    before = tab.screen()
    for held in ["ctrl", "alt", "meta"] {
      for key in ["a", "space", "enter", "backspace", "escape", "left", "right"] {
        tab.press("{held}+{key}")
        expect (held, key, tab.screen() == before) == (held, key, true)
      }
    }
  }
}

test "a whole Sunday can be played from the keyboard, with nine keys lit throughout" {
  set_time_limit(5m)
  tab = open_game(address: "/?evening=7")
  sunday = Evening(7)
  for ticket in 0..16 {
    expect lit_keys(tab).size == 9
    follow_the_chef(tab, sunday, ticket)
  }

  expect text_of(tab, "#headline") == "Toast of the town"
  expect text_of(tab, ".is-dish") == text_of(tab, ".is-chef_dish")
}

test "on a small phone nothing overflows, and the keys stay put as the tickets change" {
  set_time_limit(5m)
  tab = open_game(address: "/?evening=7")
  tab.resize(360, 740)
  sunday = Evening(7)
  keyboard = tab.bounding_box(css("#keyboard"))
  for ticket in 0..16 {
    expect not tab.overflows_horizontally(css("html"))
    expect tab.bounding_box(css("#keyboard")) == keyboard
    follow_the_chef(tab, sunday, ticket)
  }

  expect not tab.overflows_horizontally(css("html"))
}

test "nine keys stay lit whatever is pressed" {
  set_time_limit(5m)
  tab = open_game()
  always(
    () => tab.count(css("#keyboard")) * 9 == tab.count(css(".key.is-lit")),
    () => tab.run_random_steps(150),
  )
}

test "Enter still serves after a click on the background" {
  tab = open_game()
  type_letters(tab, "pear")
  tab.click(css("h1"))
  expect not tab.is_focused(css("#order"))
  tab.press("enter")
  expect text_of(tab, "#fed") == "1 of 6"
}
