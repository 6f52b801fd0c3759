import test_tabs { BrowserTab, css }
import ../helpers { draft, lit_keys, open_phone, text_of }

with test_tabs

fn key(name: Char) -> Text {
  css(if name == '<' { ".erase" } else { "#key-{name}" })
}

// A letter names its key, and "<" is Erase.
fn land(tab: BrowserTab, finger: Int, name: Char) {
  tab.finger_down(key(name), 18.0, 20.0, finger: finger)
}

fn tap_each(tab: BrowserTab, names: Str) {
  for name in names.chars { tab.tap(key(name)) }
}

test "two thumbs that overlap type both letters, whichever lifts first" {
  for lifts in [[1, 2], [2, 1]] {
    tab = open_phone()
    land(tab, 1, 'p')
    land(tab, 2, 'e')
    for finger in lifts { tab.finger_up(finger: finger) }
    tap_each(tab, "ar")
    expect draft(tab) == "PEAR"
    tab.close()
  }
}

test "a dish is typed and served when every tap overlaps the next" {
  tab = open_phone()
  for place, name in ['p', 'e', 'a', 'r'] {
    land(tab, place + 1, name)
    if place > 0 { tab.finger_up(finger: place) }
  }

  tab.finger_up(finger: 4)
  expect draft(tab) == "PEAR"
  tab.tap("Serve")
  expect text_of(tab, "#takings") == "4 · chef 28"
}

test "a drag types nothing, and Erase counts before a letter that overlaps it" {
  tab = open_phone()
  land(tab, 1, 'c')
  tab.finger_move(key('l'), 18.0, 20.0)
  tab.finger_up()
  expect lit_keys(tab) == "AELNOPRST" and text_of(tab, "#moves") == "1 move left"
  expect draft(tab) == ""
  tap_each(tab, "pes")
  land(tab, 1, '<')
  land(tab, 2, 'a')
  tab.finger_up(finger: 1)
  tab.finger_up(finger: 2)
  expect draft(tab) == "PEA"
}
