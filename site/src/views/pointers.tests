import random { Rng }
import test_tabs { BrowserTab, css, open_blank_tab }
import ../helpers { draft, lit_keys, open_game, open_night, open_phone, text_of, type_letters }

with test_tabs

fn key(name: Char) -> Text {
  css(if name == '<' { ".erase" } else { "#key-{name}" })
}

// A letter names its key, and "<" is Erase.
fn put_down(tab: BrowserTab, finger: Int, name: Char) {
  tab.finger_down(key(name), 18.0, 20.0, finger: finger)
}

fn tap_each(tab: BrowserTab, names: Str) {
  for name in names.chars { tab.tap(key(name)) }
}

test "two thumbs that overlap type both letters, whichever lifts first" {
  for lifts in [[1, 2], [2, 1]] {
    tab = open_phone()
    put_down(tab, 1, 'p')
    put_down(tab, 2, 'e')
    for finger in lifts { tab.finger_up(finger: finger) }
    tap_each(tab, "ar")
    expect draft(tab) == "PEAR"
    tab.close()
  }
}

test "a dish is typed and served when every tap overlaps the next" {
  tab = open_phone()
  for place, name in ['p', 'e', 'a', 'r'] {
    put_down(tab, place + 1, name)
    if place > 0 { tab.finger_up(finger: place) }
  }

  tab.finger_up(finger: 4)
  expect draft(tab) == "PEAR"
  tab.tap("Serve")
  expect text_of(tab, "#takings") == "4 · chef 28"
}

test "a drag types nothing, and Erase counts before a letter that overlaps it" {
  tab = open_phone()
  put_down(tab, 1, 'c')
  tab.finger_move(key('l'), 18.0, 20.0)
  tab.finger_up()
  expect lit_keys(tab) == "AELNOPRST" and text_of(tab, "#moves") == "1 move left"
  expect draft(tab) == ""
  tap_each(tab, "pes")
  put_down(tab, 1, '<')
  put_down(tab, 2, 'a')
  tab.finger_up(finger: 1)
  tab.finger_up(finger: 2)
  expect draft(tab) == "PEA"
}

// What a finger does between landing and lifting. Only the last of these isn't a tap.
type Touch = still | rolling | sliding_off

// Has up to three fingers down at a time, which land and lift in a random order. It returns the
// keys that were tapped, in the order that the fingers landed.
fn drum(tab: BrowserTab, touches: Int, edit rng: Rng) -> List<Char> {
  var tapped = List<Char>(), down = List<(Int, Char, Touch)>(), landed = 0
  while landed < touches or not down.is_empty() {
    if down.is_empty() or (landed < touches and down.size < 3 and rng.below(2) == 0) {
      // P, E and A are lit, and Q and M are dark. With so few, fingers often share a key.
      name = ['p', 'e', 'a', 'q', 'm', '<'][rng.below(6)]
      touch = Touch.all[rng.below(3)]
      landed += 1
      put_down(tab, landed, name)
      down.push((landed, name, touch))
      if touch != :sliding_off { tapped.push(name) }
      continue
    }

    (finger, name, touch) = down.remove(rng.below(down.size))
    match touch {
      :still => {}
      :rolling => tab.finger_move(key(name), 30.0, 22.0, finger: finger)
      :sliding_off => tab.finger_move(css("#order"), 150.0, 20.0, finger: finger)
    }

    tab.finger_up(finger: finger)
  }

  tapped
}

test "however fingers overlap, each tap counts once, in the order that they landed" {
  set_time_limit(5m)
  tab = open_phone()
  var rng = random.new(1)
  for round in 0..40 {
    var typed = ""
    for name in drum(tab, 1 + rng.below(6), edit rng) {
      if name == '<' { typed.truncate(max(typed.size - 1, 0)) } else { typed.push_char(name) }
    }

    // A screen reader's click and the mouse's each count once afterward.
    tab.fire_event(key('s'), "click")
    tab.click(key('t'))
    expect (round, draft(tab).lower_ascii()) == (round, "{typed}st")
    tab.press("escape")
  }
}

test "one thumb taps while the other drags a plug, whichever landed first" {
  for (dragger, tapper) in [(1, 2), (2, 1)] {
    tab = open_phone()
    for finger in [1, 2] {
      put_down(tab, finger, if finger == dragger { 'c' } else { 'p' })
    }

    tab.finger_up(finger: tapper)
    tab.finger_move(key('l'), 18.0, 20.0, finger: dragger)
    expect draft(tab) == "P"
    put_down(tab, tapper, 'e')
    tab.finger_up(finger: tapper)
    tab.finger_up(finger: dragger)
    expect draft(tab) == "PE" and lit_keys(tab) == "AELNOPRST"
    tab.click("Put back")
    tab.close()
  }
}

test "two taps that overlap make a move, from the key that was touched first" {
  tab = open_phone()
  tab.tap("Move a plug")
  put_down(tab, 1, 'c')
  put_down(tab, 2, 'l')
  tab.finger_up(finger: 2)
  tab.finger_up(finger: 1)
  expect lit_keys(tab) == "AELNOPRST" and draft(tab) == ""
}

test "a touch that's interrupted types nothing, and holds back no other tap" {
  tab = open_phone()
  put_down(tab, 1, 't')
  put_down(tab, 2, '<')
  put_down(tab, 3, 'p')
  tab.finger_up(finger: 3)
  tab.cancel_touch()
  tap_each(tab, "e")
  expect draft(tab) == "PE"
}

test "a finger that's down as a dialog opens, or as the evening changes, holds back no later tap" {
  tab = open_phone()
  put_down(tab, 1, 'p')
  tab.click("How to play")
  tab.finger_up()
  tab.click("Back to work")
  tab.press("escape")
  tap_each(tab, "e")
  expect draft(tab) == "E"

  put_down(tab, 1, 'p')
  open_night(tab, :tuesday)
  tab.finger_up()
  tap_each(tab, "a")
  expect draft(tab) == "A"
}

test "a swipe that begins on a dark key scrolls the page, and types nothing" {
  tab = open_phone()
  tab.resize(390, 600)
  top = tab.bounding_box(css("#keyboard")).y
  put_down(tab, 1, 'g')
  tab.finger_move(css("#order"), 150.0, 20.0)
  tab.finger_up()
  expect tab.bounding_box(css("#keyboard")).y < top and draft(tab) == ""
}

test "a mouse that slides off Erase before it's let go erases nothing" {
  tab = open_phone()
  tap_each(tab, "pe")
  tab.point_at(key('<'), 20.0, 20.0)
  tab.pointer_down()
  tab.point_at(key('m'), 20.0, 20.0)
  tab.pointer_up()
  expect draft(tab) == "PE"
  tab.click("Erase")
  expect draft(tab) == "P"
}

fn carry(tab: BrowserTab, from: Str, to: Str) {
  tab.point_at(css(from), 20.0, 20.0)
  tab.pointer_down()
  tab.point_at(css(to), 20.0, 20.0)
}

test "a plug is dragged to a dark key, and nothing is typed" {
  tab = open_game()
  carry(tab, "#key-t", "#key-l")
  expect lit_keys(tab) == "ACENOPRST" and text_of(tab, ".is-picked") == "L"
  tab.pointer_up()
  expect lit_keys(tab) == "ACELNOPRS" and draft(tab) == ""
  tab.click("L, lit")
  expect draft(tab) == "L"
}

test "a plug goes back if it's dropped on a lit key or off the keys, or at Escape" {
  tab = open_game()
  tab.press("p")
  for place in ["#key-a", "#order"] {
    carry(tab, "#key-t", place)
    tab.pointer_up()
  }

  carry(tab, "#key-t", "#key-l")
  tab.press("escape")
  tab.pointer_up()
  expect lit_keys(tab) == "ACENOPRST" and draft(tab) == "P"
}

test "a third plug can't be dragged, and nor can a dark key" {
  tab = open_game()
  carry(tab, "#key-z", "#key-x")
  tab.pointer_up()
  expect lit_keys(tab) == "ACENOPRST" and draft(tab) == ""
  type_letters(tab, " tl ci")
  carry(tab, "#key-p", "#key-z")
  tab.pointer_up()
  expect lit_keys(tab) == "AEILNOPRS"
}

test "a finger drags a plug, and its next tap types" {
  tab = open_blank_tab()
  tab.add_touch_screen()
  tab.visit("/")
  tab.finger_down(css("#key-t"), 20.0, 20.0)
  tab.finger_move(css("#key-l"), 20.0, 20.0)
  tab.finger_up()
  tab.tap("A, lit")
  expect lit_keys(tab) == "ACELNOPRS" and draft(tab) == "A"
}

// Finger 1 lands on C and finger 2 on N, and then each is dragged to its key.
fn drag_c_and_n(first: Char, second: Char) -> BrowserTab {
  tab = open_phone()
  put_down(tab, 1, 'c')
  put_down(tab, 2, 'n')
  tab.finger_move(key(first), 18.0, 20.0, finger: 1)
  tab.finger_move(key(second), 18.0, 20.0, finger: 2)
  tab
}

test "two fingers drag two plugs at once" {
  tab = drag_c_and_n('l', 'i')
  expect text_of(tab, ".is-picked") == "I|L"
  for finger in [2, 1] { tab.finger_up(finger: finger) }
  expect lit_keys(tab) == "AEILOPRST" and text_of(tab, "#moves") == "0 moves left"
  expect draft(tab) == ""
}

test "of two plugs that are dragged to one key, the first to be let go gets it" {
  tab = drag_c_and_n('l', 'l')
  for finger in [1, 2] { tab.finger_up(finger: finger) }
  expect lit_keys(tab) == "AELNOPRST" and text_of(tab, "#moves") == "1 move left"
  expect draft(tab) == ""
}

test "after Escape calls off a drag, a finger that was resting on a key can still tap but not drag" {
  for (is_moved, typed) in [(false, "P"), (true, "")] {
    tab = open_phone()
    put_down(tab, 1, 'c')
    tab.finger_move(key('l'), 18.0, 20.0, finger: 1)
    put_down(tab, 2, 'p')
    tab.press("escape")
    if is_moved { tab.finger_move(key('i'), 18.0, 20.0, finger: 2) }
    for finger in [1, 2] { tab.finger_up(finger: finger) }
    expect lit_keys(tab) == "ACENOPRST" and draft(tab) == typed
    tab.close()
  }
}

test "a finger that slides away and comes back taps Erase, but not a letter" {
  tab = open_phone()
  tap_each(tab, "pea")
  for (name, toward) in [('<', 'b'), ('t', 'w')] {
    put_down(tab, 1, name)
    for place in [toward, name] { tab.finger_move(key(place), 18.0, 20.0) }
    tab.finger_up()
    expect draft(tab) == "PE"
  }
}

test "a mouse that's let go just past a key's edge clicks a letter, but not Erase" {
  tab = open_phone()
  for (name, typed) in [('t', "T"), ('<', "T")] {
    tab.point_at(key(name), 10.0, 20.0)
    tab.pointer_down()
    tab.point_at(key(name), -3.0, 20.0)
    tab.pointer_up()
    expect draft(tab) == typed
  }
}
