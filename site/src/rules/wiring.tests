import ./helpers { wired }

test "a wiring takes nine different letters" {
  expect Wiring.of("abcdefghi") is not none
  for letters in ["", "abcdefgh", "abcdefghij", "abcdefgha", "abcdefgh1"] {
    expect Wiring.of(letters) is none
  }
}

test "a lit letter can be repeated, and a dark one is listed once" {
  keys = wired("abnxyzqjk")
  expect keys.can_type("banana") and not keys.can_type("bun")
  expect keys.dark_letters("papaya").size == 1 and keys.dark_letters("cocoa") == ['c', 'o']
}

test "a plug keeps its place when it moves" {
  expect wired("abcdefghi").with_move('c', 'z') == wired("abzdefghi")
  expect wired("abcdefghi").with_move('c', 'd') is none
  expect wired("abcdefghi").with_move('y', 'z') is none
}
