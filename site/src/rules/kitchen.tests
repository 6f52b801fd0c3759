fn kitchen_with(letters: Str) -> Kitchen { Kitchen(Wiring.of(letters) else panic("bad letters")) }

fn answer(word: Str) -> Answer { menu.find(word) else panic("not on the menu") }

test "two plugs can move between orders, but not a third" {
  var kitchen = kitchen_with("pearsxyzq")
  kitchen.move_plug('x', 'c')
  kitchen.move_plug('y', 'h')
  expect kitchen.moves_left() == 0
  expect kitchen.move_plug('z', 'l') fails Refusal.no_moves_left
  kitchen.serve(answer("peach"))
  kitchen.move_plug('z', 'l')
  expect kitchen.moves_left() == 1
}

test "moves that aren't used don't add up" {
  var kitchen = kitchen_with("pearsxyzq")
  kitchen.serve(answer("pear"))
  kitchen.give_up_order()
  expect kitchen.moves_left() == 2
}

test "a plug that has moved can move on or go back, at no cost" {
  var kitchen = kitchen_with("pearsxyzq")
  kitchen.move_plug('x', 'c')
  kitchen.move_plug('y', 'h')
  kitchen.move_plug('h', 'l')
  expect kitchen.moves_left() == 0
  kitchen.move_plug('l', 'y')
  expect kitchen.moves_left() == 1
  kitchen.put_plugs_back()
  expect kitchen.wiring == kitchen.opening
}

test "a dish isn't served with a dark letter, or twice under any name" {
  var kitchen = kitchen_with("pearsxyzq")
  expect kitchen.serve(answer("peach")) fails Refusal.not_lit
  kitchen.serve(answer("pea"))
  expect kitchen.serve(answer("pea")) fails Refusal.already_served
  expect kitchen.serve(answer("peas")) fails Refusal.already_served
}

test "reach is counted from the last order, wherever the plugs are now" {
  var kitchen = kitchen_with("pearsxyzq")
  kitchen.move_plug('p', 'k')
  expect kitchen.can_reach(answer("peach")) and not kitchen.can_reach(answer("plum"))
  kitchen.serve(answer("rye"))
  expect not kitchen.can_reach(answer("peach")) and not kitchen.can_reach(answer("rye"))
}

test "a name with more than nine different letters is never in reach" {
  expect not kitchen_with("blackurnt").can_reach(answer("blackcurrants"))
  expect kitchen_with("blackurnt").can_reach(answer("blackcurrant"))
}
