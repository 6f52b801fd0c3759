import ./helpers { on_menu, wired }

test "two plugs can move between orders, but not a third" {
  var kitchen = Kitchen(wired("pearsxyzq"))
  kitchen.move_plug('x', 'c')
  kitchen.move_plug('y', 'h')
  expect kitchen.moves_left() == 0
  expect kitchen.move_plug('z', 'l') fails Refusal.no_moves_left
  kitchen.serve(on_menu("peach"))
  kitchen.move_plug('z', 'l')
  expect kitchen.moves_left() == 1
}

test "moves that aren't used don't add up" {
  var kitchen = Kitchen(wired("pearsxyzq"))
  kitchen.serve(on_menu("pear"))
  kitchen.give_up_order()
  expect kitchen.moves_left() == 2
}

test "a plug that has moved can move on or go back, at no cost" {
  var kitchen = Kitchen(wired("pearsxyzq"))
  kitchen.move_plug('x', 'c')
  kitchen.move_plug('y', 'h')
  kitchen.move_plug('h', 'l')
  expect kitchen.moves_left() == 0
  kitchen.move_plug('l', 'y')
  expect kitchen.moves_left() == 1
  kitchen.put_plugs_back()
  expect kitchen.wiring == kitchen.opening
}

test "a dish isn't served with a dark letter, or twice under any name" {
  var kitchen = Kitchen(wired("pearsxyzq"))
  expect kitchen.serve(on_menu("peach")) fails Refusal.not_lit
  kitchen.serve(on_menu("pea"))
  expect kitchen.serve(on_menu("pea")) fails Refusal.already_served
  expect kitchen.serve(on_menu("peas")) fails Refusal.already_served
}

test "reach is counted from the last order, wherever the plugs are now" {
  var kitchen = Kitchen(wired("pearsxyzq"))
  kitchen.move_plug('p', 'k')
  expect kitchen.can_reach(on_menu("peach")) and not kitchen.can_reach(on_menu("plum"))
  kitchen.serve(on_menu("rye"))
  expect not kitchen.can_reach(on_menu("peach")) and not kitchen.can_reach(on_menu("rye"))
}

test "a name with more than nine different letters is never in reach" {
  expect not Kitchen(wired("blackurnt")).can_reach(on_menu("blackcurrants"))
  expect Kitchen(wired("blackurnt")).can_reach(on_menu("blackcurrant"))
}
