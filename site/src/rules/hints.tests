import ./evening { Evening, Ticket }

fn at(service: Service, table: Int) -> Diner { service.diner_at(table) else panic("empty") }

fn clue(hints: Hints, service: Service, diner: Diner) -> Text? {
  hints.for_diner(service, diner).map(hint => hint.clue())
}

test "a hint shows half of a dish and then all of it, and there are three in an evening" {
  monday = Service(Evening(1))
  var hints = Hints()
  hints.ask(monday, at(monday, 0))
  expect clue(hints, monday, at(monday, 0)) == "A_P_E"
    and clue(hints, monday, at(monday, 1)) is none
  hints.ask(monday, at(monday, 0))
  expect clue(hints, monday, at(monday, 0)) == "APPLE"
  expect hints.ask(monday, at(monday, 0)) fails NoHint.already_told
  hints.ask(monday, at(monday, 1))
  expect hints.ask(monday, at(monday, 2)) fails NoHint.none_left
}

test "a hint goes once its dish has been served to someone else" {
  var monday = Service(Evening(1)), hints = Hints()
  hints.ask(monday, at(monday, 0))
  monday.move_plug('t', 'l')
  monday.serve(2, menu.find("apple") else panic("not on the menu"))
  expect hints.for_diner(monday, at(monday, 0)) is none
}

test "a ticket that has nothing in reach costs no hint" {
  // It takes three orders of wasted moves to put every nut out of reach.
  var monday = Service(Evening(1)), hints = Hints()
  for moves in ["aqex", "ojnz", "pvsk"] {
    for move in moves.bytes.chunks(2) { monday.move_plug(move[0], move[1]) }
    monday.turn_away(0)
  }

  stuck = Diner { ..at(monday, 2), ticket: Ticket { want: :craving(:nut), is_critic: false } }
  expect hints.ask(monday, stuck) fails NoHint.nothing_in_reach
  expect hints.left() == 3
}
