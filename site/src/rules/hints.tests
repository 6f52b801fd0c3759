import ./evening { Evening, Ticket }
import ./helpers { first_evening, on_menu, seated_at }

fn clue(hints: Hints, service: Service, diner: Diner) -> Text? {
  hints.for_diner(service, diner).map(hint => hint.clue())
}

test "a hint shows half of a dish and then all of it, and there are three in an evening" {
  monday = first_evening()
  var hints = Hints()
  hints.ask(monday, seated_at(monday, 0))
  expect clue(hints, monday, seated_at(monday, 0)) == "A_P_E"
    and clue(hints, monday, seated_at(monday, 1)) is none
  hints.ask(monday, seated_at(monday, 0))
  expect clue(hints, monday, seated_at(monday, 0)) == "APPLE"
  expect hints.ask(monday, seated_at(monday, 0)) fails NoHint.already_told
  hints.ask(monday, seated_at(monday, 1))
  expect hints.ask(monday, seated_at(monday, 2)) fails NoHint.none_left
}

test "a hint goes once its dish has been served to someone else" {
  var monday = first_evening(), hints = Hints()
  hints.ask(monday, seated_at(monday, 0))
  monday.move_plug('t', 'l')
  monday.serve(2, on_menu("apple"))
  expect hints.for_diner(monday, seated_at(monday, 0)) is none
}

test "a ticket that has nothing in reach costs no hint" {
  // It takes three orders of wasted moves to put every nut out of reach.
  var monday = first_evening(), hints = Hints()
  for moves in ["aqex", "ojnz", "pvsk"] {
    for move in moves.bytes.chunks(2) { monday.move_plug(move[0], move[1]) }
    monday.turn_away(0)
  }

  stuck = Diner {
    ..seated_at(monday, 2),
    ticket: Ticket { want: :craving(:nut), is_critic: false },
  }

  expect hints.ask(monday, stuck) fails NoHint.nothing_in_reach
  expect hints.left() == 3
}

test "a regular has nothing to guess, however many hints are left" {
  var club = Service(Evening(1001)), hints = Hints()
  club.serve(0, on_menu("pear"))
  for table in [1, 1, 2] {
    expect hints.ask(club, seated_at(club, 0)) fails NoHint.nothing_to_guess(_)
    hints.ask(club, seated_at(club, table))
  }

  expect hints.left() == 0 and hints.ask(club, seated_at(club, 0)) fails NoHint.nothing_to_guess(_)
}
