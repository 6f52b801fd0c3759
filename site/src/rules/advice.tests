import ./calendar { EveningNumber }
import ./evening { Evening }
import ./helpers { after_moves, first_evening, on_menu, seated_at }

fn table_for(word: Str, chosen: Table?) -> Table? {
  :ready(_, diner) = judge(first_evening(), word, chosen) else return none
  diner.table
}

test "a dish goes to the chosen table if it suits them, or else to the longest wait" {
  expect table_for("pear", none) == 0
  expect table_for("pear", 2) == 2
  expect table_for("pear", 1) == 0
  expect table_for("carrot", 0) == 1
}

test "each reason that a word can't be served is told apart" {
  var service = first_evening()
  expect judge(service, "pearz", none) is :unknown
  expect judge(service, "carp", none) is :unwanted(_)
  expect judge(service, "kiwi", none) is :out_of_reach(_)
  expect judge(service, "apple", none) is :needs_plugs(_, _, ['l'])
  service.serve(1, on_menu("peas"))
  expect judge(service, "pea", none) is :already_served(_, earlier) and earlier.word == "peas"
}

test "prospects count dishes and not spellings, and follow the plugs" {
  var service = first_evening()
  diner = seated_at(service, 0)

  // PEAR and PEARS are one dish, and the only fruit that's lit.
  expect prospects(service, diner).lit == 1
  before = prospects(service, diner).in_reach

  // The L adds APPLE and SLOE.
  service.move_plug('t', 'l')
  expect prospects(service, diner) == Prospects { lit: 3, in_reach: before }
}

// Takes the first spare plug for each dark letter, as a player might, and then serves the answer.
fn can_be_served(take service: Service, diner: Diner, answer: Answer) -> Bool {
  for letter in service.kitchen.wiring.dark_letters(answer.word) {
    plug = spare_plugs(service, letter, answer.word).first() else return false
    service.move_plug(plug, letter) catch _ { return false }
  }

  service.serve(diner.table, answer) catch _ { return false }
  true
}

test "an answer is said to be in reach just when it can be served, whatever has been moved" (
  number: EveningNumber,
  moves: List<(u8, Letter)>,
) {
  set_time_limit(120s)
  service = after_moves(number, moves)
  diner = seated_at(service, 0)
  reachable = answers_in_reach(service, diner)
  :craving(craving) = diner.ticket.want else panic("the first diner is never a regular")
  for answer in menu.classics_for(craving) {
    expect reachable.has(answer) == can_be_served(service, diner, answer)
  }
}

// Serves a regular if it can, and otherwise the longest wait that has anything in reach.
fn take_order_without_looking_ahead(edit service: Service) {
  for diner in service.seated.sorted_by(it => not it.ticket.is_regular()) {
    choices = answers_in_reach(service, diner)
    answer = choices.min_by(it => (-it.word.size, Text(it.word))) else continue
    for to in service.kitchen.wiring.dark_letters(answer.word) {
      spare = service.kitchen.wiring.plugs.filter(key => not answer.word.has(key))
      service.move_plug(spare.max() else panic("no key is spare"), to)
    }

    return service.serve(diner.table, answer)
  }

  service.turn_away(copy service.seated[0].table)
}

test "a player who doesn't look ahead feeds everyone in five clubs at most" {
  set_time_limit(120s)
  var all_fed = 0
  for week in 1..=52 {
    var service = Service(Evening(calendar.number_of(week, :club)))
    while not service.is_over() { take_order_without_looking_ahead(edit service) }
    if service.fed() == 12 { all_fed += 1 }
  }

  expect all_fed <= 5
}

test "every short name that a ticket counts can be served to it, as the dish that was counted" {
  set_time_limit(120s)
  var short_names_seen = 0
  for number in List.filled_by(52, i => 7 + 7 * i) + List.filled_by(52, i => 1001 + i) {
    var service = Service(Evening(number))
    while not service.is_over() {
      for diner in service.seated {
        for name in answers_in_reach(service, diner).filter(it => it.left_off is not none) {
          short_names_seen += 1
          expect can_be_served(service, diner, name)
          verdict = judge(service, name.word, diner.table)
          expect verdict is :ready(answer, taker) | :needs_plugs(answer, taker, _)
            and (answer, taker) == (name, diner)
        }
      }

      take_order_without_looking_ahead(edit service)
    }
  }

  expect short_names_seen > 1000
}
