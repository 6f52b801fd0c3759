import ./bill
import ./calendar { EveningNumber }
import ./helpers { first_evening, on_menu }

fn candles(service: Service) -> List<Int> {
  List.filled_by(3, table => service.diner_at(table)?.candle else 0)
}

fn serve_anything(edit service: Service, table: Table) {
  for _, candidate in menu.answers {
    service.serve(table, candidate) catch _ { continue }
    return
  }

  panic("nothing that they want is lit")
}

// Makes the moves that the bill shows, and serves each of its dishes to its own ticket.
fn follow_the_chef(edit service: Service) {
  for line in bill.lines(service) {
    for move in line.chef_moves { service.move_plug(move.from, move.to) }
    diner = service.seated.first_where(it => it.number == line.number) else panic("not seated")
    service.serve(copy diner.table, line.chef_answer)
  }
}

test "on every evening and every club, the bill's plan feeds everyone and earns three stars" {
  set_time_limit(120s)
  for number in List.filled_by(364, i => 1 + i) + List.filled_by(52, i => 1001 + i) {
    var service = Service(Evening(number))
    follow_the_chef(edit service)
    expect service.fed() == service.evening.tickets.size and service.stars() == 3
    expect service.takings() == service.evening.chef_takings()
  }
}

test "serving a table burns the other candles, and seats the next diner with a new one" {
  var service = first_evening()
  expect candles(service) == [3, 4, 5]
  service.serve(1, on_menu("carrot"))
  expect candles(service) == [2, 5, 4] and service.takings() == 6
  expect service.diner_at(1)?.ticket.want == some(:craving(:hot))
  expect service.at_the_door().map(ticket => ticket.want) == [:craving(:fish), :craving(:meat)]
}

test "a diner whose candle goes out leaves hungry" {
  var service = first_evening()
  for word in ["carrot", "toast"] { service.serve(1, on_menu(word)) }
  expect service.walkouts() == 0
  service.serve(1, on_menu("snapper"))
  expect service.walkouts() == 1 and service.takings() == 6 + 5 + 14
  expect candles(service) == [5, 0, 2]
  expect service.serve(1, on_menu("capon")) fails Mistake.empty_table
  service.serve(0, on_menu("capon"))
  expect not service.is_over() and service.stars() == 0
  service.serve(2, on_menu("scone"))
  expect service.is_over() and service.stars() == 1
}

test "two candles can go out at once, and nobody comes in after the third walkout" {
  var service = Service(Evening(6))

  // Table 1 walks out as table 2's third meal ends, so both get new diners together.
  for table in [1, 1, 1, 2, 2, 2, 2] { serve_anything(edit service, table) }
  expect candles(service) == [1, 1, 5] and service.walkouts() == 1
  waiting = service.at_the_door()
  serve_anything(edit service, 2)
  expect service.walkouts() == 3 and service.is_over() and service.stars() == 0
  expect service.seated.is_empty() and service.at_the_door() == waiting
}

test "a dish that a diner didn't ask for is refused" {
  var service = first_evening()
  expect service.serve(0, on_menu("carrot")) fails Mistake.not_what_they_asked
}

test "the third walkout closes the restaurant" {
  var service = first_evening()
  service.turn_away(0)
  service.turn_away(0)
  expect not service.is_over()
  service.turn_away(0)
  expect service.has_closed_early() and service.stars() == 0
  expect service.serve(1, on_menu("carrot")) fails Mistake.closed
  expect service.move_plug('a', 'z') fails Mistake.closed
}

test "feeding everyone for less than the chef took earns two stars" {
  var service = first_evening()
  for (table, word) in [
    (0, "pear"), (1, "pea"), (2, "tart"), (0, "tea"), (1, "carp"), (2, "capon"),
  ] {
    service.serve(table, on_menu(word))
  }

  expect service.takings() == 27 and service.evening.chef_takings() == 28 and service.stars() == 2
}

test "however tables are turned away, each ticket comes in once and has a table to itself" (
  number: EveningNumber,
  tables: List<Table>,
) {
  var service = Service(Evening(number))
  for table in tables {
    service.turn_away(table) catch _ { continue }
    everyone = service.seated + service.departures.map(left => left.diner)
    expect everyone.map(diner => diner.number).sorted() == List.filled_by(service.arrivals, i => i)
    expect everyone.all(diner => diner.ticket == service.evening.tickets[diner.number])
    expect Set.of(service.seated.map(diner => diner.table)).size == service.seated.size
  }
}

test "a usual is kept under each name while its regular is outside or seated, and not after" {
  var club = Service(Evening(1001))
  club.move_plug('e', 'i')
  for word in ["croissant", "croissants"] {
    expect club.serve(1, on_menu(word)) fails Mistake.kept_for_a_regular
  }

  halibut = on_menu("halibut")
  club.serve(0, on_menu("apricot"))
  expect club.serve(2, halibut) fails Mistake.kept_for_a_regular
  for table in [1, 2, 1, 2, 1] {
    expect club.is_kept(halibut.dish)
    serve_anything(edit club, table)
  }

  expect club.walkouts() == 1 and not club.is_kept(halibut.dish)
}
