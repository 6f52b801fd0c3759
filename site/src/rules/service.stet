// An evening as it's played: who's at the tables, who has left, and what they paid.
import ./evening { Evening, Ticket }
import ./kitchen { Kitchen }
import ./menu { Answer }
import ./wiring { Letter }

pub const table_count = 3
pub const full_candle = 5
pub const walkouts_to_close = 3

pub type Table = Int where 0 <= it < table_count

// `number` is the ticket's place in the evening. `candle` is how many more orders they'll wait for.
pub data Diner { number: Int, ticket: Ticket, table: Table, candle: Int }

// Someone who left when `order` ended, with what they ate, or with none if they left hungry.
pub data Departure { diner: Diner, order: Int, meal: Answer? }

pub fn Departure.coins(self) -> Int {
  if @meal is some(meal) { @diner.ticket.price(meal) } else { 0 }
}

pub type Mistake = closed | empty_table | not_what_they_asked

pub type Service {
  pub readonly evening: Evening,
  pub readonly kitchen: Kitchen,
  // These are in the order that they came in.
  pub readonly seated: List<Diner>,
  pub readonly departures: List<Departure>,
  // How many of the evening's tickets have come in.
  pub readonly arrivals: Int,
}
  // The diners have eaten just what the kitchen served, so the kitchen's rules cover every meal.
  claim @departures.filter_map(left => left.meal)
    == @kitchen.orders.filter_map(order => order.answer)
  // Nobody is given something that they didn't ask for.
  claim every left in @departures {
    if left.meal is some(meal) { meal.cravings.has(left.diner.ticket.craving) }
  }
  // The diners are the evening's own, and the player starts with the keys that the chef did.
  claim every diner in @seated { @evening.tickets.get(diner.number) == diner.ticket }
  claim every left in @departures { @evening.tickets.get(left.diner.number) == left.diner.ticket }
  claim @kitchen.opening == @evening.plan.opening
  // Nobody who comes in is lost: the seated and the departed add up to the arrivals.
  claim @seated.size + @departures.size == @arrivals and @arrivals <= @evening.tickets.size

pub fn Service.new(evening: Evening) -> Service {
  kitchen = Kitchen(evening.plan.opening)
  var service = Service { evening, kitchen, seated: [], departures: [], arrivals: 0 }
  service.seat_newcomers()
  service
}

pub fn Service.diner_at(self, table: Table) -> Diner? {
  try @seated.first_where(diner => diner.table == table)
}

pub fn Service.at_the_door(self) -> List<Ticket> { @evening.tickets[@arrivals..].list() }

// Those who left as the latest order ended.
pub fn Service.last_leavers(self) -> List<Departure> {
  @departures.filter(left => left.order == @kitchen.orders.size)
}

pub fn Service.takings(self) -> Int { @departures.sum(left => left.coins()) }

pub fn Service.fed(self) -> Int { @departures.count(left => left.meal is not none) }

pub fn Service.walkouts(self) -> Int { @departures.count(left => left.meal is none) }

pub fn Service.has_closed_early(self) -> Bool { @walkouts() >= walkouts_to_close }

pub fn Service.is_over(self) -> Bool { @has_closed_early() or @seated.is_empty() }

// One star is for lasting until closing, the second for feeding everyone, and the third for also
// taking as much as the chef.
pub fn Service.stars(self) -> Int {
  claim 0 <= result <= 3

  if not @is_over() or @has_closed_early() { return 0 }
  if @walkouts() > 0 { return 1 }
  if @takings() < @evening.chef_takings() { 2 } else { 3 }
}

pub fn Service.move_plug(edit self, from: Letter, to: Letter) {
  if @is_over() { fail Mistake.closed }
  @kitchen.move_plug(from, to)
}

pub fn Service.put_plugs_back(edit self) { @kitchen.put_plugs_back() }

pub fn Service.serve(edit self, table: Table, answer: Answer) {
  // A dish is refused only for one of the reasons that the rules give.
  spec is_wanted = old @diner_at(table) is some(guest) and guest.ticket.accepts(answer)
  spec is_allowed =
    old @kitchen.wiring.can_type(answer.word) and not old @kitchen.has_served(answer.dish)
  claim succeeds == (not old @is_over() and is_wanted and is_allowed)
  claim if fails { identical(self, old self) }

  place = @place_of(table)
  if not @seated[place].ticket.accepts(answer) { fail Mistake.not_what_they_asked }
  @kitchen.serve(answer)
  diner = @seated.remove(place)
  @departures.push(Departure { diner, order: @kitchen.orders.size, meal: answer })
  @finish_order()
}

// Sends a diner home hungry. That counts as an order, so the plugs can move again.
pub fn Service.turn_away(edit self, table: Table) {
  claim if fails { identical(self, old self) }

  place = @place_of(table)
  @kitchen.give_up_order()
  diner = @seated.remove(place)
  @departures.push(Departure { diner, order: @kitchen.orders.size, meal: none })
  @finish_order()
}

fn Service.place_of(self, table: Table) -> Int {
  if @is_over() { fail Mistake.closed }
  @seated.find_where(diner => diner.table == table) else fail Mistake.empty_table
}

// Every candle burns down a notch, those whose candles go out leave, and the tables fill again.
fn Service.finish_order(edit self) {
  for edit diner in @seated { diner.candle -= 1 }
  while @seated.find_where(diner => diner.candle <= 0) is some(place) {
    diner = @seated.remove(place)
    @departures.push(Departure { diner, order: @kitchen.orders.size, meal: none })
  }

  if not @has_closed_early() { @seat_newcomers() }
}

fn Service.seat_newcomers(edit self) {
  for table in 0..table_count {
    if @diner_at(table) is not none { continue }
    ticket = @evening.tickets.get(@arrivals) else return

    // The first diners are already waiting at opening time, so their candles don't go out together.
    candle = min(full_candle, full_candle - table_count + 1 + @arrivals)
    @seated.push(Diner { number: @arrivals, ticket, table, candle })
    @arrivals += 1
  }
}
