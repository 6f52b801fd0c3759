// An evening as it's played: who's at the tables, who has left, and what they paid.
//
// An order begins at `serve` or `turn_away`, and the code below those follows it to its end.
import ./evening { Evening, Ticket }
import ./kitchen { Kitchen, Order }
import ./menu { Answer }
import ./wiring { Letter, Wiring }

pub const table_count = 3
pub const full_candle = 5
pub const walkouts_to_close = 3

pub type Table = Int where 0 <= it < table_count

// `number` is the ticket's place in the evening. `candle` is how many more orders they'll wait for.
pub data Diner { number: Int, ticket: Ticket, table: Table, candle: Int }

// Someone who left when `order` ended, with what they ate, or with none if they left hungry.
pub data Departure { diner: Diner, order: Int, meal: Answer? }

pub fn Departure.coins(self) -> Int {
  if @meal is some(meal) { @diner.ticket.price(meal) } else { 0 }
}

pub type Mistake = closed | empty_table | not_what_they_asked | kept_for_a_regular

pub type Service {
  pub readonly evening: Evening,
  pub readonly kitchen: Kitchen,
  // These are in the order that they came in.
  pub readonly seated: List<Diner>,
  pub readonly departures: List<Departure>,
  // How many of the evening's tickets have come in.
  pub readonly arrivals: Int,
}
  // The diners have eaten just what the kitchen served, so the kitchen's rules cover every meal.
  claim @departures.filter_map(left => left.meal)
    == @kitchen.orders.filter_map(order => order.answer)
  // Nobody is given something that they didn't ask for.
  claim every left in @departures {
    if left.meal is some(meal) { left.diner.ticket.accepts(meal) }
  }
  // A regular who's waiting or still to come never finds that their usual has gone out.
  claim are_usuals_unserved(@evening, @kitchen, @seated, @arrivals)
  // The diners are the evening's own, and the player starts with the keys that the chef did.
  claim every diner in @seated { @evening.tickets.get(diner.number) == diner.ticket }
  claim every left in @departures { @evening.tickets.get(left.diner.number) == left.diner.ticket }
  claim @kitchen.opening == @evening.plan.opening
  // Nobody who comes in is lost: the seated and the departed add up to the arrivals.
  claim @seated.size + @departures.size == @arrivals and @arrivals <= @evening.tickets.size
  // Each ticket comes in once, in its turn, and leaves once.
  claim every diner in @seated { diner.number < @arrivals }
  claim every left in @departures { left.diner.number < @arrivals }
  claim are_in_turn(@seated)
  claim @departures.all_distinct(left => left.diner.number)
  claim every left in @departures { @seated.all(diner => diner.number != left.diner.number) }
  // Each diner has a table to themselves, and a candle that's alight.
  claim @seated.size <= 3 and @seated.all_distinct(diner => diner.table)
  claim every diner in @seated { 1 <= diner.candle <= 5 }
  // Until the third walkout, nobody waits at the door while a table is empty.
  claim if @arrivals < @evening.tickets.size and count_walkouts(@departures) < 3 {
    @seated.size == 3
  }

pub fn Service.new(evening: Evening) -> Service {
  claim result.evening == evening and result.kitchen == Kitchen(evening.plan.opening)
  claim result.departures.is_empty()

  claim result.is_keeping_up()

  // The first three diners' candles last for three, four and five orders.
  claim every diner in result.seated { diner.candle == 3 + diner.number }

  var seated = List<Diner>(), arrivals = 0
  seat_newcomers(edit seated, edit arrivals, evening.tickets)
  Service { evening, kitchen: Kitchen(evening.plan.opening), seated, departures: [], arrivals }
}

pub fn Service.diner_at(self, table: Table) -> Diner? {
  claim every diner: Diner {
    (result == diner) == (@seated.has(diner) and diner.table == table)
  }

  try @seated.first_where(diner => diner.table == table)
}

pub fn Service.at_the_door(self) -> List<Ticket> { @evening.tickets[@arrivals..].list() }

// A usual is kept for its regular until they've left.
pub fn Service.is_kept(self, dish: Int) -> Bool {
  claim result
    == (@seated.any(diner => diner.ticket.usual()?.dish == dish)
      or any number in @arrivals..@evening.tickets.size {
        @evening.tickets[number].usual()?.dish == dish
      })

  @seated.any(diner => diner.ticket.is_for_usual(dish))
    or @evening.tickets[@arrivals..].any(ticket => ticket.is_for_usual(dish))
}

pub fn Service.is_kept_from(self, diner: Diner, answer: Answer) -> Bool {
  @is_kept(answer.dish) and not diner.ticket.is_for_usual(answer.dish)
}

// A dish suits a diner if they asked for it, and it isn't kept for someone else.
pub fn Service.suits(self, diner: Diner, answer: Answer) -> Bool {
  claim result
    == (diner.ticket.accepts(answer) and (diner.ticket.is_regular() or not @is_kept(answer.dish)))

  diner.ticket.accepts(answer) and not @is_kept_from(diner, answer)
}

// Those who left as the latest order ended.
pub fn Service.last_leavers(self) -> List<Departure> {
  @departures.filter(left => left.order == @kitchen.orders.size)
}

pub fn Service.takings(self) -> Int {
  // Each meal pays a coin a letter, a critic's pays that again, and a walkout pays nothing.
  claim result == @departures.sum(
    left => (left.meal?.word.size else 0) * (1 + Int(left.diner.ticket.is_critic))
  )

  @departures.sum(left => left.coins())
}

pub fn Service.fed(self) -> Int {
  claim result == @departures.filter_map(left => left.meal).size

  @departures.count(left => left.meal is not none)
}

pub fn Service.walkouts(self) -> Int {
  claim result == @departures.size - @fed()

  count_walkouts(@departures)
}

fn count_walkouts(departures: [Departure]) -> Int { departures.count(left => left.meal is none) }

pub fn Service.has_closed_early(self) -> Bool {
  claim result == (@walkouts() >= 3)

  @walkouts() >= walkouts_to_close
}

pub fn Service.is_over(self) -> Bool {
  // It ends at the third walkout, and otherwise not until every diner has come and gone.
  claim result == (@walkouts() >= 3 or @departures.size == @evening.tickets.size)

  @has_closed_early() or @seated.is_empty()
}

// One star is for lasting until closing, the second for feeding everyone, and the third for also
// taking as much as the chef.
pub fn Service.stars(self) -> Int {
  claim 0 <= result <= 3
  claim (result >= 1) == (@departures.size == @evening.tickets.size and @walkouts() < 3)
  claim (result >= 2) == (@fed() == @evening.tickets.size)
  claim (result == 3) == (result >= 2 and @takings() >= @evening.chef_takings())

  if not @is_over() or @has_closed_early() { return 0 }
  if @walkouts() > 0 { return 1 }
  if @takings() < @evening.chef_takings() { 2 } else { 3 }
}

pub fn Service.move_plug(edit self, from: Letter, to: Letter) {
  claim succeeds == (not old @is_over() and old @kitchen.can_move(from, to))
  claim if fails { identical(self, old self) }
  claim if succeeds {
    @is_rewired(old self, (old @kitchen.wiring).with_move(from, to))
  }

  if @is_over() { fail Mistake.closed }
  @kitchen.move_plug(from, to)
}

pub fn Service.put_plugs_back(edit self) {
  claim @is_rewired(old self, old @kitchen.settled())

  @kitchen.put_plugs_back()
}

pub fn Service.serve(edit self, table: Table, answer: Answer) {
  // A dish is refused only for one of the reasons that the rules give.
  spec is_wanted = old @diner_at(table) is some(guest) and (old self).suits(guest, answer)
  spec is_allowed =
    old @kitchen.wiring.can_type(answer.word) and not old @kitchen.has_served(answer.dish)
  claim succeeds == (not old @is_over() and is_wanted and is_allowed)
  claim if fails { identical(self, old self) } else { @follows_order(old self, table, answer) }

  place = @place_of(table)
  if @is_kept_from(@seated[place], answer) { fail Mistake.kept_for_a_regular }
  if not @seated[place].ticket.accepts(answer) { fail Mistake.not_what_they_asked }
  @finish_order(place, answer)
}

// Sends a diner home hungry. That counts as an order, so the plugs can move again.
pub fn Service.turn_away(edit self, table: Table) {
  claim succeeds == (not old @is_over() and old @diner_at(table) is not none)
  claim if fails { identical(self, old self) } else { @follows_order(old self, table, none) }

  @finish_order(@place_of(table), none)
}

fn Service.place_of(self, table: Table) -> Int {
  if @is_over() { fail Mistake.closed }
  @seated.find_where(diner => diner.table == table) else fail Mistake.empty_table
}

// The diner at `place` leaves, every other candle burns down a notch, those whose candles go out
// leave too, and the tables fill again.
fn Service.finish_order(edit self, place: Int, take meal: Answer?) {
  proved require 0 <= place < @seated.size and @walkouts() < 3
  proved require if meal is some(answer) { @suits(@seated[place], answer) }
  spec table = (old @seated)[place].table
  claim fails
    == (meal is some(answer)
      and (not old @kitchen.wiring.can_type(answer.word) or old @kitchen.has_served(answer.dish)))
  claim if fails { identical(self, old self) } else { @follows_order(old self, table, meal) }

  if meal is some(answer) { @kitchen.serve(answer) } else { @kitchen.give_up_order() }
  order = @kitchen.orders.size
  diner = @seated.remove(place)
  prove @seated.count(other => other.table != table and other.candle == 1)
    == (old self).last_chances_besides(table)
  proof count_same(
    @seated,
    other => other.candle == 1,
    other => other.table != table and other.candle == 1,
  )
  @departures.push(Departure { diner, order, meal })
  leavers = burn_candles(edit @seated, order)
  prove leavers.count(left => left.meal is none) == (old self).last_chances_besides(table)
  @departures.append(leavers)
  prove count_walkouts(@departures)
    == old @walkouts() + Int(old meal is none) + (old self).last_chances_besides(table)
  if count_walkouts(@departures) < walkouts_to_close {
    seat_newcomers(edit @seated, edit @arrivals, @evening.tickets)
  }

  proof an_order_spares_the_usuals(
    old self,
    (old @seated)[place],
    old meal,
    @kitchen,
    @seated,
    @arrivals,
  )
}

// Returns those who leave because their candles have gone out.
fn burn_candles(edit seated: List<Diner>, order: Int) -> List<Departure> {
  proved require every diner in seated { 1 <= diner.candle <= 5 }
  proved require are_in_turn(seated) and seated.all_distinct(diner => diner.table)
  claim are_parted(old seated, seated, result, order)

  var staying = List<Diner>(), leaving = List<Departure>()
  for place, was in seated {
    invariant are_parted(seated[..place], staying, leaving, order)

    diner = Diner { ..was, candle: was.candle - 1 }
    if diner.candle > 0 {
      staying.push(diner)
    } else {
      leaving.push(Departure { diner, order, meal: none })
    }
  }

  seated = staying
  leaving
}

fn seat_newcomers(edit seated: List<Diner>, edit arrivals: Int, tickets: [Ticket]) {
  proved require 0 <= arrivals <= tickets.size and seated.all_distinct(diner => diner.table)
  spec stayed = (old seated).size
  claim old arrivals <= arrivals <= tickets.size and seated.size - stayed == arrivals - old arrivals
  claim seated[..stayed] == old seated and seated.all_distinct(diner => diner.table)
  claim every i in stayed..seated.size {
    number = old arrivals + i - stayed
    seated[i].number == number
      and seated[i].ticket == tickets[number]
      and seated[i].candle == min(5, 3 + number)
  }

  claim seated.size == 3 or (seated.size < 3 and arrivals == tickets.size)

  for table in 0..table_count {
    if seated.any(diner => diner.table == table) { continue }
    ticket = tickets.get(arrivals) else return

    // The first diners are already waiting at opening time, so their candles don't go out together.
    candle = min(full_candle, full_candle - table_count + 1 + arrivals)
    seated.push(Diner { number: arrivals, ticket, table, candle })
    arrivals += 1
  }
}

// Nothing from here on runs. First come the terms that the claims above use, and then the proofs.

// All that an order does, when it gives a table a meal, or with none turns them away.
pub spec fn Service.follows_order(self, before: Service, table: Table, meal: Answer?) -> Bool {
  guest = before.diner_at(table) else return false
  keys = before.kitchen.wiring
  order = @kitchen.orders.size
  gone = before.departures.size

  // The kitchen sends it out, and the keys stay as they are.
  is_cooked = @kitchen.orders == before.kitchen.orders + [Order { wiring: keys, answer: meal }]
    and @kitchen.wiring == keys

  // That table's diner is the next to leave.
  has_guest_left = @departures.size > gone
    and @departures[..gone] == before.departures
    and @departures[gone] == Departure { diner: guest, order, meal }

  // Every other candle burns down a notch. Those whose candles go out leave, and the rest stay.
  others = before.seated.filter(diner => diner.table != table)
  have_candles_burned = every diner in others {
    if diner.candle > 1 {
      @seated.has(burned(diner))
    } else {
      @departures.has(walkout(diner, order))
    }
  }

  walkouts = before.walkouts() + Int(meal is none) + before.last_chances_besides(table)

  // Newcomers stay, with full candles, and none is let in after the third walkout.
  have_newcomers_sat = @departures.all(left => left.diner.number < before.arrivals)
    and @seated.all(diner => diner.number < before.arrivals or diner.candle == 5)
    and (@walkouts() < 3 or @arrivals == before.arrivals)

  // Nobody who has left comes back.
  were_all_expected = @arrivals >= before.arrivals
    and @seated.all(diner => is_expected(diner.number, before.seated, before.arrivals))

  @evening == before.evening
    and were_all_expected
    and is_cooked
    and has_guest_left
    and have_candles_burned
    and @walkouts() == walkouts
    and have_newcomers_sat
}

spec fn burned(diner: Diner) -> Diner { Diner { ..diner, candle: max(diner.candle, 1) - 1 } }

spec fn walkout(diner: Diner, order: Int) -> Departure {
  Departure { diner: burned(diner), order, meal: none }
}

// How many will leave if the next order goes to this table, and not to them.
pub spec fn Service.last_chances_besides(self, table: Table) -> Int {
  @seated.count(diner => diner.table != table and diner.candle == 1)
}

// Each of the diners is either staying or leaving, as their candle decides, and nobody else is.
spec fn are_parted(diners: [Diner], staying: [Diner], leaving: [Departure], order: Int) -> Bool {
  staying.size + leaving.size == diners.size
    and leaving.size == diners.count(was => was.candle == 1)
    and diners.all(was => was.candle == 1 or staying.has(burned(was)))
    and diners.all(was => was.candle > 1 or leaving.has(walkout(was, order)))
    and staying.all(diner => diners.any(was => was.candle > 1 and diner == burned(was)))
    and leaving.all(left => diners.any(was => was.candle == 1 and left == walkout(was, order)))
    and are_in_turn(staying)
    and staying.all_distinct(diner => diner.table)
    and leaving.all_distinct(left => left.diner.number)
}

// These are the keys that are lit now, and nothing else has changed.
pub spec fn Service.is_rewired(self, before: Service, keys: Wiring?) -> Bool {
  keys == @kitchen.wiring
    and @kitchen.orders == before.kitchen.orders
    and @evening == before.evening
    and @arrivals == before.arrivals
    and @seated == before.seated
    and @departures == before.departures
}

spec fn are_in_turn(diners: [Diner]) -> Bool {
  every later in 0..diners.size {
    every earlier in 0..later { diners[earlier].number < diners[later].number }
  }
}

// Whether a ticket's diner is waiting at a table or still to come.
spec fn is_expected(number: Int, seated: [Diner], arrivals: Int) -> Bool {
  number >= arrivals or seated.any(diner => diner.number == number)
}

spec fn are_usuals_unserved(
  evening: Evening,
  kitchen: Kitchen,
  seated: [Diner],
  arrivals: Int,
) -> Bool {
  opaque

  every number, ticket in evening.tickets {
    if ticket.want is :usual(usual) and is_expected(number, seated, arrivals) {
      not kitchen.has_served(usual.dish)
    }
  }
}

// Nobody has been passed over, and each candle will last until its diner's turn.
pub spec fn Service.is_keeping_up(self) -> Bool {
  @departures.all(left => left.diner.number < @departures.size)
    and @seated.all(diner => 0 <= diner.number - @departures.size < diner.candle)
}

// A meal that suits its diner is no other regular's usual, since the chef served no dish twice.
proof fn an_order_spares_the_usuals(
  before: Service,
  guest: Diner,
  meal: Answer?,
  kitchen: Kitchen,
  seated: [Diner],
  arrivals: Int,
) {
  require before.seated.has(guest) and arrivals >= before.arrivals
  require if meal is some(answer) { before.suits(guest, answer) }
  require kitchen.orders
    == before.kitchen.orders + [Order { wiring: before.kitchen.wiring, answer: meal }]
  require every diner in seated {
    diner.number != guest.number and is_expected(diner.number, before.seated, before.arrivals)
  }

  claim are_usuals_unserved(before.evening, kitchen, seated, arrivals)
}

// Nobody who has left comes back, so a dish that's ordinary stays so.
pub proof fn an_order_keeps_nothing_new(
  before: Service,
  after: Service,
  table: Table,
  meal: Answer?,
) {
  require after.follows_order(before, table, meal)
  claim every dish: Int { before.is_kept(dish) or not after.is_kept(dish) }
}

// A player who always attends to the longest wait never loses a diner to a candle.
pub proof fn candles_last_until_their_turn(before: Service, after: Service, meal: Answer?) {
  require before.is_keeping_up() and not before.is_over()
  require after.follows_order(before, before.seated[0].table, meal)
  claim after.walkouts() == before.walkouts() + Int(meal is none)
  claim after.is_keeping_up()

  spec gone = before.departures.size
  prove every i, diner in before.seated { diner.number == gone + i }
  prove every i in 1..before.seated.size { after.seated.has(burned(before.seated[i])) }
}
