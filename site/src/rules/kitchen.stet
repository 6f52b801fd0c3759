// The brief's rules. The player cooks in a Kitchen, and so does the chef who plans an evening.
import ./menu { Answer }
import ./reach
import ./wiring { Letter, Wiring }

pub const moves_between_orders = 2

pub type Refusal = no_such_move | no_moves_left | not_lit | already_served

// An order that's over: the keys that were lit, and the answer that was served, if any.
pub data Order { wiring: Wiring, answer: Answer? }

fn Order.is_of_dish(self, dish: Int) -> Bool { @answer is some(answer) and answer.dish == dish }

pub type Kitchen {
  pub readonly opening: Wiring,
  pub readonly orders: List<Order>,
  pub readonly wiring: Wiring,
}
  // At most two plugs move before the first order, between two orders, and after the latest.
  claim if @orders.size > 0 { @orders[0].wiring.moves_since(@opening) <= 2 }
  claim every i in 1..@orders.size { @orders[i].wiring.moves_since(@orders[i - 1].wiring) <= 2 }
  claim @wiring.moves_since(@orders.last()?.wiring else @opening) <= 2
  // Whatever was served was spelled with keys that were lit at the time.
  claim every order in @orders {
    if order.answer is some(answer) { order.wiring.can_type(answer.word) }
  }
  // No dish is served twice, under any of its names.
  claim every later in 0..@orders.size {
    if @orders[later].answer is some(answer) {
      every earlier in 0..later { @orders[earlier].answer?.dish != answer.dish }
    }
  }

pub fn Kitchen.new(opening: Wiring) -> Kitchen {
  claim result.orders.is_empty() and result.opening == opening and result.wiring == opening

  Kitchen { opening, orders: [], wiring: opening }
}

// The keys as the last order left them. Moves are counted from here, so one can be taken back.
pub fn Kitchen.settled(self) -> Wiring {
  claim result == if @orders.is_empty() { @opening } else { @orders[@orders.size - 1].wiring }

  @orders.last()?.wiring else @opening
}

pub fn Kitchen.moves_left(self) -> Int {
  claim 0 <= result <= 2
  claim result == 2 - @wiring.moves_since(@settled())

  moves_between_orders - @wiring.moves_since(@settled())
}

pub fn Kitchen.has_served(self, dish: Int) -> Bool {
  claim result == any order in @orders { order.answer?.dish == dish }

  @orders.any(order => order.is_of_dish(dish))
}

// Whether an answer could be the next order, if both moves were spent on it.
pub fn Kitchen.can_reach(self, answer: Answer) -> Bool {
  // A dish is in reach just when it's new, and some nine keys within two moves would spell it.
  claim result
    == (not @has_served(answer.dish) and any keys: Wiring {
      keys.moves_since(@settled()) <= 2 and keys.can_type(answer.word)
    })

  // The player is never stuck on the way there, wherever the plugs have been moved already.
  claim if result {
    every to: Letter {
      if answer.word.bytes.has(to) and not @wiring.is_lit(to) {
        any from in @wiring.plugs { not answer.word.bytes.has(from) and @can_move(from, to) }
      }
    }
  }

  letters = Set.of(answer.word.bytes)
  dark = @settled().dark_letters(answer.word)
  proof reach.counting_is_enough(answer.word, letters.keys(), dark, @settled(), @wiring)
  letters.size <= wiring.lit_keys
    and dark.size <= moves_between_orders
    and not @has_served(answer.dish)
}

pub fn Kitchen.can_move(self, from: Letter, to: Letter) -> Bool {
  // Lighting a key costs a move unless it was lit for the last order. Darkening one that wasn't
  // gives a move back.
  spec cost = Int(not @settled().is_lit(to)) - Int(not @settled().is_lit(from))
  claim result == (@wiring.is_lit(from) and not @wiring.is_lit(to) and cost <= @moves_left())

  rewired = @wiring.with_move(from, to) else return false
  rewired.moves_since(@settled()) <= moves_between_orders
}

pub fn Kitchen.move_plug(edit self, from: Letter, to: Letter) {
  spec moved = (old @wiring).with_move(from, to)
  claim succeeds == (moved is some(wanted) and wanted.moves_since(old @settled()) <= 2)
  claim succeeds == old @can_move(from, to)
  claim if fails { identical(self, old self) } else { moved == @wiring }
  claim @orders == old @orders and @opening == old @opening

  rewired = @wiring.with_move(from, to) else fail Refusal.no_such_move
  if rewired.moves_since(@settled()) > moves_between_orders { fail Refusal.no_moves_left }
  @wiring = rewired
}

pub fn Kitchen.put_plugs_back(edit self) {
  claim @moves_left() == 2 and @orders == old @orders
  claim @wiring == old @settled()

  @wiring = @settled()
}

pub fn Kitchen.serve(edit self, answer: Answer) {
  claim succeeds == (old @wiring.can_type(answer.word) and not old @has_served(answer.dish))
  claim if fails { identical(self, old self) }
  claim if succeeds {
    @orders == old @orders + [Order { wiring: old @wiring, answer }]
  }

  claim if succeeds { @wiring == old @wiring and @moves_left() == 2 }

  if @has_served(answer.dish) { fail Refusal.already_served }
  if not @wiring.can_type(answer.word) { fail Refusal.not_lit }
  @orders.push(Order { wiring: @wiring, answer })
}

// Ends an order with nothing served.
pub fn Kitchen.give_up_order(edit self) {
  claim @orders == old @orders + [Order { wiring: old @wiring, answer: none }]
  claim @wiring == old @wiring and @moves_left() == 2

  @orders.push(Order { wiring: @wiring, answer: none })
}
