// Whole evenings are played at random on the page, beside a plain model that's written from
// README.md. It takes only the menu and the tickets from the rules.
import random { Rng }
import test_tabs { BrowserTab, css }
import ./helpers { lit_keys, open_game, order, pick_table, text_of, turn_away, type_letters }
import ./progress
import ./rules/calendar { EveningNumber }
import ./rules/course { Want }
import ./rules/evening { Evening, Ticket }
import ./rules/menu { Answer }
import ./rules/wiring

with test_tabs

data Guest { table: Int, ticket: Ticket, candle: Int }

data Choice { word: Text, dish: Int }

data Model {
  keys: List<u8>,
  keys_at_last_order: List<u8>,
  door: List<Ticket>,
  // These are in the order that they came in.
  guests: List<Guest> = [],
  served: List<Answer> = [],
  coins: Int = 0,
  walkouts: Int = 0,
}

fn Model.new(evening: Evening) -> Model {
  keys = evening.plan.opening.plugs.map(plug => u8(plug))
  var model = Model { keys, keys_at_last_order: keys, door: evening.tickets }
  for table in 0..3 {
    model.guests.push(Guest { table, ticket: model.door.remove(0), candle: 3 + table })
  }

  model
}

fn Model.is_over(self) -> Bool { @walkouts >= 3 or @guests.is_empty() }

fn count_missing(letters: [u8], keys: [u8]) -> Int { Set.of(letters).count(it => not keys.has(it)) }

fn Model.is_new(self, answer: Answer) -> Bool { @served.all(it => it.dish != answer.dish) }

// The usuals of the regulars who haven't left, in order.
fn Model.usuals(self) -> List<Answer> {
  var found = List<Answer>()
  for ticket in @guests.map(guest => guest.ticket) + @door {
    if ticket.want is :usual(usual) { found.push(usual) }
  }

  found
}

fn Model.can_have(self, guest: Guest, answer: Answer) -> Bool {
  match guest.ticket.want {
    :usual(usual) => answer.dish == usual.dish
    :craving(craving) =>
      answer.cravings.has(craving) and @usuals().all(usual => usual.dish != answer.dish)
  }
}

// The last word of a name that a ticket has said already.
table said_by(want: Want) -> Str? {
  :craving(:soup)   => "soup"
  :craving(:sauce)  => "sauce"
  :craving(:cheese) => "cheese"
  :craving(:grain)  => "bean"
  else              => none
}

// The new dish that a guest would take for these letters, under the name that's shown.
fn Model.dish_for(self, guest: Guest, word: Str) -> Answer? {
  names = [menu.find(word), menu.find("{word}{said_by(guest.ticket.want) else ""}")]
  try names.filter_map(it => it).first_where(it => @can_have(guest, it) and @is_new(it))
}

// The words for a guest's new dishes that need at most `moves` more letters than these keys have.
fn Model.choices(self, guest: Guest, keys: [u8], moves: Int) -> List<Choice> {
  var found = List<Choice>()
  said = said_by(guest.ticket.want) else ""
  for full, answer in menu.answers {
    if not @can_have(guest, answer) or not @is_new(answer) { continue }
    for word in Set.of([full, Text(full.strip_suffix(said) else full)]) {
      if word.is_empty() or count_missing(word.bytes, []) > 9 { continue }
      if count_missing(word.bytes, keys) <= moves { found.push(Choice { word, dish: answer.dish }) }
    }
  }

  found
}

fn Model.move_plug(edit self, from: u8, to: u8) -> Bool {
  moved = @keys.map(key => if key == from { to } else { key })
  is_allowed = not @keys.has(to) and count_missing(moved, @keys_at_last_order) <= 2
  if is_allowed { @keys = moved }
  is_allowed
}

// Serves a dish if the rules allow it: to the picked table, or else to the longest wait.
fn Model.offer(edit self, picked: Int, word: Str) {
  if count_missing(word.bytes, @keys) > 0 { return }
  takers = @guests.filter(guest => @dish_for(guest, word) is not none)
  guest = takers.first_where(taker => taker.table == picked) else takers.first() else return
  @served.push(@dish_for(guest, word) else panic("they're a taker"))
  @coins += word.size * (if guest.ticket.is_critic { 2 } else { 1 })
  @end_order(guest.table)
}

fn Model.end_order(edit self, table: Int) {
  @keys_at_last_order = @keys
  @guests.retain(guest => guest.table != table)
  for edit guest in @guests { guest.candle -= 1 }
  @walkouts += @guests.count(guest => guest.candle == 0)
  @guests.retain(guest => guest.candle > 0)
  for free in 0..3 {
    if @door.is_empty() or @guests.any(guest => guest.table == free) { continue }
    @guests.push(Guest { table: free, ticket: @door.remove(0), candle: 5 })
  }
}

fn Model.stars(self, chef_takings: Int) -> Int {
  match @walkouts {
    0 => if @coins >= chef_takings { 3 } else { 2 }
    1 | 2 => 1
    else => 0
  }
}

fn count_dishes(choices: [Choice]) -> Int { Set.of(choices.map(choice => choice.dish)).size }

fn letters_in(tab: BrowserTab, selector: Str) -> Text {
  tab.texts(css(selector)).join("").lower_ascii()
}

fn expect_same_room(tab: BrowserTab, model: Model) {
  expect lit_keys(tab).lower_ascii().bytes == model.keys.sorted()
  moves_left = 2 - count_missing(model.keys, model.keys_at_last_order)
  expect text_of(tab, "#moves") == "{moves_left.with_noun("move")} left"
  expect text_of(tab, "aside li span").lower_ascii() == model.served.map(it => it.label).join("|")
  expect tab.count(css(".ticket")) == model.guests.size
  booked = model.usuals().map(usual => usual.word).join("")
  expect letters_in(tab, "#bookings .usual span") == booked
  expect letters_in(tab, "#bookings .is-dark").bytes
    == booked.bytes.filter(it => not model.keys.has(it))
  for guest in model.guests {
    ticket = "#ticket-{guest.table + 1}"
    expect (text_of(tab, "{ticket} .patience") == "Last chance") == (guest.candle == 1)
    expect guest.candle == 1 or tab.count(css("{ticket} .is-burning")) == guest.candle
    match guest.ticket.want {
      :craving(craving) => {
        expect text_of(tab, "{ticket} .craving").lower_ascii() == craving.wording.lower_ascii()
        lit = count_dishes(model.choices(guest, model.keys, 0))
        in_reach = count_dishes(model.choices(guest, model.keys_at_last_order, 2))
        expect text_of(tab, "{ticket} .prospects") == "{lit} lit · {in_reach} in reach"
      }
      :usual(usual) => {
        expect letters_in(tab, "{ticket} .usual span") == usual.word
        dark = count_missing(usual.word.bytes, model.keys)
        expect text_of(tab, "{ticket} .prospects") == dark.with_noun("dark letter")
      }
    }
  }
}

fn draw<T: Copy>(items: [T], edit rng: Rng) -> T { items[rng.below(items.size)] }

// Types a dish that's in reach, and gives up any key that the page offers until it's lit.
fn serve_in_reach(tab: BrowserTab, edit model: Model, table: Int, word: Str, edit rng: Rng) {
  order(tab, word)
  is_lit_already = count_missing(word.bytes, model.keys) == 0
  while word.bytes.first_where(letter => not model.keys.has(letter)) is some(to) {
    offered = letters_in(tab, ".is-offered")
    expect not offered.is_empty()
    from = draw(offered.bytes, edit rng)
    expect not word.has(from) and model.move_plug(from, to)
    tab.press("{Char(from)}")
  }

  if not is_lit_already { tab.press("enter") }
  model.offer(table, word)
}

fn take_a_turn(tab: BrowserTab, edit model: Model, is_careful: Bool, edit rng: Rng) {
  guest = copy (if is_careful { model.guests[0] } else { draw(model.guests, edit rng) })
  in_reach = model.choices(guest, model.keys_at_last_order, 2)
  pick_table(tab, guest.table + 1)
  match rng.below(12) {
    0..=2 => {
      (from, to) = (draw(model.keys, edit rng), draw(wiring.alphabet, edit rng))
      type_letters(tab, " {Char(from)}{Char(to)}")
      _ = model.move_plug(from, to)
      tab.press("escape")
    }
    3 if count_missing(model.keys, model.keys_at_last_order) > 0 => {
      tab.click("Put back")
      model.keys = model.keys_at_last_order
    }
    4 => tab.reload()
    // Another name for a dish that has gone out, or any dish that's lit, whoever may want it.
    5 | 6 => {
      tries = menu.answers.values()
        .filter(it => not model.is_new(it) or count_missing(it.word.bytes, model.keys) == 0)
      if tries.is_empty() { return }
      answer = draw(tries, edit rng)
      order(tab, answer.word)
      model.offer(guest.table, answer.word)
      tab.press("escape")
    }
    // A usual under any of its names, wherever its regular is and whichever table is picked.
    8 if not model.usuals().is_empty() => {
      dish = draw(model.usuals(), edit rng).dish
      answer = draw(menu.answers.values().filter(it => it.dish == dish), edit rng)
      order(tab, answer.word)
      model.offer(guest.table, answer.word)
      for _ in 0..2 { tab.press("escape") }
    }
    // Moving plugs ahead, without which few regulars would be fed.
    9 | 10 if model.usuals().first() is some(usual) => {
      for to in usual.word.bytes {
        from = draw(model.keys.filter(key => not usual.word.has(key)), edit rng)
        if model.move_plug(from, to) { type_letters(tab, " {Char(from)}{Char(to)}") }
      }
    }
    // A word that's another dish at this table than on the menu, which would seldom be drawn.
    11 if in_reach.any(it => menu.find(it.word)?.dish != it.dish) => {
      short = draw(in_reach.filter(it => menu.find(it.word)?.dish != it.dish), edit rng)
      serve_in_reach(tab, edit model, guest.table, short.word, edit rng)
    }
    roll if in_reach.is_empty() or (roll == 7 and not is_careful) => {
      turn_away(tab)
      model.walkouts += 1
      model.end_order(guest.table)
    }
    else => serve_in_reach(tab, edit model, guest.table, draw(in_reach, edit rng).word, edit rng)
  }
}

// Returns the stars that were earned. A careful player always attends to the longest wait.
fn play_beside_the_model(number: EveningNumber, is_careful: Bool) -> Int {
  evening = Evening(number)
  tab = open_game(address: "/{progress.link_to(number)}")
  var model = Model(evening), rng = random.new(number)
  while not model.is_over() {
    expect_same_room(tab, model)
    take_a_turn(tab, edit model, is_careful, edit rng)
    expect text_of(tab, "#fed") == "{model.served.size} of {evening.tickets.size}"
    expect text_of(tab, "#takings") == "{model.coins} · chef {evening.chef_takings()}"
    expect text_of(tab, "#walkouts").cut(' ').0 == "{model.walkouts}"
  }

  expect tab.count(css("#keyboard")) == 0 and tab.count(css("#headline")) == 1
  stars = model.stars(evening.chef_takings())
  expect tab.count(css(".award .is-earned")) == stars
  stars
}

test "the page agrees with a plain model through whole evenings, to every ending" {
  set_time_limit(20m)
  var endings = Set<Int>()

  // That's two of each night, of which one is played carefully.
  for number in 1..=364 by 27 { endings.add(play_beside_the_model(number, number % 2 == 1)) }
  expect endings == Set.of([0, 1, 2, 3])
}

test "the page agrees with the plain model through whole supper clubs" {
  set_time_limit(20m)

  // Weeks 38 and 52 have usuals with quite other names, aubergine and doughnut. Week 37 keeps black
  // bean past a ticket for a bean, and week 49 cranberry past one for a sauce.
  for week in [1, 2, 16, 37, 38, 49, 52] {
    _ = play_beside_the_model(calendar.number_of(week, :club), week != 2)
  }
}
