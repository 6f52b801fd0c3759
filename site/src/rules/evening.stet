// An evening's tickets. The chef first cooks a run of dishes in a real Kitchen, and each ticket is
// written from one of them, so there's always a way to feed everyone.
import random { Rng }
import ./calendar { EveningNumber, Night }
import ./club
import ./course { Course, Want }
import ./craving { Craving }
import ./kitchen { Kitchen }
import ./menu { Answer }
import ./wiring { Letter, Move, Wiring }

// The letters, from the most to the least useful on this menu.
const letters_by_use = "earoitsnlcpmhubgdkfywvzqjx"

pub data Ticket { want: Want, is_critic: Bool }

pub fn Ticket.usual(self) -> Answer? {
  if @want is :usual(usual) { usual } else { none }
}

pub fn Ticket.is_for_usual(self, dish: Int) -> Bool {
  @want is :usual(usual) and usual.dish == dish
}

pub fn Ticket.is_regular(self) -> Bool { @want is :usual(_) }

// A diner pays a coin for each letter, and a critic pays two.
pub fn Ticket.price(self, answer: Answer) -> Int {
  claim result == if @is_critic { answer.word.size + answer.word.size } else { answer.word.size }

  answer.word.size * (if @is_critic { 2 } else { 1 })
}

pub fn Ticket.accepts(self, answer: Answer) -> Bool {
  claim if @want is :craving(craving) {
    result == any listed in answer.cravings { listed == craving }
  }

  // A regular takes their usual under any of its names but a short one, and nothing else.
  claim if @want is :usual(usual) {
    result == (answer.dish == usual.dish and answer.left_off is none)
  }

  // A short name is taken only by a table whose ticket names the missing word.
  claim if answer.left_off is some(ending) { result == (@want == :craving(ending.craving)) }

  match @want {
    :craving(craving) => answer.cravings.has(craving)
    :usual(usual) => answer.dish == usual.dish and answer.left_off is none
  }
}

// What a typed word means at this ticket's table, whether or not they want it.
pub fn Ticket.meaning_of(self, word: Str) -> Answer? {
  claim if result is some(answer) { answer.word == word }

  // A word that they took before there were short names is the same dish, so a saved go is too.
  claim if menu.find(word) is some(answer) and @accepts(answer) { result == answer }

  // It differs from the menu's meaning only by being a short name that they take.
  claim result == menu.find(word)
    or (result is some(name) and menu.short_names.has(name) and @accepts(name))
  claim every name in menu.short_names {
    if name.word == word and @accepts(name) { result is some(answer) and @accepts(answer) }
  }

  listed = menu.find(word)
  if listed is some(answer) and @accepts(answer) { return answer }
  try (menu.short_names.first_where(name => name.word == word and @accepts(name)) else listed)
}

pub fn Ticket.asks_for(self, word: Str) -> Bool {
  @meaning_of(word) is some(answer) and @accepts(answer)
}

pub type Evening {
  pub readonly number: EveningNumber,
  pub readonly tickets: List<Ticket>,
  // The chef's own service. Being a Kitchen, it keeps all of the rules that the player has to.
  pub readonly plan: Kitchen,
}
  // The chef has served something for every ticket, and it's what that ticket asks for.
  claim @tickets.size == @plan.orders.size
  claim every i in 0..@tickets.size {
    @plan.orders[i].answer is some(answer) and @tickets[i].accepts(answer)
  }

// The same number always gives the same evening.
pub fn Evening.new(number: EveningNumber) -> Evening {
  claim result.number == number

  if calendar.is_club(number) { return supper_club(number) }

  night = calendar.night_of(number)
  var rng = random.new(number)
  var evening = Evening { number, tickets: [], plan: Kitchen(opening_wiring(edit rng)) }
  for _ in 0..night.tickets {
    course = choose_course(evening, night, edit rng) else break
    if not evening.add_course(course) { break }
  }

  evening
}

// A club's plan is written down, and is cooked here so that it keeps the same rules.
fn supper_club(number: EveningNumber) -> Evening {
  claim result.number == number

  plan = club.plan_for(calendar.week_of(number))
  var evening = Evening { number, tickets: [], plan: Kitchen(plan.opening) }
  for course in plan.courses {
    if not evening.add_course(course) { break }
  }

  evening
}

pub fn Evening.chef_answer(self, ticket: Int) -> Answer {
  require 0 <= ticket < @tickets.size
  claim @plan.orders[ticket].answer == result

  @plan.orders[ticket].answer else panic("the chef answers every ticket")
}

// The plugs that the chef moved just before a dish. Those that it needs come first, in the order
// that the pad asks for them, and then any that's for a later order.
pub fn Evening.chef_moves(self, ticket: Int) -> List<Move> {
  require 0 <= ticket < @tickets.size

  before = if ticket == 0 { @plan.opening } else { @plan.orders[ticket - 1].wiring }
  word = @chef_answer(ticket).word
  before.moves_to(@plan.orders[ticket].wiring).sorted_by(move => word.find(move.to) else word.size)
}

pub fn Evening.chef_takings(self) -> Int {
  claim result == range_list(0, @tickets.size).sum(i => @tickets[i].price(@chef_answer(i)))

  var total = 0
  for i, ticket in @tickets { total += ticket.price(@chef_answer(i)) }
  total
}

// Returns false, and changes nothing, if the chef can't make its moves and then cook it.
fn Evening.add_course(edit self, course: Course) -> Bool {
  ticket = Ticket { want: course.want, is_critic: @tickets.size % 5 == 4 }
  if not ticket.accepts(course.answer) { return false }
  var plan = @plan
  for move in course.moves {
    plan.move_plug(move.from, move.to) catch _ { return false }
  }

  cook(edit plan, course.answer) catch _ { return false }
  @plan = plan
  @tickets.push(ticket)
  true
}

// Lights an answer's dark letters with the least useful plugs that it can spare, and serves it.
fn cook(edit kitchen: Kitchen, answer: Answer) {
  for letter in kitchen.wiring.dark_letters(answer.word) {
    spare = kitchen.wiring.plugs.filter(plug => not answer.word.has(plug))
    least_useful = spare.max_by(plug => letters_by_use.find(plug) else 0) else break
    kitchen.move_plug(least_useful, letter)
  }

  kitchen.serve(answer)
}

// Three vowels and six common consonants.
fn opening_wiring(edit rng: Rng) -> Wiring {
  letters = "ae".bytes + rng.sample("io".bytes, 1) + rng.sample("rstlncpm".bytes, 6)
  Wiring.of(letters) else panic("those are nine different letters")
}

// Picks a craving that hasn't come up lately, and a well-known dish for it that's in reach.
fn choose_course(evening: Evening, night: Night, edit rng: Rng) -> Course? {
  // After Monday, the names run a letter shorter and a letter longer by turns.
  spread = if night == :monday { 0 } else { evening.tickets.size % 3 - 1 }
  letters = night.chef_letters + spread
  var cravings = Craving.all.filter(craving => craving.first_night <= Int(night) + 1)
  rng.shuffle(edit cravings)
  cravings.sort_by(
    craving => evening.tickets.find_last_where(t => t.want == :craving(craving)) else -1
  )
  for craving in cravings {
    var choices = menu.classics_for(craving).filter(answer => evening.plan.can_reach(answer))
    rng.shuffle(edit choices)
    if choices.min_by(answer => (answer.word.size - letters).abs()) is some(answer) {
      return Course { want: :craving(craving), moves: [], answer }
    }
  }

  none
}
