// What the page can tell a player about a service, without changing it.
import ./menu { Answer }
import ./service { Diner, Service, Table }
import ./wiring { Letter }

// What would come of ordering the word that has been typed.
pub type Verdict =
  | unknown
  | already_served(answer: Answer, earlier: Answer)
  // It's the usual of a regular who's still outside.
  | kept(answer: Answer)
  | unwanted(answer: Answer)
  | out_of_reach(answer: Answer)
  | needs_plugs(answer: Answer, diner: Diner, dark: List<Letter>)
  | ready(answer: Answer, diner: Diner)

// Whether a word means something at a diner's table that suits them and hasn't been served.
pub fn would_take(service: Service, diner: Diner, word: Str) -> Bool {
  answer = diner.ticket.meaning_of(word) else return false
  service.suits(diner, answer) and not service.kitchen.has_served(answer.dish)
}

// A word can be a different dish at each table, so it's read at the one that it would go to. If
// nobody would take it, it's read at one that asked for it, so that the reason given is theirs.
fn dish_meant(service: Service, word: Str, chosen: Table?) -> Answer? {
  takers = service.seated.filter(diner => would_take(service, diner, word))
  askers = service.seated.filter(diner => diner.ticket.asks_for(word))
  diner =
    first_in_line(takers, chosen) else first_in_line(askers, chosen) else return menu.find(word)

  diner.ticket.meaning_of(word)
}

fn first_in_line(diners: [Diner], chosen: Table?) -> Diner? {
  try (diners.first_where(diner => diner.table == chosen) else diners.first())
}

// A dish goes to the chosen table if it suits them, and otherwise to whoever has waited longest.
pub fn judge(service: Service, word: Str, chosen: Table?) -> Verdict {
  spec kitchen = service.kitchen
  spec meant = dish_meant(service, word, chosen)
  claim (result is :unknown) == (meant is none)
  claim if meant is some(answer) {
    is_new = not kitchen.has_served(answer.dish)
    is_wanted = service.seated.any(diner => service.suits(diner, answer))
    is_kept = service.is_kept(answer.dish)

    // A dish is ready whenever it's new, wanted and lit, and is otherwise given the true reason.
    (result is :ready(_, _)) == (is_new and is_wanted and kitchen.wiring.can_type(word))
      and (result is :already_served(_, _)) == not is_new
      and (result is :kept(_)) == (is_new and not is_wanted and is_kept)
      and (result is :unwanted(_)) == (is_new and not is_wanted and not is_kept)
      and (result is :out_of_reach(_)) == (is_new and is_wanted and not kitchen.can_reach(answer))
  }

  claim if result is :ready(answer, diner) | :needs_plugs(answer, diner, _) {
    meant == answer and is_first_in_line(service, answer, chosen, diner)
  }

  claim if result is :needs_plugs(_, _, dark) {
    dark.size > 0 and dark == kitchen.wiring.dark_letters(word)
  }

  answer = dish_meant(service, word, chosen) else return :unknown
  meals = service.departures.filter_map(left => left.meal)
  if meals.first_where(meal => meal.dish == answer.dish) is some(earlier) {
    return :already_served(answer, earlier)
  }

  takers = service.seated.filter(diner => service.suits(diner, answer))
  if takers.is_empty() and service.is_kept(answer.dish) { return :kept(answer) }
  diner = first_in_line(takers, chosen) else return :unwanted(answer)
  if service.kitchen.wiring.can_type(word) { return :ready(answer, diner) }
  if not service.kitchen.can_reach(answer) { return :out_of_reach(answer) }
  :needs_plugs(answer, diner, service.kitchen.wiring.dark_letters(word))
}

spec fn is_first_in_line(service: Service, answer: Answer, chosen: Table?, diner: Diner) -> Bool {
  service.diner_at(diner.table) == diner
    and service.suits(diner, answer)
    and every other in service.seated {
      if service.suits(other, answer) and diner.table != chosen {
        other.table != chosen and diner.number <= other.number
      }
    }
}

// The answers that a diner could have, and that could be the next order.
pub fn answers_in_reach(service: Service, diner: Diner) -> List<Answer> {
  claim result == (menu.answers.values() + menu.short_names).filter(
    answer => service.suits(diner, answer) and service.kitchen.can_reach(answer)
  )

  var found = List<Answer>()
  for _, answer in menu.answers {
    if is_in_reach(service, diner, answer) { found.push(answer) }
  }

  found + menu.short_names.filter(name => is_in_reach(service, diner, name))
}

fn is_in_reach(service: Service, diner: Diner, answer: Answer) -> Bool {
  diner.ticket.accepts(answer)
    and service.kitchen.can_reach(answer)
    and not service.is_kept_from(diner, answer)
}

// A name of a regular's usual that could be the next order. It's the one on their ticket, if that
// will do.
pub fn usual_in_reach(service: Service, usual: Answer) -> Answer? {
  claim if result is some(name) { name.dish == usual.dish and service.kitchen.can_reach(name) }
  claim if result is none {
    every name in menu.answers.values() {
      name.dish != usual.dish or not service.kitchen.can_reach(name)
    }
  }

  if service.kitchen.can_reach(usual) { return usual }
  try menu.names_of(usual.dish).first_where(name => service.kitchen.can_reach(name))
}

// How many dishes for a diner can be typed now, and how many could be with the plugs moved.
pub data Prospects { lit: Int, in_reach: Int }

pub fn prospects(service: Service, diner: Diner) -> Prospects {
  spec choices = answers_in_reach(service, diner)
  claim result.in_reach == Set.of(choices.map(answer => answer.dish)).size
  claim result.lit
    == Set.of(
      choices
        .filter(answer => service.kitchen.wiring.can_type(answer.word))
        .map(answer => answer.dish)
    ).size

  reachable = answers_in_reach(service, diner)
  lit = reachable.filter(answer => service.kitchen.wiring.can_type(answer.word))
  Prospects { lit: count_dishes(lit), in_reach: count_dishes(reachable) }
}

fn count_dishes(answers: [Answer]) -> Int { Set.of(answers.map(answer => answer.dish)).size }

// Other candles may go out too, so it isn't enough to count one more walkout.
pub fn closes_if_turned_away(service: Service, diner: Diner) -> Bool {
  claim if service.seated.has(diner) and not service.is_over() {
    result == (service.walkouts() + 1 + service.last_chances_besides(diner.table) >= 3)
  }

  var trial = copy service
  trial.turn_away(diner.table) catch _ { return false }
  trial.has_closed_early()
}

// The dark keys that a plug may move to.
pub fn free_keys(service: Service, from: Letter) -> List<Letter> {
  claim every to: Letter { result.has(to) == service.kitchen.can_move(from, to) }

  wiring.alphabet.filter(to => service.kitchen.can_move(from, to))
}

// The plugs that may move to a dark key, without putting out a letter of the word being typed.
pub fn spare_plugs(service: Service, to: Letter, word: Str) -> List<Letter> {
  claim every from: Letter {
    result.has(from) == (not word.bytes.has(from) and service.kitchen.can_move(from, to))
  }

  kitchen = service.kitchen
  kitchen.wiring.plugs.filter(plug => not word.has(plug) and kitchen.can_move(plug, to))
}
