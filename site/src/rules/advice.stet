// What the page can tell a player about a service, without changing it.
import ./menu { Answer }
import ./service { Diner, Service, Table }
import ./wiring { Letter }

// What would come of ordering the word that has been typed.
pub type Verdict =
  | unknown
  | already_served(answer: Answer, earlier: Answer)
  // It's the usual of a regular who's still outside.
  | kept(answer: Answer)
  | unwanted(answer: Answer)
  | out_of_reach(answer: Answer)
  | needs_plugs(answer: Answer, diner: Diner, dark: List<Letter>)
  | ready(answer: Answer, diner: Diner)

// Whether a word means something at a diner's table that suits them and hasn't been served.
pub fn would_take(service: Service, diner: Diner, word: Str) -> Bool {
  answer = diner.ticket.meaning_of(word) else return false
  service.suits(diner, answer) and not service.kitchen.has_served(answer.dish)
}

// A word can be a different dish at each table. It goes to the chosen one if they'd take it, and
// otherwise to whoever has waited longest.
pub fn judge(service: Service, word: Str, chosen: Table?) -> Verdict {
  spec kitchen = service.kitchen
  spec is_wanted = service.seated.any(diner => would_take(service, diner, word))
  claim (result is :unknown) == (menu.find(word) is none and not is_asked_for(service, word))

  // A word is ready whenever it's wanted and lit, and is otherwise given the true reason.
  claim (result is :ready(_, _)) == (is_wanted and kitchen.wiring.can_type(word))
  claim (result is :ready(_, _) | :needs_plugs(_, _, _) | :out_of_reach(_)) == is_wanted
  claim is_wanted or is_why_nobody_takes(service, word, result)
  claim if result is :out_of_reach(answer) {
    is_meant(service, word, answer)
      and not kitchen.has_served(answer.dish)
      and not kitchen.can_reach(answer)
  }

  claim if result is :ready(answer, diner) | :needs_plugs(answer, diner, _) {
    diner.ticket.meaning_of(word) == answer and is_first_in_line(service, word, chosen, diner)
  }

  claim if result is :needs_plugs(answer, _, dark) {
    kitchen.can_reach(answer) and dark.size > 0 and dark == kitchen.wiring.dark_letters(word)
  }

  takers = service.seated.filter(diner => would_take(service, diner, word))
  diner = first_in_line(takers, chosen) else return why_nobody_takes(service, word, chosen)
  answer = diner.ticket.meaning_of(word) else panic("a word that they'd take means something")
  if service.kitchen.wiring.can_type(word) { return :ready(answer, diner) }
  if not service.kitchen.can_reach(answer) { return :out_of_reach(answer) }
  :needs_plugs(answer, diner, service.kitchen.wiring.dark_letters(word))
}

// The word is read at a table that asked for it, if any did, so that the reason given is theirs.
fn why_nobody_takes(service: Service, word: Str, chosen: Table?) -> Verdict {
  proved require not service.seated.any(diner => would_take(service, diner, word))
  claim is_why_nobody_takes(service, word, result)

  askers = service.seated.filter(diner => diner.ticket.asks_for(word))
  asker = first_in_line(askers, chosen)
  prove if asker is some(diner) { not would_take(service, diner, word) }
  meant = asker?.ticket.meaning_of(word) else menu.find(word)
  answer = meant else return :unknown
  meals = service.departures.filter_map(left => left.meal)
  if meals.first_where(meal => meal.dish == answer.dish) is some(earlier) {
    return :already_served(answer, earlier)
  }

  if service.is_kept(answer.dish) { :kept(answer) } else { :unwanted(answer) }
}

fn first_in_line(diners: [Diner], chosen: Table?) -> Diner? {
  try (diners.first_where(diner => diner.table == chosen) else diners.first())
}

spec fn is_asked_for(service: Service, word: Str) -> Bool {
  service.seated.any(diner => diner.ticket.asks_for(word))
}

// It's what the word means to someone who asked for it, or if nobody did, what the menu says.
spec fn is_meant(service: Service, word: Str, answer: Answer) -> Bool {
  if not is_asked_for(service, word) { return menu.find(word) == answer }
  service.seated.any(
    diner => diner.ticket.asks_for(word) and diner.ticket.meaning_of(word) == answer
  )
}

spec fn is_why_nobody_takes(service: Service, word: Str, verdict: Verdict) -> Bool {
  kitchen = service.kitchen
  match verdict {
    :unknown => menu.find(word) is none and not is_asked_for(service, word)
    :already_served(answer, _) =>
      is_meant(service, word, answer) and kitchen.has_served(answer.dish)
    :kept(answer) => is_meant(service, word, answer)
      and not kitchen.has_served(answer.dish)
      and service.is_kept(answer.dish)
    :unwanted(answer) => menu.find(word) == answer
      and not is_asked_for(service, word)
      and not kitchen.has_served(answer.dish)
      and not service.is_kept(answer.dish)
    else => false
  }
}

spec fn is_first_in_line(service: Service, word: Str, chosen: Table?, diner: Diner) -> Bool {
  service.diner_at(diner.table) == diner
    and would_take(service, diner, word)
    and every other in service.seated {
      if would_take(service, other, word) and diner.table != chosen {
        other.table != chosen and diner.number <= other.number
      }
    }
}

// The answers that a diner could have, and that could be the next order.
pub fn answers_in_reach(service: Service, diner: Diner) -> List<Answer> {
  claim result
    == menu.answers.values().filter(answer => is_in_reach(service, diner, answer))
      + menu.short_names.filter(name => is_in_reach(service, diner, name))

  var found = List<Answer>()
  for _, answer in menu.answers {
    if is_in_reach(service, diner, answer) { found.push(answer) }
  }

  found + menu.short_names.filter(name => is_in_reach(service, diner, name))
}

fn is_in_reach(service: Service, diner: Diner, answer: Answer) -> Bool {
  claim result == (service.suits(diner, answer) and service.kitchen.can_reach(answer))

  service.suits(diner, answer) and service.kitchen.can_reach(answer)
}

// A name of a regular's usual that could be the next order. It's the one on their ticket, if that
// will do.
pub fn usual_in_reach(service: Service, usual: Answer) -> Answer? {
  claim if result is some(name) { name.dish == usual.dish and service.kitchen.can_reach(name) }
  claim if result is none {
    every name in menu.answers.values() {
      name.dish != usual.dish or not service.kitchen.can_reach(name)
    }
  }

  if service.kitchen.can_reach(usual) { return usual }
  try menu.names_of(usual.dish).first_where(name => service.kitchen.can_reach(name))
}

// How many dishes for a diner can be typed now, and how many could be with the plugs moved.
pub data Prospects { lit: Int, in_reach: Int }

pub fn prospects(service: Service, diner: Diner) -> Prospects {
  spec choices = answers_in_reach(service, diner)
  claim result.in_reach == Set.of(choices.map(answer => answer.dish)).size
  claim result.lit
    == Set.of(
      choices
        .filter(answer => service.kitchen.wiring.can_type(answer.word))
        .map(answer => answer.dish)
    ).size

  reachable = answers_in_reach(service, diner)
  lit = reachable.filter(answer => service.kitchen.wiring.can_type(answer.word))
  Prospects { lit: count_dishes(lit), in_reach: count_dishes(reachable) }
}

fn count_dishes(answers: [Answer]) -> Int { Set.of(answers.map(answer => answer.dish)).size }

// Other candles may go out too, so it isn't enough to count one more walkout.
pub fn closes_if_turned_away(service: Service, diner: Diner) -> Bool {
  claim if service.seated.has(diner) and not service.is_over() {
    result == (service.walkouts() + 1 + service.last_chances_besides(diner.table) >= 3)
  }

  var trial = copy service
  trial.turn_away(diner.table) catch _ { return false }
  trial.has_closed_early()
}

// The dark keys that a plug may move to.
pub fn free_keys(service: Service, from: Letter) -> List<Letter> {
  claim every to: Letter { result.has(to) == service.kitchen.can_move(from, to) }

  wiring.alphabet.filter(to => service.kitchen.can_move(from, to))
}

// The plugs that may move to a dark key, without putting out a letter of the word being typed.
pub fn spare_plugs(service: Service, to: Letter, word: Str) -> List<Letter> {
  claim every from: Letter {
    result.has(from) == (not word.bytes.has(from) and service.kitchen.can_move(from, to))
  }

  kitchen = service.kitchen
  kitchen.wiring.plugs.filter(plug => not word.has(plug) and kitchen.can_move(plug, to))
}
