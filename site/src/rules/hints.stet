// The chef's help. A first hint shows half of a dish's letters, and a second shows the rest.
import ./advice
import ./calendar
import ./menu { Answer }
import ./service { Diner, Service }

pub const hints_an_evening = 3

pub type NoHint =
  | none_left
  | nothing_in_reach
  | already_told
  // A regular's usual is on their ticket, so no hint is ever spent on one.
  | nothing_to_guess(usual: Answer)

pub data Hint { diner: Int, answer: Answer, is_whole: Bool }

pub type Hints { pub readonly given: List<Hint> }
  claim @given.size <= hints_an_evening

pub fn Hints.new() -> Hints {
  claim result.left() == 3

  Hints { given: [] }
}

pub fn Hints.left(self) -> Int {
  claim 0 <= result == 3 - @given.size

  hints_an_evening - @given.size
}

// A hint lasts for as long as its dish could be the next order.
pub fn Hints.for_diner(self, service: Service, diner: Diner) -> Hint? {
  claim if result is some(hint) {
    @given.has(hint) and hint.diner == diner.number and service.kitchen.can_reach(hint.answer)
  }

  claim if result is none {
    @given.all(hint => hint.diner != diner.number or not service.kitchen.can_reach(hint.answer))
  }

  try @given.last_where(
    hint => hint.diner == diner.number and service.kitchen.can_reach(hint.answer)
  )
}

pub fn Hints.ask(edit self, service: Service, diner: Diner) {
  claim if fails { identical(self, old self) } else { @left() == old @left() - 1 }
  claim succeeds == (old self).can_give(service, diner)
  claim if succeeds {
    @for_diner(service, diner) is some(hint) and @given == old @given + [hint]
  }

  // A hint is never spent on what the player has been told already.
  claim if succeeds and (old self).for_diner(service, diner) is some(half) {
    @for_diner(service, diner) == Hint { ..half, is_whole: true }
  }

  claim if succeeds and (old self).all_suit(service) and service.seated.has(diner) {
    @all_suit(service)
  }

  if diner.ticket.usual() is some(usual) { fail NoHint.nothing_to_guess(usual) }
  if @left() == 0 { fail NoHint.none_left }
  earlier = @for_diner(service, diner)
  if earlier?.is_whole == true { fail NoHint.already_told }
  answer = earlier?.answer else suggestion(service, diner) else fail NoHint.nothing_in_reach
  @given.push(Hint { diner: diner.number, answer, is_whole: earlier is not none })
}

// A hint is refused only for a regular, or if none is left, it's spelled out already, or nothing is
// in reach.
pub spec fn Hints.can_give(self, service: Service, diner: Diner) -> Bool {
  not diner.ticket.is_regular() and @left() > 0 and match @for_diner(service, diner) {
    some(earlier) => not earlier.is_whole
    none => suggestion(service, diner) is not none
  }
}

// Each hint is of a dish that its diner would accept, and that isn't kept for a regular.
pub spec fn Hints.all_suit(self, service: Service) -> Bool {
  every hint in @given {
    service.evening.tickets.get(hint.diner) is some(ticket)
      and ticket.accepts(hint.answer)
      and not service.is_kept(hint.answer.dish)
  }
}

// The best-known dish in reach, with a name about as long as the chef's own that night. A short
// name is the last resort, which also keeps the hints in a go that was saved before there were any.
pub fn suggestion(service: Service, diner: Diner) -> Answer? {
  claim (result is none) == advice.answers_in_reach(service, diner).is_empty()
  claim if result is some(answer) {
    service.suits(diner, answer) and service.kitchen.can_reach(answer)
  }

  // It's a short name only when nothing else is in reach.
  claim if result?.left_off is not none {
    advice.answers_in_reach(service, diner).all(answer => answer.left_off is not none)
  }

  wanted = calendar.night_of(service.evening.number).chef_letters + 1
  choices = advice.answers_in_reach(service, diner)
  try choices.min_by(
    answer => (
      answer.left_off is not none,
      not is_classic(answer, diner),
      (answer.word.size - wanted).abs(),
    )
  )
}

fn is_classic(answer: Answer, diner: Diner) -> Bool {
  diner.ticket.want is :craving(craving) and answer.classic_for.has(craving)
}

// The dish's name in capitals, with "_" for each letter that's held back.
pub fn Hint.clue(self) -> Text {
  var clue = ""
  for place, letter in @answer.word.upper_ascii().bytes {
    clue.add(if @is_whole or place % 2 == 0 { "{Char(letter)}" } else { "_" })
  }

  clue
}
