// The sentences that the order pad shows. A dish's name may be a plural, such as "peas", so it's
// never the subject of a verb that would have to agree with it.
import ./hand { Hand }
import ./rules/advice { Verdict }
import ./rules/calendar { EveningNumber }
import ./rules/evening { Ticket }
import ./rules/hints { Hint, NoHint }
import ./rules/menu { Answer }
import ./rules/service { Departure, Diner, Service }
import ./rules/wiring { Letter, Wiring }

pub type Tone = plain | asking | good | bad

pub data Message { text: Text, tone: Tone = :plain }

const invitation = Message { text: "Name a dish for any ticket, using the lit keys." }

// The first evening teaches the game, with a welcome and then a tip after each early order.
const welcome = Message {
  text: "The power's out! Type a dish for any ticket, using the nine lit keys. Try PEAR.",
  tone: :asking,
}

const club_welcome = Message {
  text: "Three regulars want their usual tonight. Read the bookings, and move plugs ahead for them.",
  tone: :asking,
}

const tips: List<Text> = [
  "Need a dark letter? Type the dish anyway, then move a plug.",
  "Each order burns the other tables' candles down.",
  "Longer names pay more, and critics pay double.",
]

pub fn capital(letter: u8) -> Text { "{Char(letter)}".upper_ascii() }

pub fn sentence_case(text: Str) -> Text {
  if text.is_empty() { "" } else { text[..1].upper_ascii() + text[1..] }
}

pub fn table_name(diner: Diner) -> Text { "table {diner.table + 1}" }

pub fn ticket_name(ticket: Ticket) -> Text {
  if ticket.want is :craving(craving) { sentence_case(craving.wording) } else { "A regular" }
}

pub fn evening_name(number: EveningNumber) -> Text {
  "{calendar.night_of(number).title}, week {calendar.week_of(number)}"
}

fn name(answer: Answer) -> Text { sentence_case(answer.label) }

// Joins words as in "A, B and C".
fn listed(words: [Text]) -> Text {
  last = words.last() else return ""
  if words.size == 1 { last } else { "{words[..words.size - 1].join(", ")} and {last}" }
}

fn keys(letters: [Letter]) -> Text { listed(letters.map(letter => capital(letter))) }

// What to say while a word is being typed. It isn't called wrong yet, as there may be more to come.
pub fn about_draft(service: Service, draft: Str, verdict: Verdict) -> Message {
  if draft.is_empty() {
    if not service.departures.is_empty() { return invitation }
    if calendar.is_club(service.evening.number) { return club_welcome }
    return if service.evening.number == 1 { welcome } else { invitation }
  }

  if verdict is :unknown { return Message { text: "" } }
  Message {
    text: explain(service, draft, verdict),
    tone: if verdict is :ready(_, _) { :good } else { :plain },
  }
}

// Why a word wasn't served.
pub fn refusal(service: Service, draft: Str, verdict: Verdict) -> Message {
  Message { text: explain(service, draft, verdict), tone: :bad }
}

fn explain(service: Service, draft: Str, verdict: Verdict) -> Text {
  match verdict {
    :unknown => "“{sentence_case(draft)}” isn't on the menu."
    :already_served(answer, earlier) => served_already(answer, earlier.label)
    :kept(answer) => "{name(answer)} must be kept for a regular."
    :unwanted(answer) => {
      kinds = answer.cravings.first_items(3).map(craving => Text(craving.wording))
      "No table wants {answer.label}. That dish counts as {listed(kinds)}."
    }
    :out_of_reach(answer) if count_letters(answer) > wiring.lit_keys => too_many_letters(answer)
    :out_of_reach(answer) => too_many_moves(answer, service.kitchen.wiring)
    :needs_plugs(answer, diner, dark) => {
      "{name(answer)} would suit {table_name(diner)}, but would need {keys(dark)} lit."
    }
    :ready(answer, diner) => {
      price = diner.ticket.price(answer).with_noun("coin")
      "{name(answer)} for {table_name(diner)} will pay {price}."
    }
  }
}

// It speaks of what the word means at their table, since HOT isn't hot sauce there.
pub fn not_for_them(service: Service, draft: Str, diner: Diner) -> Message {
  text: Text = match diner.ticket.meaning_of(draft) {
    none => "“{sentence_case(draft)}” won't do for {table_name(diner)}."
    some(answer) if service.kitchen.has_served(answer.dish) => served_already(answer, answer.label)
    some(answer) => "{name(answer)} won't do for {table_name(diner)}."
  }

  Message { text, tone: :bad }
}

// The name that it went out under is given only if that's another.
fn served_already(answer: Answer, served_as: Str) -> Text {
  other_name = if served_as == answer.label { "" } else { ", as {served_as}" }
  "You've served the {answer.label} tonight already{other_name}."
}

fn count_letters(answer: Answer) -> Int { Set.of(answer.word.bytes).size }

fn too_many_letters(answer: Answer) -> Text {
  letters = count_letters(answer)
  "{name(answer)} would need {letters} different letters, and there are only nine plugs."
}

fn too_many_moves(answer: Answer, lit: Wiring) -> Text {
  dark = lit.dark_letters(answer.word)
  "{name(answer)} would need {keys(dark)} lit. That dish is out of reach for this order."
}

pub fn about_hand(hand: Hand) -> Message? {
  text: Text = match hand {
    :typing => return none
    :choosing => "Press a lit key to pick up its plug."
    :holding(from) => "Press a dark key to move {capital(from)}'s plug there."
    :lighting(to) => "{capital(to)} needs a plug. Press the lit key that you'll give up for it."
  }

  Message { text, tone: :asking }
}

pub fn about_move(service: Service, from: Letter, to: Letter) -> Message {
  moves = service.kitchen.moves_left().with_noun("move")
  Message { text: "{capital(to)} is lit and {capital(from)} is dark, with {moves} left." }
}

pub fn letter_is_needed(letter: Letter, to: Letter) -> Message {
  text = "This dish needs its {capital(letter)}. Give up another key for {capital(to)}."
  Message { text, tone: :bad }
}

pub const no_moves_left = Message {
  text: "Two plugs have moved already. Move one of those again, or put them back.",
  tone: :bad,
}

pub fn about_letters(usual: Answer, lit: Wiring) -> Text {
  dark = lit.dark_letters(usual.word)
  if dark.is_empty() { "{name(usual)}: all lit" } else { "{name(usual)}: {keys(dark)} dark" }
}

fn about_usual(service: Service, usual: Answer) -> Message {
  reach: Text = match advice.usual_in_reach(service, usual) {
    none => "out of reach for this order"
    some(other) if other.word != usual.word => "in reach for this order, as {other.label}"
    some(_) => "in reach for this order"
  }

  Message {
    text: "{about_letters(usual, service.kitchen.wiring)}. The chef says that dish is {reach}.",
    tone: :asking,
  }
}

pub fn about_hint(hint: Hint, diner: Diner) -> Message {
  more = if hint.is_whole { "" } else { ", in {hint.answer.word.size} letters" }
  Message { text: "The chef whispers {hint.clue()} for {table_name(diner)}{more}.", tone: :asking }
}

pub fn no_hint(service: Service, reason: NoHint, diner: Diner) -> Message {
  text: Text = match reason {
    :none_left => "The chef has no more hints tonight."
    :already_told => "The chef has spelled that one out already."
    :nothing_in_reach => "Nothing is in reach for {table_name(diner)}. Try another table first."
    :nothing_to_guess(usual) => return about_usual(service, usual)
  }

  Message { text, tone: :bad }
}

// `missed` is a dish that would have done for a diner who was turned away.
pub fn about_last_order(service: Service, missed: Answer?) -> Message {
  leavers = service.last_leavers()
  tone: Tone = if leavers.all(left => left.meal is not none) { :good } else { :bad }
  var sentences = leavers.map(farewell)
  if missed is some(answer) { sentences.push("You had {answer.label} in reach.") }
  if tone == :good and service.evening.number == 1 {
    if tips.get(service.kitchen.orders.size - 1) is some(tip) { sentences.push(tip) }
  }

  Message { text: sentences.join(" "), tone }
}

fn farewell(left: Departure) -> Text {
  table = sentence_case(table_name(left.diner))
  if left.meal is some(meal) { return "{table} paid {left.coins()} for the {meal.label}." }
  if left.diner.candle > 0 { return "{table} left hungry." }
  "{table}'s candle went out, and they left."
}
