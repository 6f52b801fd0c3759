// The order that the player is working on, and everything that they can do to it.
import ./hand { Hand }
import ./progress
import ./rules/advice { Verdict }
import ./rules/hints { NoHint, suggestion }
import ./rules/menu { Answer }
import ./rules/service { Diner, Table, table_count }
import ./rules/wiring { Letter }
import ./sound
import ./wording { Message }

pub live service = progress.go.play.service
pub live hints = progress.go.play.hints

// The letters typed so far. It may have dark ones, but it can't be served until they're lit.
pub var draft = ""

pub var hand = Hand.typing

// The table that the player has picked for this order, if any.
var chosen_table: Table? = none

// What came of the last thing that the player did. It shows until they do something else.
var news: Message? = none

pub live verdict = advice.judge(@service, @draft, @chosen_table)

// The dish that has been typed, if it could be the next order.
live dish_in_hand: Answer? = match @verdict {
  :ready(answer, _) | :needs_plugs(answer, _, _) => answer
  else => none
}

// The diner whose ticket is in hand: the one that the draft suits, or else the chosen one, or else
// whoever has waited longest.
pub live diner_in_hand: Diner? = match @verdict {
  :ready(_, diner) | :needs_plugs(_, diner, _) => diner
  else =>
    @service.seated.first_where(diner => diner.table == @chosen_table) else @service.seated.first()
}

pub live message =
  @news else wording.about_hand(@hand) else wording.about_draft(@service, @draft, @verdict)

// The keys that would carry on the move that's under way.
pub live offered_keys: List<Letter> = match @hand {
  :typing => []
  :choosing => @service.kitchen.wiring.plugs
  :holding(from) => advice.free_keys(@service, from)
  :lighting(to) => advice.spare_plugs(@service, to, @word_to_keep)
}

// While a dish is waiting for its plugs, its own letters aren't put out to light the rest.
live word_to_keep: Text = if @verdict is :needs_plugs(answer, _, _) { answer.word } else { "" }

pub fn press_letter(letter: Letter) {
  @news = none
  is_lit = @service.kitchen.wiring.is_lit(letter)
  match copy @hand {
    :typing => type_letter(letter, is_lit)
    :holding(from) if letter == from => @hand = :choosing
    :holding(from) if not is_lit => move_plug(from, letter)
    :lighting(to) if is_lit => take_plug_for(to, letter)
    else => @hand = if is_lit { :holding(letter) } else { :lighting(letter) }
  }
}

fn type_letter(letter: Letter, is_lit: Bool) {
  if @draft.size == menu.longest_word { return }
  @draft.push(letter)
  sound.play(if is_lit { :key } else { :dead_key })
}

fn take_plug_for(to: Letter, from: Letter) {
  if @word_to_keep.has(from) { return refuse_key(wording.letter_is_needed(from, to)) }

  move_plug(from, to)
  if @hand == :typing { ask_for_next_plug() }
}

fn ask_for_next_plug() {
  if @verdict is :needs_plugs(_, _, [letter, ..]) { @hand = :lighting(letter) }
}

// Here and in the other steps, the pad goes on to report a step even if another tab's save has
// replaced it. README.md gives that as a limit.
pub fn move_plug(from: Letter, to: Letter) {
  _ = progress.take_step(:move_plug(from, to)) catch _ { return refuse_key(wording.no_moves_left) }

  sound.play(:plug)
  @hand = :typing
  @news = if @draft.is_empty() { wording.about_move(@service, from, to) } else { none }
}

pub fn toggle_moving() {
  @news = none
  @hand = if @hand == :typing { :choosing } else { :typing }
}

pub fn put_plugs_back() {
  _ = progress.take_step(:put_plugs_back) catch _ { return }
  @news = none
  @hand = :typing
}

pub fn erase_letter() {
  if @hand != :typing { return cancel() }
  @news = none
  if not @draft.is_empty() { @draft.truncate(@draft.size - 1) }
}

// Gives up the move that's under way, or else clears the draft.
pub fn cancel() {
  @news = none
  if @hand == :typing { @draft = "" }
  @hand = :typing
}

pub fn choose_table(table: Table) {
  @news = none
  diner = @service.diner_at(table) else return
  if diner.ticket.meaning_of(@draft) is some(answer) and @service.is_kept_from(diner, answer) {
    return refuse(wording.refusal(@service, @draft, :kept(answer)))
  }

  if turns_down_the_draft(diner) { return refuse(wording.not_for_them(@service, @draft, diner)) }
  @chosen_table = table
}

// They didn't ask for the dish in hand, and its letters aren't another dish that they could have.
fn turns_down_the_draft(diner: Diner) -> Bool {
  answer = @dish_in_hand else return false
  not diner.ticket.accepts(answer) and not advice.would_take(@service, diner, @draft)
}

// Picks the next diner to the right, or with a step of -1 to the left. It passes over anyone who
// wouldn't take the dish that has been typed.
pub fn choose_neighbor(step: Int) {
  from = @diner_in_hand?.table else return
  for distance in 1..table_count {
    table = (from + step * distance).floor_mod(table_count)
    diner = @service.diner_at(table) else continue
    if turns_down_the_draft(diner) { continue }
    return choose_table(table)
  }
}

pub fn submit() {
  if @draft.is_empty() or @service.is_over() { return }
  match copy @verdict {
    :ready(answer, diner) => {
      _ = progress.take_step(:serve(diner.table, answer.word)) catch _ {
        panic("a dish that's ready is always accepted")
      }

      finish_order(none)
    }
    :needs_plugs(_, _, _) => {
      @news = none
      ask_for_next_plug()
    }
    else => refuse(wording.refusal(@service, @draft, @verdict))
  }
}

pub fn ask_chef(diner: Diner) {
  _ = progress.take_step(:ask_chef(diner.table)) catch refusal {
    if refusal is NoHint(reason) { go_without_hint(reason, diner) }
    return
  }

  @hand = :typing
  @news = @hints.for_diner(@service, diner).map(hint => wording.about_hint(hint, diner))
}

fn go_without_hint(reason: NoHint, diner: Diner) {
  @hand = :typing
  @news = wording.no_hint(@service, reason, diner)

  // The chef still has something to say about a regular, so that doesn't sound like a refusal.
  if reason is not :nothing_to_guess(_) { sound.play(:refusal) }
}

pub fn turn_away(diner: Diner) {
  // Another tab may have served them while the player was being asked to confirm.
  if @service.diner_at(diner.table) != diner { return }
  missed = suggestion(@service, diner)
  _ = progress.take_step(:turn_away(diner.table)) catch _ { return }
  finish_order(missed)
}

fn finish_order(missed: Answer?) {
  clear_order()
  @news = wording.about_last_order(@service, missed)
  is_anyone_hungry = @service.last_leavers().any(left => left.meal is none)
  sound.play(
    if @service.stars() > 0 { :fanfare } else if is_anyone_hungry { :walkout } else { :bell }
  )
}

// The reason takes the place of any question about a move, so that move is given up.
fn refuse(take reason: Message) {
  @hand = :typing
  refuse_key(reason)
}

// The move stays under way, for the player to try another key.
fn refuse_key(take reason: Message) {
  @news = reason
  sound.play(:refusal)
}

pub fn clear_order() {
  @news = none
  @draft = ""
  @hand = :typing
  @chosen_table = none
}
