// The state of the game, and everything that a player can do to it.
import ./rules/advice { Verdict }
import ./rules/evening { Evening }
import ./rules/service { Diner, Service, Table, table_count }
import ./rules/wiring { Letter }
import ./wording { Message }

const longest_draft = 16

pub var service = Service(Evening(1))

// The letters typed so far. It may have dark ones, but it can't be served until they're lit.
pub var draft = ""

// The table that the player has picked for this order, if any.
var chosen_table: Table? = none

// What came of the last thing that the player did. It shows until they do something else.
var news: Message? = none

pub live verdict = advice.judge(@service, @draft, @chosen_table)

// The diner whose ticket is in hand: the one that the draft suits, or else the chosen one, or else
// whoever has waited longest.
pub live diner_in_hand: Diner? = match @verdict {
  :ready(_, diner) | :needs_plugs(_, diner, _) => diner
  else =>
    @service.seated.first_where(diner => diner.table == @chosen_table) else @service.seated.first()
}

pub live message = @news else wording.about_draft(@service, @draft, @verdict)

pub fn press_letter(letter: Letter) {
  @news = none
  if @draft.size < longest_draft { @draft.push(letter) }
}

pub fn erase_letter() {
  @news = none
  if not @draft.is_empty() { @draft.truncate(@draft.size - 1) }
}

pub fn cancel() {
  @news = none
  @draft = ""
}

pub fn choose_table(table: Table) {
  @news = none
  @chosen_table = table
}

// Picks the next diner to the right, or with a step of -1 to the left. It passes over anyone who
// wouldn't take the dish that has been typed.
pub fn choose_neighbor(step: Int) {
  from = @diner_in_hand?.table else return
  for distance in 1..table_count {
    table = (from + step * distance).floor_mod(table_count)
    diner = @service.diner_at(table) else continue
    if @verdict is :ready(answer, _) | :needs_plugs(answer, _, _) {
      if not diner.ticket.accepts(answer) { continue }
    }

    return choose_table(table)
  }
}

pub fn submit() {
  if @draft.is_empty() { return }
  match copy @verdict {
    :ready(answer, diner) => {
      @service.serve(diner.table, answer) catch _ { return }
      start_next_order()
    }
    else => @news = wording.refusal(@service, @draft, @verdict)
  }
}

fn start_next_order() {
  @draft = ""
  @chosen_table = none
  @news = wording.about_last_order(@service)
}
