// The evening that's being played, and the logbook that keeps it and the others in the browser.
import router
import storage
import widgets/dialog
import ./game
import ./rules/calendar { EveningNumber, Week }
import ./rules/logbook { Logbook }
import ./rules/play { Play, Step }
import ./rules/rescue { Loss, Rescue }
import ./wording

const save_key = "nine-keys-logbook"

// It stands in for a damaged save, whose text the slot keeps aside when it next saves.
var rescued = read_save()

live saved = storage.slot(
  save_key,
  @rescued.logbook,
  from_text: rescue.read_if_intact,
  on.outside_change: follow_other_tab(),
)

// The slot doesn't report a change to a text that it can't read.
live other_tabs = storage.watch(save_key, on.outside_change: follow_other_tab())

pub live logbook = @saved.value

pub var play = @logbook.resume(evening_in_address() else club_in_address() else @logbook.latest)

// The go's steps as the save last had them, with any that were refused here. Another tab's save is
// news to this go only if it changes those.
var known_steps = @logbook.steps_of(@play.service.evening.number)

// What couldn't be restored. The page says so until that's dismissed, or another go takes this
// one's place.
pub var loss: Loss = @rescued.loss
pub var is_cut_short = @logbook.is_cut_short(@play)

pub fn dismiss_notice() {
  @loss = :nothing
  @is_cut_short = false
}

fn read_save() -> Rescue {
  rescue.read(Storage.get(:local, save_key) else return Rescue {})
}

fn evening_in_address() -> EveningNumber? {
  number = try EveningNumber.of(try (try router.query("evening")).to_int())
  if calendar.is_club(number) { none } else { number }
}

fn club_in_address() -> EveningNumber? {
  calendar.number_of(try Week.of(try (try router.query("club")).to_int()), :club)
}

pub fn link_to(number: EveningNumber) -> Href {
  if calendar.is_club(number) { "?club={calendar.week_of(number)}" } else { "?evening={number}" }
}

pub fn take_step(step: Step) {
  @play.apply(step)
  save()
}

// Picks an evening up where it was left, which for a finished one is its bill.
pub fn open(number: EveningNumber) {
  resumed = @logbook.resume(number)
  was_cut_short = @logbook.is_cut_short(resumed)
  begin(resumed)
  if was_cut_short { @is_cut_short = true }
  router.replace(link_to(number))
}

// Asks first if the go is unfinished, and returns false if the player would rather keep it.
pub fn start_over() -> Bool {
  if not @play.service.is_over() {
    is_agreed = await dialog.confirm(
      "Restart {wording.evening_name(@play.service.evening.number)}?",
      detail: "This go will be lost. Your best stars are kept.",
      accept: "Start again",
      decline: "Keep this go",
      is_destructive: true,
    )
    if not is_agreed { return false }
  }

  begin(Play(@play.service.evening.number, []))
  true
}

fn begin(take next: Play) {
  @play = next
  @known_steps = @logbook.steps_of(@play.service.evening.number)
  dismiss_notice()
  game.clear_order()
  save()
}

fn save() {
  // A save that this tab has missed is followed first, so that it isn't written over unseen.
  @saved.read_again()
  current = copy @play
  @saved.change(it => it.record(current))
  @known_steps = current.steps
}

fn follow_other_tab() {
  // A tab that has read an intact save keeps that if the text is then damaged, and loses nothing.
  if @saved.found is none {
    @rescued = read_save()
    if @rescued.loss != :nothing { @loss = @rescued.loss }
  }

  number = @play.service.evening.number
  if @logbook.steps_of(number) == @known_steps { return }
  @known_steps = @logbook.steps_of(number)
  theirs = @logbook.resume(number)
  is_same_go = theirs.steps == @play.steps
  @is_cut_short = @logbook.is_cut_short(theirs) or (is_same_go and @is_cut_short)
  if is_same_go { return }
  @play = theirs
  game.clear_order()
}
