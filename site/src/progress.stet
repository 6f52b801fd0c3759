// The evening that's being played, and the logbook that keeps it and the others in the browser.
import router
import storage
import widgets/dialog
import ./game
import ./rules/calendar { EveningNumber, Week }
import ./rules/logbook { Logbook }
import ./rules/open_go { Fate, OpenGo }
import ./rules/play { Step }
import ./rules/rescue { Loss, Rescue }
import ./wording

const save_key = "nine-keys-logbook"

// It stands in for a damaged save, whose text the slot keeps aside when it next saves.
var rescued = read_save()

live saved = storage.slot(
  save_key,
  @rescued.logbook,
  from_text: rescue.read_if_intact,
  on.outside_change: rescue_damage(),
)

// The slot doesn't report a change to a text that it can't read.
live other_tabs = storage.watch(save_key, on.outside_change: rescue_damage())

pub live logbook = @saved.value

pub var go = OpenGo(@logbook, evening_in_address() else club_in_address() else @logbook.latest)

// What couldn't be restored. The page says so until that's dismissed, or another go is opened.
pub var loss: Loss = @rescued.loss

pub fn dismiss_notice() {
  @loss = :nothing
  @go.dismiss_notice()
}

fn read_save() -> Rescue {
  rescue.read(Storage.get(:local, save_key) else return Rescue {})
}

// A tab that has read an intact save keeps that if the text is then damaged, and loses nothing.
fn rescue_damage() {
  if @saved.found is not none { return }
  @rescued = read_save()
  if @rescued.loss != :nothing { @loss = @rescued.loss }
}

fn evening_in_address() -> EveningNumber? {
  number = try EveningNumber.of(try (try router.query("evening")).to_int())
  if calendar.is_club(number) { none } else { number }
}

fn club_in_address() -> EveningNumber? {
  calendar.number_of(try Week.of(try (try router.query("club")).to_int()), :club)
}

pub fn link_to(number: EveningNumber) -> Href {
  if calendar.is_club(number) { "?club={calendar.week_of(number)}" } else { "?evening={number}" }
}

// Fails if the rules refuse the step. Otherwise it's taken and saved, unless this tab has missed
// another's save of this go, which then replaces the go and the step with it.
pub fn take_step(step: Step) -> Fate {
  @go.apply(step)
  fate = catch_up()
  save()
  fate
}

// Picks an evening up where it was left, which for a finished one is its bill.
pub fn open(number: EveningNumber) {
  begin(OpenGo(@logbook, number))
  router.replace(link_to(number))
}

// Asks first if the go is unfinished, and returns false if the player would rather keep it.
pub fn start_over() -> Bool {
  if not @go.play.service.is_over() {
    is_agreed = await dialog.confirm(
      "Restart {wording.evening_name(@go.play.service.evening.number)}?",
      detail: "This go will be lost. Your best stars are kept.",
      accept: "Start again",
      decline: "Keep this go",
      is_destructive: true,
    )
    if not is_agreed { return false }
  }

  begin(OpenGo.afresh(@logbook, @go.play.service.evening.number))
  true
}

fn begin(take next: OpenGo) {
  @go = next
  @loss = :nothing
  game.clear_order()
  _ = catch_up(is_just_opened: true)
  save()
}

task follow_other_tabs {
  run while @go.is_behind(@logbook)

  _ = catch_up()
}

// Takes up any save of this go by another tab. A tab that was frozen may have missed one, so this
// also comes before each save, which would otherwise write over it unseen.
fn catch_up(is_just_opened: Bool = false) -> Fate {
  @saved.read_again()
  if not @go.is_behind(@logbook) { return :kept }
  fate = @go.catch_up(@logbook, is_just_opened)
  if fate == :replaced { game.clear_order() }
  fate
}

fn save() {
  current = copy @go.play
  @saved.change(it => it.record(current))
  @go.mark_saved()
}
