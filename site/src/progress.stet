// The evening that's being played, and the logbook that keeps it and the others in the browser.
import router
import storage
import ./game
import ./rules/calendar { EveningNumber }
import ./rules/logbook { Logbook }
import ./rules/play { Play, Step }

live saved = storage.slot("nine-keys-logbook", Logbook {}, on.outside_change: follow_other_tab())

pub live logbook = @saved.value

pub var play = @logbook.resume(evening_in_address() else @logbook.latest)

fn evening_in_address() -> EveningNumber? {
  EveningNumber.of(try (try router.query("evening")).to_int())
}

pub fn take_step(step: Step) {
  @play.apply(step)
  save()
}

fn save() {
  current = copy @play
  @saved.change(it => it.record(current))
}

fn follow_other_tab() {
  theirs = @logbook.resume(@play.service.evening.number)
  if theirs.steps == @play.steps { return }
  @play = theirs
  game.clear_order()
}
