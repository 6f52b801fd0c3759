// What's kept in the browser between visits.
import json { Json }
import ./calendar { EveningNumber }
import ./play { Play, Step }

pub type Stars = Int where 0 <= it <= 3

pub data Entry { steps: List<Step> = [], best_stars: Stars = 0 }

pub data Logbook { latest: EveningNumber = 1, evenings: Map<Int, Entry> = Map() }

pub Entry is Json
pub Logbook is Json

pub fn Logbook.best_stars(self, number: Int) -> Stars {
  claim result == if @evenings.get(number) is some(entry) { entry.best_stars } else { 0 }

  @evenings.get(number)?.best_stars else 0
}

pub fn Logbook.steps_of(self, number: Int) -> List<Step> { @evenings.get(number)?.steps else [] }

pub fn Logbook.resume(self, number: EveningNumber) -> Play {
  claim result.service.evening.number == number
  claim if @evenings.get(number) is some(entry) {
    result == Play(number, entry.steps)
  } else {
    result.steps.is_empty()
  }

  Play(number, @steps_of(number))
}

// Whether a go that has just been resumed stopped before the end of its saved steps.
pub fn Logbook.is_cut_short(self, resumed: Play) -> Bool {
  @steps_of(resumed.service.evening.number).size > resumed.steps.size
}

// A go is called cut short just when the rules refused a saved step, and otherwise it has them all.
pub proof fn no_step_is_dropped_unnoticed(logbook: Logbook, number: EveningNumber) {
  spec resumed = logbook.resume(number)
  claim if logbook.evenings.get(number) is some(entry) {
    if logbook.is_cut_short(resumed) {
      entry.steps.get(resumed.steps.size) is some(next) and not resumed.allows(next)
    } else {
      resumed.steps == entry.steps
    }
  } else {
    not logbook.is_cut_short(resumed)
  }
}

pub fn Logbook.record(edit self, play: Play) {
  // Playing an evening again never loses the stars that it has earned.
  claim every number: Int { @best_stars(number) >= old @best_stars(number) }

  // It keeps this go's steps and stars under its own evening, and leaves the other evenings alone.
  spec played = play.service.evening.number
  claim @latest == played and @evenings.get(played)?.steps == play.steps
  claim @best_stars(played) == max(old @best_stars(played), play.service.stars())
  claim every number: Int {
    number == played or @evenings.get(number) == (old @evenings).get(number)
  }

  @latest = play.service.evening.number
  best_stars = max(@best_stars(@latest), play.service.stars())
  @evenings[@latest] = Entry { steps: play.steps, best_stars }
}
