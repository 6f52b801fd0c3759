// The go that's on the screen, and how it stands with the logbook, which other tabs also write.
import ./calendar { EveningNumber }
import ./logbook { Logbook }
import ./play { Play, Step }

// Whether this tab's go is still the one on the screen, or another tab's has taken its place.
pub type Fate = kept | replaced

pub type OpenGo {
  pub readonly play: Play,
  // The go's steps as the logbook last had them, with any that were refused here. Another tab's
  // save is news to this go only if it changes those.
  known_steps: List<Step>,
  // Whether the page is to say that a saved step was refused.
  pub readonly is_cut_short: Bool,
}

// Picks an evening up where the logbook has it.
pub fn OpenGo.new(logbook: Logbook, number: EveningNumber) -> OpenGo {
  play = logbook.resume(number)
  OpenGo { play, known_steps: logbook.steps_of(number), is_cut_short: logbook.is_cut_short(play) }
}

pub fn OpenGo.afresh(logbook: Logbook, number: EveningNumber) -> OpenGo {
  OpenGo { play: Play(number, []), known_steps: logbook.steps_of(number), is_cut_short: false }
}

pub fn OpenGo.apply(edit self, step: Step) { @play.apply(step) }

pub fn OpenGo.mark_saved(edit self) { @known_steps = @play.steps }

pub fn OpenGo.dismiss_notice(edit self) { @is_cut_short = false }

pub fn OpenGo.is_behind(self, logbook: Logbook) -> Bool {
  logbook.steps_of(@play.service.evening.number) != @known_steps
}

// Takes up what the logbook now has for this evening. If that's a different go, the notice about
// this one goes too, unless it's just been opened and the player has yet to see that.
pub fn OpenGo.catch_up(edit self, logbook: Logbook, is_just_opened: Bool) -> Fate {
  theirs = OpenGo(logbook, @play.service.evening.number)
  is_same_go = theirs.play.steps == @play.steps
  keeps_notice = @is_cut_short and (is_same_go or is_just_opened)
  self = OpenGo { ..theirs, is_cut_short: theirs.is_cut_short or keeps_notice }
  if is_same_go { :kept } else { :replaced }
}
