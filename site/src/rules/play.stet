// A go at an evening. It's saved as the steps that were taken, and is restored by taking them
// again, so that nothing in a browser's storage can get around the rules.
import json { Json }
import ./calendar { EveningNumber }
import ./evening { Evening }
import ./hints { Hints }
import ./menu
import ./service { Mistake, Service, Table }
import ./wiring { Letter }

pub type Step =
  | move_plug(from: Letter, to: Letter)
  | put_plugs_back
  | serve(table: Table, word: Text)
  | turn_away(table: Table)
  | ask_chef(table: Table)

pub Step is Json

pub type NotOnTheMenu {}

pub type Play {
  pub readonly service: Service,
  pub readonly hints: Hints,
  pub readonly steps: List<Step>,
}

// This stops at the first step that's refused, which happens if the menu has changed since.
pub fn Play.new(number: EveningNumber, steps: [Step]) -> Play {
  var play = Play { service: Service(Evening(number)), hints: Hints(), steps: [] }
  for step in steps {
    play.apply(step) catch _ { break }
  }

  play
}

pub fn Play.apply(edit self, step: Step) {
  claim if fails { identical(self, old self) } else { @steps == old @steps + [step] }

  match step {
    :move_plug(from, to) => @service.move_plug(from, to)
    :put_plugs_back => @service.put_plugs_back()
    :serve(table, word) => @service.serve(table, menu.find(word) else fail NotOnTheMenu {})
    :turn_away(table) => @service.turn_away(table)
    :ask_chef(table) => @hints.ask(@service, @service.diner_at(table) else fail Mistake.empty_table)
  }

  @steps.push(step)
}
