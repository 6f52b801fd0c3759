// A go at an evening. It's saved as the steps that were taken, and is restored by taking them
// again, so that nothing in a browser's storage can get around the rules.
import json { Json }
import ./advice
import ./calendar { EveningNumber }
import ./evening { Evening }
import ./hints { Hints }
import ./service { Mistake, Service, Table }
import ./wiring { Letter }

pub type Step =
  | move_plug(from: Letter, to: Letter)
  | put_plugs_back
  | serve(table: Table, word: Text)
  | turn_away(table: Table)
  | ask_chef(table: Table)

pub Step is Json

pub type NotOnTheMenu {}

pub type Play {
  pub readonly service: Service,
  pub readonly hints: Hints,
  pub readonly steps: List<Step>,
}
  // Each hint that has been asked for has been counted.
  claim @hints.left() == 3 - @steps.count(step => step is :ask_chef(_))
  // The chef never whispers a dish that the diner would refuse, or that's kept for a regular.
  claim @hints.all_suit(@service)

// This stops at the first step that's refused, which happens if the menu has changed since.
pub fn Play.new(number: EveningNumber, steps: [Step]) -> Play {
  claim result.service.evening == Evening(number)
  claim result.steps.size <= steps.size and result.steps == steps[..result.steps.size]
  claim result.steps.size == steps.size or not result.allows(steps[result.steps.size])

  var play = Play { service: Service(Evening(number)), hints: Hints(), steps: [] }
  for taken, step in steps {
    invariant play.steps == steps[..taken] and play.service.evening == Evening(number)

    play.apply(step) catch _ { break }
  }

  play
}

pub fn Play.apply(edit self, step: Step) {
  claim if fails { identical(self, old self) } else { @steps == old @steps + [step] }
  claim succeeds == (old self).allows(step)
  claim if succeeds { @follows(old self, step) }

  match step {
    :move_plug(from, to) => @service.move_plug(from, to)
    :put_plugs_back => @service.put_plugs_back()
    :serve(table, word) => {
      diner = @service.diner_at(table) else fail Mistake.empty_table
      @service.serve(table, diner.ticket.meaning_of(word) else fail NotOnTheMenu {})
    }
    :turn_away(table) => @service.turn_away(table)
    :ask_chef(table) => @hints.ask(@service, @service.diner_at(table) else fail Mistake.empty_table)
  }

  @steps.push(step)
}

// When each step is taken, and not refused.
pub spec fn Play.allows(self, step: Step) -> Bool {
  is_open = not @service.is_over()
  kitchen = @service.kitchen
  match step {
    :move_plug(from, to) => is_open and kitchen.can_move(from, to)
    :put_plugs_back => true
    :serve(table, word) => is_open
      and @service.diner_at(table) is some(diner)
      and diner.ticket.meaning_of(word) is some(answer)
      and @service.suits(diner, answer)
      and kitchen.wiring.can_type(word)
      and not kitchen.has_served(answer.dish)
    :turn_away(table) => is_open and @service.diner_at(table) is not none
    :ask_chef(table) => @service.diner_at(table) is some(diner) and @hints.can_give(@service, diner)
  }
}

// Each step does what it names, and nothing else.
spec fn Play.follows(self, before: Play, step: Step) -> Bool {
  was = before.service
  is_done = match step {
    :move_plug(from, to) => @service.is_rewired(was, was.kitchen.wiring.with_move(from, to))
    :put_plugs_back => @service.is_rewired(was, was.kitchen.settled())
    :serve(table, word) => was.diner_at(table) is some(diner)
      and diner.ticket.meaning_of(word) is some(answer)
      and @service.follows_order(was, table, answer)
    :turn_away(table) => @service.follows_order(was, table, none)
    :ask_chef(table) => @service == was
      and was.diner_at(table) is some(diner)
      and @hints.for_diner(was, diner) is some(hint)
      and was.suits(diner, hint.answer)
  }

  is_done and (step is :ask_chef(_) or @hints == before.hints)
}

// The page serves a dish just when `judge` calls it ready, so the two must never disagree.
pub proof fn the_page_and_the_rules_agree(play: Play, word: Text, chosen: Table?) {
  require not play.service.is_over()

  spec verdict = advice.judge(play.service, word, chosen)
  claim if verdict is :ready(answer, diner) { play.allows(:serve(diner.table, answer.word)) }
  claim every table: Table {
    if play.allows(:serve(table, word)) { verdict is :ready(_, _) }
  }
}
