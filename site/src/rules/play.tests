import ./advice
import ./logbook { Logbook }

// A step that's chosen from what's possible, so that a generated run gets through an evening.
type Choice = shift(plug: u8, to: Letter) | dish(table: Table, pick: u16) | any(Step)

fn steps_for(play: Play, choice: Choice) -> List<Step> {
  kitchen = play.service.kitchen
  match choice {
    :any(step) => [step]
    :shift(plug, to) => [Step.move_plug(kitchen.wiring.plugs[plug % 9], to)]
    :dish(table, pick) => {
      diner = play.service.diner_at(table) else return []
      answers = advice.answers_in_reach(play.service, diner)
      if answers.is_empty() { return [Step.turn_away(table)] }
      word = answers[Int(pick) % answers.size].word
      spare = kitchen.settled().plugs.filter(plug => not word.has(plug))
      var steps: List<Step> = [:put_plugs_back]
      for i, to in kitchen.settled().dark_letters(word) { steps.push(:move_plug(spare[i], to)) }
      steps + [Step.serve(table, word)]
    }
  }
}

test "a go that's saved and restored is the same go" (
  number: EveningNumber,
  choices: List<Choice>,
) {
  set_time_limit(120s)
  var play = Play(number, [])
  for choice in choices {
    for step in steps_for(play, choice) {
      play.apply(step) catch _ { continue }
    }
  }

  expect Play(number, json.decode<List<Step>>(json.encode(play.steps))) == play
}

test "saved steps that break a rule are dropped, with all that follows them" {
  steps: List<Step> = [:serve(0, "pear"), :serve(2, "pear"), :serve(1, "carrot")]
  expect Play(1, steps).steps == steps[..1]
  expect Play(1, [:serve(0, "kiwi")]).service.fed() == 0
  expect Play(1, [:serve(0, "parrot")]).service.fed() == 0
}

test "a logbook that's saved and read back resumes the same go" (
  number: EveningNumber,
  choices: List<Choice>,
) {
  set_time_limit(120s)
  var play = Play(number, []), book = Logbook {}
  for choice in choices {
    for step in steps_for(play, choice) {
      play.apply(step) catch _ { continue }
      book.record(play)
    }
  }

  expect json.decode<Logbook>(json.encode(book)).resume(number) == play
}

test "a saved step can't give a usual away, or spend a hint on a regular" {
  expect Play(1001, [:move_plug('e', 'i'), :serve(1, "croissant")]).steps.size == 1
  expect Play(1001, [:serve(0, "pear"), :ask_chef(0)]).steps.size == 1
}

fn meals(number: EveningNumber, steps: [Step]) -> List<Text> {
  play = Play(number, steps)
  play.service.departures.map(left => "{left.meal?.label else "nothing"} {left.coins()}")
}

test "a saved word means what it does at the table that it was served to" {
  // Evening 112 opens with a soup, something sweet and something fried.
  expect meals(112, [:serve(0, "potato"), :serve(2, "potato")]) == ["potato soup 6", "potato 6"]
  expect meals(112, [:serve(2, "potato"), :serve(0, "potato")]) == ["potato 6", "potato soup 6"]
  expect meals(112, [:serve(1, "potato")]) == []
  expect meals(112, [:serve(0, "peas")]) == []
}
