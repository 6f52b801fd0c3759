import ./menu { Answer }

fn year() -> List<Plan> { List.filled_by(52, place => plan_for(place + 1)) }

fn usuals(plan: Plan) -> List<Answer> {
  plan.courses.filter(course => course.want is :usual(_)).map(course => course.answer)
}

test "there's a club for each week, in order" {
  expect source.lines().map(line => line.cut(' ').0.to_int())
    == List.filled_by(52, i => some(i + 1))
}

test "every club has regulars 4th, 8th and 12th, and nine different cravings" {
  for plan in year() {
    expect plan.courses.size == 12
    for place, course in plan.courses {
      expect (course.want is :usual(_)) == [4, 8, 12].has(place + 1)
    }

    expect Set.of(plan.courses.map(course => course.want)).count(want => want is :craving(_)) == 9
  }
}

test "the chef cooks only familiar dishes, each an obvious answer to its craving" {
  for course in year().flat_map(plan => plan.courses) {
    classic_for = menu.names_of(course.answer.dish).flat_map(name => name.classic_for)
    expect not classic_for.is_empty()
    if course.want is :craving(craving) { expect classic_for.has(craving) }
  }
}

test "a usual has seven or eight different letters, and each name has five dark as its run begins" {
  for plan in year() {
    var keys = copy plan.opening
    for run in plan.courses.chunks(4) {
      usual = run[3].answer
      expect 7 <= Set.of(usual.word.bytes).size <= 8
      for word, answer in menu.answers {
        if answer.dish == usual.dish { expect keys.dark_letters(word).size >= 5 }
      }

      for move in run.flat_map(course => course.moves) {
        keys = keys.with_move(move.from, move.to) else panic("no such move")
      }
    }
  }
}

test "no dish is a usual in more than five clubs" {
  dishes = year().flat_map(usuals).map(usual => usual.dish)
  for dish in dishes { expect dishes.count(it => it == dish) <= 5 }
}
