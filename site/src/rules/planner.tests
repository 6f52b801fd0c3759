// The search that wrote weeks 2 to 52 of clubs.txt. It isn't part of the page. If a change to the
// menu ever spoils a club, this finds others:
//
//     stet eval site/src/rules/planner.tests 'plan_weeks(52)'
import random { Rng }
import ./club { Plan }
import ./course { Course, Want }
import ./craving { Craving }
import ./menu { Answer }
import ./wiring { Move, Wiring }

// A plan so far, and the keys that it has left lit.
data Draft { plan: Plan, keys: Wiring }

fn Draft.has_served(self, answer: Answer) -> Bool {
  @plan.courses.any(course => course.answer.dish == answer.dish)
}

// Lights an answer, spends any move that's left on the coming usual, and serves it.
fn Draft.with_course(self, want: Want, answer: Answer, usual: Answer, edit rng: Rng) -> Draft? {
  if @has_served(answer) { return none }
  var keys = @keys, moves = List<Move>()
  for to in @keys.dark_letters(answer.word + usual.word).first_items(2) {
    spare = keys.plugs.filter(key => not answer.word.has(key) and not usual.word.has(key))
    from = rng.choice(spare) else break
    keys = try keys.with_move(from, to)
    moves.push(Move { from, to })
  }

  if not keys.can_type(answer.word) { return none }
  courses = @plan.courses + [Course { want, moves, answer }]
  Draft { plan: Plan { ..@plan, courses }, keys }
}

// Serves a new craving, and leaves the usual in reach of the orders that are left. Names of five to
// eight letters keep the chef's takings near to week 1's.
fn Draft.with_step_toward(self, usual: Answer, orders_left: Int, edit rng: Rng) -> Draft? {
  var cravings = Craving.all.filter(it => @plan.courses.all(course => course.want != :craving(it)))
  rng.shuffle(edit cravings)
  for craving in cravings {
    var answers = menu.classics_for(craving).filter(answer => 5 <= answer.word.size <= 8)
    rng.shuffle(edit answers)
    for answer in answers {
      next = @with_course(:craving(craving), answer, usual, edit rng) else continue
      if next.keys.dark_letters(usual.word).size <= 2 * orders_left { return next }
    }
  }

  none
}

fn Draft.with_run_to(self, usual: Answer, edit rng: Rng) -> Draft? {
  if menu.names_of(usual.dish).any(name => @keys.dark_letters(name.word).size < 5) { return none }
  var draft = copy self
  for orders_left in [3, 2, 1] {
    draft = try draft.with_step_toward(usual, orders_left, edit rng)
  }

  draft.with_course(:usual(usual), usual, usual, edit rng)
}

// Adds four courses, which end with a usual that the earlier clubs have had as seldom as can be.
fn Draft.with_run(self, earlier: [Plan], edit rng: Rng) -> Draft {
  taken = earlier.flat_map(plan => plan.courses.filter(course => course.want is :usual(_)))
  var usuals = menu.answers.values()
    .filter(it => not it.classic_for.is_empty() and 7 <= Set.of(it.word.bytes).size <= 8)
  rng.shuffle(edit usuals)
  for usual in usuals.sorted_by(it => taken.count(course => course.answer.dish == it.dish)) {
    if @with_run_to(usual, edit rng) is some(next) { return next }
  }

  panic("no usual can be reached")
}

fn written(course: Course) -> Text {
  moves = course.moves.map(move => " {Char(move.from)}{Char(move.to)}").join("")
  name = if course.want is :craving(craving) { craving.name } else { "regular" }
  "{name}{moves} {course.answer.word}"
}

// The lines for the weeks from 2 to `last`. Week 1's was given.
fn plan_weeks(last: Int) -> List<Text> {
  var plans: List<Plan> = [club.plan_for(1)], lines = List<Text>()
  for week in 2..=last {
    var rng = random.new(week)
    letters = "ae".bytes + rng.sample("io".bytes, 1) + rng.sample("rstlncpm".bytes, 6)
    opening = Wiring.of(letters) else panic("those are nine different letters")
    var draft = Draft { plan: Plan { opening, courses: [] }, keys: opening }
    for _ in 0..3 { draft = draft.with_run(plans, edit rng) }
    lines.push("{week} | {letters.utf8_lossy()} | {draft.plan.courses.map(written).join(", ")}")
    plans.push(draft.plan)
  }

  lines
}

test "the search finds a club of twelve courses, with three regulars" {
  [line] = plan_weeks(2) else panic("not one line")
  expect line.split(',').list().size == 12 and line.words().list().count(it => it == "regular") == 3
}
