// The chef's plans for the supper clubs. They're written down, and not drawn as a club opens,
// because finding one takes a search that has to know the other weeks' usuals.
import ./calendar { Week }
import ./course { Course, Want }
import ./craving { Craving }
import ./menu
import ./wiring { Letter, Move, Wiring }

// Each line has a week, its opening keys and its courses. Links and saved goes rely on them all.
const source: Str = embed "clubs.txt"

pub data Plan { opening: Wiring, courses: List<Course> }

// They're read as the page is built, so a line that makes no sense stops the build.
type Year = List<Plan> where it.size == calendar.weeks

const plans: Year = source.lines().map(line => parse_plan(line))

pub fn plan_for(week: Week) -> Plan { plans[week - 1] }

fn parse_plan(line: Str) -> Plan {
  [_, keys, courses] = line.split_text(" | ").list() else panic("a club has three parts")
  Plan {
    opening: Wiring.of(keys) else panic("a club opens with nine different letters"),
    courses: courses.split(',').list().map(course => parse_course(course)),
  }
}

// Reads "regular halibut", or "fruit si nl apricot", which first moves S to I and N to L.
fn parse_course(text: Str) -> Course {
  words = text.words().list()
  last = words.size - 1
  answer = menu.find(words[last]) else panic("unknown dish in clubs.txt")
  want: Want = match words[0] {
    "regular" => :usual(answer)
    name => :craving(Craving.from_name(name) else panic("unknown craving in clubs.txt"))
  }

  moves = words[1..last].map(keys => Move { from: Letter(keys[0]), to: Letter(keys[1]) })
  Course { want, moves, answer }
}
