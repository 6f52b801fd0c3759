// The power cut lasts for a year of evenings. Each week starts gently, and gets busier every night.
// It ends with a supper club.

pub const weeks = 52

pub type Week = Int where 1 <= it <= weeks

// An evening is saved under its number. The ordinary ones count from 1, as their links do, and the
// clubs from 1001, which leaves the numbers just past the year's end meaning nothing.
const club_base = 1000

pub type EveningNumber = Int where 1 <= it <= weeks * 7 or club_base < it <= club_base + weeks

// `chef_letters` is the length of name that the chef likes, which each night's hints go by. An
// ordinary evening's dishes are drawn near it too, while a club's are written down in clubs.txt.
pub table Night | title: Str    | tickets: Int | chef_letters: Int {
  monday        | "Monday"      | 6            | 4
  tuesday       | "Tuesday"     | 8            | 5
  wednesday     | "Wednesday"   | 10           | 5
  thursday      | "Thursday"    | 12           | 6
  friday        | "Friday"      | 13           | 6
  saturday      | "Saturday"    | 14           | 7
  sunday        | "Sunday"      | 16           | 8
  club          | "Supper club" | 12           | 6
}

pub fn is_club(number: EveningNumber) -> Bool { number > club_base }

pub fn night_of(number: EveningNumber) -> Night {
  if is_club(number) { :club } else { Night.all[(number - 1) % 7] }
}

pub fn week_of(number: EveningNumber) -> Week {
  if is_club(number) { number - club_base } else { (number - 1) / 7 + 1 }
}

pub fn number_of(week: Week, night: Night) -> EveningNumber {
  // So no two evenings share a number, and each has a go and stars of its own.
  claim week_of(result) == week and night_of(result) == night

  if night == :club { club_base + week } else { (week - 1) * 7 + Int(night) + 1 }
}

expect night_of(1) == :monday and night_of(7) == :sunday and night_of(8) == :monday
expect week_of(7) == 1 and week_of(8) == 2 and week_of(364) == 52
expect number_of(1, :club) == 1001 and number_of(52, :club) == 1052
