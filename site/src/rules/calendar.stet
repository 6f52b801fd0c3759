// The power cut lasts for a year of evenings. Each week starts gently, and gets busier every night.

pub const weeks = 52

pub type Week = Int where 1 <= it <= weeks

pub type EveningNumber = Int where 1 <= it <= weeks * 7

// `chef_letters` is the length of name that the chef aims for, which sets the takings to match.
// From dish to dish, that goes up and down by `spread`.
pub table Night | title: Str  | tickets: Int | chef_letters: Int | spread: Int {
  monday        | "Monday"    | 6            | 4                 | 0
  tuesday       | "Tuesday"   | 8            | 5                 | 1
  wednesday     | "Wednesday" | 10           | 5                 | 1
  thursday      | "Thursday"  | 12           | 6                 | 1
  friday        | "Friday"    | 13           | 6                 | 1
  saturday      | "Saturday"  | 14           | 7                 | 1
  sunday        | "Sunday"    | 16           | 8                 | 1
}

pub fn night_of(number: EveningNumber) -> Night { Night.all[(number - 1) % 7] }

pub fn week_of(number: EveningNumber) -> Int { (number - 1) / 7 + 1 }

expect night_of(1) == :monday and night_of(7) == :sunday and night_of(8) == :monday
expect week_of(7) == 1 and week_of(8) == 2 and week_of(364) == 52
