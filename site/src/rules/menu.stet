// The built-in answers, which are read from menu.txt.
import ./craving { Craving }

// The order pad holds no more letters than this.
pub const longest_word = 16

// The menu is read as the page is built, so a name that couldn't be typed stops the build.
pub type Word = Text where it.size <= longest_word and it.bytes.all(byte => 'a' <= byte <= 'z')

// The words that can be left off the end of a name, each at the ticket that has already said it.
pub table Ending | craving: Craving {
  soup           | :soup
  sauce          | :sauce
  cheese         | :cheese
  bean           | :grain
}

expect Ending.all.all(ending => ending.craving.wording.contains(ending.name))

// One name for a dish. Only this file can make one, so every Answer is on the menu.
pub type Answer {
  // The letters to type, such as "icecream".
  pub readonly word: Word,
  // The name to show, such as "ice cream".
  pub readonly label: Text,
  // The dish's number, which its plural and its other names share.
  pub readonly dish: Int,
  // Every craving that a diner accepts it for.
  pub readonly cravings: List<Craving>,
  // The cravings that it's an obvious answer to. Only a dish's first name has any.
  pub readonly classic_for: List<Craving>,
  // For a short name, the word that its label has and its letters leave off.
  pub readonly left_off: Ending? = none,
}
  // A short name answers just the craving that its missing word belongs to.
  claim if @left_off is some(ending) { @cravings == [ending.craving] }

const source: Str = embed "menu.txt"

// Every answer, by its word.
pub type Answers = Map<Text, Answer>
  where it.all((word, answer) => answer.word == word and answer.left_off is none)

pub const answers: Answers = parse(source)

pub type ShortNames = List<Answer> where it.all(name => name.left_off is not none)

// Names such as TOMATO for tomato soup. They're apart from `answers`, since the same letters can be
// another dish at another table, and since the evenings are drawn from those.
pub const short_names: ShortNames = Ending.all.flat_map(ending => names_without(ending))

// It leaves out a name such as MISO, which the menu lists for that craving already.
fn names_without(ending: Ending) -> List<Answer> {
  var found = List<Answer>()
  for _, long in answers {
    word = long.word.strip_suffix(ending.name) else continue
    if word.is_empty() or not long.cravings.has(ending.craving) { continue }
    if find(word) is some(listed) and listed.cravings.has(ending.craving) { continue }
    found.push(Answer {
      ..long,
      word,
      cravings: [ending.craving],
      classic_for: [],
      left_off: ending,
    })
  }

  found
}

pub fn find(word: Str) -> Answer? {
  claim if result is some(answer) { answer.word == word }
  claim (result is not none) == answers.has(word)

  try answers.get(word)
}

pub fn names_of(dish: Int) -> List<Answer> {
  claim result == answers.values().filter(answer => answer.dish == dish)

  var found = List<Answer>()
  for _, answer in answers {
    if answer.dish == dish { found.push(answer) }
  }

  found
}

pub fn classics_for(craving: Craving) -> List<Answer> {
  var found = List<Answer>()
  for _, answer in answers {
    if answer.classic_for.has(craving) { found.push(answer) }
  }

  found
}

// A dish, as it's gathered from the sections that mention it.
data Dish { labels: List<Text> = [], cravings: List<Craving> = [], classic_for: List<Craving> = [] }

data Section { classics: List<Craving> = [], stretches: List<Craving> = [] }

fn parse(text: Str) -> Answers {
  var found = Map<Text, Answer>()
  for number, dish in gather_dishes(text) {
    for place, label in dish.labels {
      word = letters_of(label)
      classic_for: List<Craving> = if place == 0 { dish.classic_for } else { [] }
      found[word] = Answer { word, label, dish: number, cravings: dish.cravings, classic_for }
    }
  }

  found
}

fn gather_dishes(text: Str) -> List<Dish> {
  var dishes = List<Dish>(), numbers = Map<Text, Int>(), section = Section {}
  for line in text.lines() {
    if line.is_blank() or line.starts_with("#") { continue }
    if line.strip_prefix("=") is some(heading) {
      section = parse_section(heading)
      continue
    }

    for item in (line.strip_prefix("~") else line).split(',') {
      labels = parse_labels(item.trim())
      number = labels.filter_map(label => numbers.get(letters_of(label))).first() else dishes.size
      if number == dishes.size { dishes.push(Dish {}) }
      for label in labels {
        if numbers.get_or_insert(letters_of(label), number) != number {
          panic("menu.txt gives one name to two dishes")
        }
      }

      dishes[number].mention(labels, section, not line.starts_with("~"))
    }
  }

  dishes
}

fn Dish.mention(edit self, labels: [Text], section: Section, is_familiar: Bool) {
  add_new(edit @labels, labels)
  add_new(edit @cravings, section.classics + section.stretches)
  if is_familiar { add_new(edit @classic_for, section.classics) }
}

fn add_new<T: Equal + Copy>(edit list: List<T>, items: [T]) {
  from items

  for item in items {
    if not list.has(item) { list.push(item) }
  }
}

// Reads a heading such as "fish seafood (hot)".
fn parse_section(heading: Str) -> Section {
  (classics, stretches) = heading.replace(")", "").cut('(')
  Section { classics: parse_cravings(classics), stretches: parse_cravings(stretches else "") }
}

fn parse_cravings(names: Str) -> List<Craving> {
  names.words()
    .list()
    .map(name => Craving.from_name(name) else panic("unknown craving in menu.txt"))
}

// Reads an item such as "aubergine+/eggplant+".
fn parse_labels(item: Str) -> List<Text> {
  var labels = List<Text>()
  for name in item.split('/') {
    labels.push(name.strip_suffix("+") else name)
    if name.strip_suffix("+") is some(singular) { labels.push(plural(singular)) }
  }

  labels
}

fn plural(name: Str) -> Text {
  if ["ay", "ey", "oy", "uy"].any(ending => name.ends_with(ending)) { return "{name}s" }
  if name.strip_suffix("y") is some(stem) { return "{stem}ies" }
  is_hissed = ["s", "x", "z", "ch", "sh"].any(ending => name.ends_with(ending))
  if is_hissed { "{name}es" } else { "{name}s" }
}

fn letters_of(label: Str) -> Text { label.replace(" ", "").replace("-", "") }
