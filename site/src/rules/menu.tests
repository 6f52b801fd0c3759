fn dish_of(word: Str) -> Int? { find(word)?.dish }

fn fits(word: Str, craving: Craving) -> Bool { find(word)?.cravings.has(craving) else false }

test "a dish answers the cravings of every section that it's in" {
  menu = parse("= fish (hot)\ncod, eel\n= fried\n~ cod")
  expect menu.get("cod")?.cravings == [Craving.fish, :hot, :fried]
  expect menu.get("cod")?.classic_for == [Craving.fish]
  expect menu.get("eel")?.cravings == [Craving.fish, :hot]
}

test "plurals and other names are the same dish" {
  for (one, other) in [("cherry", "cherries"), ("peach", "peaches"), ("aubergine", "eggplants")] {
    expect dish_of(one) is not none and dish_of(one) == dish_of(other)
  }

  expect dish_of("pea") != dish_of("pear")
}

test "a name of several words is typed without its spaces" {
  expect find("icecream")?.label == "ice cream"
  expect find("ice cream") is none and find("") is none
}

test "everyday answers are accepted, and wrong ones aren't" {
  expect fits("pear", :fruit) and fits("tea", :hot) and fits("tea", :drink) and fits("cod", :fish)
  expect fits("tomato", :fruit) and fits("tomato", :vegetable) and fits("chilli", :hot)
  expect not fits("pear", :fish) and not fits("prawn", :fish) and not fits("sorbet", :hot)
}

test "a dish with a foreign or a plain name is still what it is" {
  for word in ["tartetatin", "millefeuille"] { expect fits(word, :sweet) and fits(word, :baked) }
  for word in [
    "coldcuts", "ossobuco", "beefstew", "coqauvin", "foiegras", "rillettes", "yakitori",
  ] {
    expect (word, fits(word, :meat)) == (word, true)
  }

  expect fits("painauchocolat", :baked) and fits("habanero", :vegetable)
}

// What a name's first word says of a dish, as in "baked potato".
table described_as(first: Str) -> Craving? {
  "baked" => :baked
  "cold"  => :cold
  "fried" => :fried
  "green" => :green
  "hot"   => :hot
  "red"   => :red
  else    => none
}

// What a name's last word says that a dish is, as in "pork pie".
fn kind_of(last: Str) -> Craving? {
  match last {
    "bread" | "cake" | "pie" | "tart" => :baked
    "bean" | "beans" | "rice" => :grain
    "beef" | "chicken" | "duck" | "lamb" | "pork" => :meat
    "cabbage" | "onion" | "potato" | "potatoes" => :vegetable
    "coffee" | "juice" | "milk" | "tea" | "water" => :drink
    "cheese" => :cheese
    "fish" => :fish
    "fruit" => :fruit
    "noodles" | "pasta" => :pasta
    "nut" | "seed" => :nut
    "salad" => :cold
    "sauce" => :sauce
    "soup" | "stew" => :soup
    "wine" => :bar
    else => none
  }
}

// These aren't what their last word says.
const misleading_names: List<Text> = [
  "crab cake", "fry bread", "funnel cake", "grilled cheese", "jelly bean", "jelly beans",
  "mac and cheese",
]

test "a dish suits each craving that its own name spells out" {
  var refused = List<Text>()
  for _, answer in answers {
    if misleading_names.has(answer.label) { continue }
    words = answer.label.words().list()
    for said in [described_as(words[0]), kind_of(words[words.size - 1])] {
      craving = said else continue
      if not answer.cravings.has(craving) { refused.push("{answer.label}: {craving.name}") }
    }
  }

  expect refused == []
}

// These say what a food is, where the other cravings say where it's from or how it's served.
const kinds_of_food: List<Craving> = [
  :fruit, :vegetable, :fish, :seafood, :meat, :cheese, :herb, :nut, :grain, :drink, :sweet, :baked,
  :pasta, :soup, :sauce,
]

// Each of these has been looked at, and is mixed, doubtful, or a food that nobody asks for by kind.
const of_no_one_kind = """
  adobo, aligot, antipasto, arancini, aspic, balti, banh mi, bao, beans on toast, bento, bhaji,
  bibimbap, biryani, blt, boiled egg, bruschetta, burrito, cacciatore, caesar, canape, caper,
  caprese, cereal, chip, chipotle, chop suey, coleslaw, confit, cornflakes, croque monsieur,
  croquette, crostini, crouton, dim sum, donburi, dosa, dumpling, egg, egg roll, eggs benedict,
  enchilada, escargot, fajita, falafel, french toast, fried egg, fries, frittata, fritter,
  fry bread, ghee, granola, greek salad, grilled cheese, gruel, gyoza, hash, hash brown, hush puppy,
  ice cube, idli, jalfrezi, kedgeree, korma, latke, madras, maki, melt, momo, muesli, nachos,
  nasi goreng, nicoise, omelette, onigiri, onion ring, pakora, panini, parmigiana, piccata, pierogi,
  pilaf, poached egg, popcorn, poppadom, potato salad, potsticker, poutine, prawn cracker,
  quesadilla, rarebit, risotto, rosti, saag, samosa, sandwich, scotch egg, scrambled egg, shakshuka,
  spring roll, stir fry, stuffing, sub, tabbouleh, taco, tamale, tandoori, tapas, tater tot,
  tempura, tikka, tikka masala, toastie, tostada, vindaloo, wedges, wrap
  """

test "every dish is listed as a kind of food, apart from the reviewed ones" {
  var kindless = List<Text>(), seen = Set<Int>()
  for _, answer in answers {
    if seen.has(answer.dish) { continue }
    seen.add(answer.dish)
    if not answer.cravings.any(it => kinds_of_food.has(it)) { kindless.push(answer.label) }
  }

  listed = of_no_one_kind.split(',').list().map(name => Text(name.trim()))
  expect kindless.filter(name => not listed.has(name)) == []
  expect listed.filter(name => not kindless.has(name)) == []
}

test "a dish that has a meat anywhere in its name is meat, unless it's a soup" {
  meats: List<Text> = ["beef", "chicken", "duck", "lamb", "meat", "pork", "sausage", "steak"]
  refused = answers.values()
    .filter(answer => not answer.cravings.has(:meat))
    .map(answer => answer.label)
    .filter(name => name.words().list().any(word => meats.has(word)) and not name.ends_with("soup"))
  expect refused == []
}

test "every answer is 3 to 16 plain letters" {
  for word, answer in answers {
    expect word == answer.word and 3 <= word.size <= 16 and word.bytes.all(c => c is 'a'..='z')
  }
}

test "every craving has plenty of answers" (craving: Craving) {
  expect answers.count((_, answer) => answer.classic_for.has(craving)) >= 12
  expect answers.count((_, answer) => answer.cravings.has(craving)) >= 40
}

test plural {
  "pea"     => "peas"
  "cherry"  => "cherries"
  "kidney"  => "kidneys"
  "saveloy" => "saveloys"
  "peach"   => "peaches"
  "radish"  => "radishes"
  "octopus" => "octopuses"
  "fizz"    => "fizzes"
  "mix"     => "mixes"
}

// Plurals are written by a rule, and one slip of a "/" joins two foods, so names.txt spells out for
// a reader each dish that has more names than a singular and a plain "s".
const reviewed: Str = embed "names.txt"

// It leaves out endings such as "o" and "f", which take a plain "s" in only some words.
fn takes_plain_s(name: Str) -> Bool {
  not ["s", "x", "z", "ch", "sh", "y", "o", "f", "fe"].any(ending => name.ends_with(ending))
}

test "the names that share a dish, and the plurals that aren't plain, are the reviewed ones" {
  var names = Map<Int, List<Text>>()
  for _, answer in answers { names.get_or_insert(answer.dish, []).push(answer.label) }
  var found = List<Text>()
  for _, labels in names {
    is_plain = labels.size == 2 and labels[1] == "{labels[0]}s" and takes_plain_s(labels[0])
    if labels.size > 1 and not is_plain { found.push(labels.join(", ")) }
  }

  listed = reviewed.lines().map(line => Text(line))
  expect found.filter(line => not listed.has(line)) == []
  expect listed.filter(line => not found.has(line)) == []
}

test "no word's plural is a dish of its own" {
  for word, answer in answers {
    var plurals: List<Text> = ["{word}s", "{word}es"]
    for (ending, replacement) in [("y", "ies"), ("f", "ves"), ("fe", "ves")] {
      if word.strip_suffix(ending) is some(stem) { plurals.push("{stem}{replacement}") }
    }

    for other in plurals.filter_map(it => find(it)) {
      expect (word, other.dish) == (word, answer.dish)
    }
  }
}

test "foods that only begin with the same word are different dishes" {
  for (short, long, craving) in [
    ("pumpkin", "pumpkinseed", Craving.vegetable),
    ("goat", "goatcheese", :meat),
    ("soy", "soysauce", :grain),
    ("kidney", "kidneybean", :meat),
  ] {
    expect find(long) is not none and dish_of(short) != dish_of(long)
    expect fits(short, craving) and not fits(long, craving)
  }
}

// The words that people leave off the end of a name, and the craving that each one names.
const optional_endings: List<(Text, Craving)> = [
  ("cheese", :cheese), ("sauce", :sauce), ("soup", :soup), ("salad", :cold), ("bean", :grain),
  ("seed", :nut),
]

// This goes by the letters that are typed, so it takes in a name such as "applesauce" too.
test "a name without its ending is the same dish, or doesn't answer the craving that it names" {
  var twice = List<Text>()
  for word, long in answers {
    for (ending, craving) in optional_endings {
      stem = word.strip_suffix(ending) else word.strip_suffix("{ending}s") else continue
      short = find(stem) else continue
      if short.dish != long.dish and short.cravings.has(craving) {
        twice.push("{short.label}, {long.label}")
      }
    }
  }

  expect twice == []
}

test "near twins are separate dishes, and so are a general word and its kinds" {
  for (one, other) in [("prawn", "shrimp"), ("porridge", "oatmeal"), ("pepper", "blackpepper")] {
    expect dish_of(one) is not none and dish_of(other) is not none
    expect dish_of(one) != dish_of(other)
  }
}

test "a longer name or another spelling doesn't make a second dish" {
  for (one, other) in [("pinto", "pintobeans"), ("wings", "chickenwing"), ("pilaf", "pilau")] {
    expect dish_of(one) is not none and dish_of(one) == dish_of(other)
  }
}

test "each name answers just the cravings of the sections that mention its dish" {
  var wanted = Map<Int, Set<Text>>(), heading = ""
  for line in source.lines().filter(it => not it.is_blank() and not it.starts_with("#")) {
    var plain = Text(line)
    for mark in ["=", "(", ")", "~", "+", "-"] { plain = plain.replace(mark, "") }
    if line.starts_with("=") {
      heading = plain
      continue
    }

    for name in plain.replace(" ", "").replace("/", ",").split(',') {
      dish = dish_of(name) else panic("a name in menu.txt isn't an answer")
      for craving in heading.words() { wanted.get_or_insert(dish, Set()).add(craving) }
    }
  }

  for word, answer in answers {
    cravings = Set.of(answer.cravings.map(craving => Text(craving.name)))
    expect (word, wanted.get(answer.dish)) == (word, some(cravings))
  }
}

// A saved go is cut short at a dish that's no longer accepted, so these numbers shouldn't fall.
// Raise them when you add a dish.
test "each craving has as many answers as were published" {
  counts = Craving.all.map(craving => answers.count((_, answer) => answer.cravings.has(craving)))
  expect counts == [
    179, 242, 132, 1093, 437, 230, 212, 620, 220, 87, 279, 186, 194,
    141, 135, 65, 152, 97, 164, 148, 65, 91, 137, 58, 78,
  ]
}
