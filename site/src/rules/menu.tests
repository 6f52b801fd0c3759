fn dish_of(word: Str) -> Int? { find(word)?.dish }

fn fits(word: Str, craving: Craving) -> Bool { find(word)?.cravings.has(craving) else false }

test "a dish answers the cravings of every section that it's in" {
  menu = parse("= fish (hot)\ncod, eel\n= fried\n~ cod")
  expect menu.get("cod")?.cravings == [Craving.fish, :hot, :fried]
  expect menu.get("cod")?.classic_for == [Craving.fish]
  expect menu.get("eel")?.cravings == [Craving.fish, :hot]
}

test "plurals and other names are the same dish" {
  for (one, other) in [("cherry", "cherries"), ("peach", "peaches"), ("aubergine", "eggplants")] {
    expect dish_of(one) is not none and dish_of(one) == dish_of(other)
  }

  expect dish_of("pea") != dish_of("pear")
}

test "a name of several words is typed without its spaces" {
  expect find("icecream")?.label == "ice cream"
  expect find("ice cream") is none and find("") is none
}

test "everyday answers are accepted, and wrong ones aren't" {
  expect fits("pear", :fruit) and fits("tea", :hot) and fits("tea", :drink) and fits("cod", :fish)
  expect fits("tomato", :fruit) and fits("tomato", :vegetable) and fits("chilli", :hot)
  expect not fits("pear", :fish) and not fits("prawn", :fish) and not fits("sorbet", :hot)
}

test "every answer is 3 to 16 plain letters" {
  for word, answer in answers {
    expect word == answer.word and 3 <= word.size <= 16 and word.bytes.all(c => c is 'a'..='z')
  }
}

test "every craving has plenty of answers" (craving: Craving) {
  expect answers.count((_, answer) => answer.classic_for.has(craving)) >= 12
  expect answers.count((_, answer) => answer.cravings.has(craving)) >= 40
}
