import test_tabs { open_tab }
import ./helpers { draft, message, open_game, order, text_of, type_letters }
import ./rules/evening { Evening }
import ./rules/helpers as rule_helpers { after_moves, first_evening, on_menu }

test "if only another name of a usual is in reach, the chef says which" {
  // A, C, E, N, O, P, R, S and T are lit.
  doughnut = on_menu("doughnut")
  expect about_usual(first_evening(), doughnut).text
    == "Doughnut: D, U, G and H dark. The chef says that dish is in reach for this order, as donut."
}

fn letters_named(sentence: Str) -> List<u8> {
  words = sentence.replace(",", "").replace(".", "").words().list().map(word => Text(word))
  words.filter(word => word.size == 1 and word[0] is 'A'..='Z').map(word => word.lower_ascii()[0])
}

test "wherever the plugs have moved, the letters named for a dish are just its dark ones" (
  number: EveningNumber,
  moves: List<(u8, Letter)>,
) {
  set_time_limit(120s)
  service = after_moves(number, moves)
  lit = service.kitchen.wiring.plugs.map(plug => u8(plug))
  for word, answer in menu.answers {
    dark = Set.of(word.bytes).keys().filter(letter => not lit.has(letter))
    expect (word, letters_named(about_letters(answer, service.kitchen.wiring))) == (word, dark)

    // No plugs could light a longer name, and the pad says that instead.
    verdict = advice.judge(service, word, none)
    if verdict is :out_of_reach(_) | :needs_plugs(_, _, _) and Set.of(word.bytes).size <= 9 {
      expect (word, letters_named(refusal(service, word, verdict).text)) == (word, dark)
    }
  }
}

// Everything that the page can say of a dish by name.
fn sentences_about(answer: Answer, service: Service) -> List<Text> {
  diner = service.seated[0]
  verdicts: List<Verdict> = [
    :already_served(answer, answer),
    :kept(answer),
    :unwanted(answer),
    :out_of_reach(answer),
    :needs_plugs(answer, diner, ['x', 'y']),
    :ready(answer, diner),
  ]

  verdicts.map(verdict => explain(service, answer.word, verdict)) + [
    not_for_them(service, answer.word, diner).text,
    about_usual(service, answer).text,
    about_last_order(service, answer).text,
  ]
}

// The only verbs that may be singular or plural, each with a subject that isn't the dish's name.
const other_subjects: List<Text> = [
  "no table wants", "that dish counts", "that dish is", "the chef says", "there are",
]

// Any other word that ends in "s" is taken for a singular verb, so a new one has to be looked at.
fn must_agree(word: Str) -> Bool {
  if word is "as" | "this" | "coins" | "letters" | "plugs" | "noodles" { return false }
  word.size > 1 and word.ends_with("s")
    or word is "are" | "were" | "it" | "they" | "them" | "isn't" | "hasn't" | "doesn't"
}

test "no sentence has a word that must agree with the dish that it names" {
  set_time_limit(120s)
  var service = Service(Evening(2)), wrong = Set<Text>()
  service.serve(0, on_menu("pita"))
  for _, answer in menu.answers {
    names = menu.names_of(answer.dish).map(name => name.label).join(" ").words().list()
    for sentence in sentences_about(answer, service) {
      var rest = sentence.lower_ascii()
      for phrase in other_subjects { rest = rest.replace(phrase, "") }
      for mark in [",", ".", ":"] { rest = rest.replace(mark, "") }
      for word in rest.words() {
        if must_agree(word) and not names.has(word) { wrong.add(word) }
      }
    }
  }

  expect wrong.keys().sorted() == []
}

test "the first evening gives a tip after each of its first three orders" with test_tabs {
  tab = open_game(address: "/?evening=1")
  order(tab, "pear")
  for (word, said) in [
    ("carrot", "Table 2 paid 6 for the carrot. Each order burns the other tables' candles down."),
    ("tart", "Table 3 paid 4 for the tart. Longer names pay more, and critics pay double."),
    ("tea", "Table 1 paid 3 for the tea."),
  ] {
    order(tab, word)
    expect message(tab) == said
  }
}

test "the welcome's suggestion works, and later evenings have no welcome" with test_tabs {
  tab = open_game()
  expect message(tab).ends_with("Try PEAR.")
  order(tab, "pear")
  expect text_of(tab, "#fed") == "1 of 6"
  expect message(open_tab("/?evening=2")) == "Name a dish for any ticket, using the lit keys."
}

test "each kind of mistake is explained, and costs nothing" with test_tabs {
  tab = open_game()
  order(tab, "peas")
  for (word, reason) in [
    ("parrot", "“Parrot” isn't on the menu."),
    ("peas", "You've served the peas tonight already."),
    ("pea", "You've served the pea tonight already, as peas."),
    (
      "port",
      "No table wants port. That dish counts as a drink from the bar, a drink and something cold.",
    ),
    ("kiwi", "Kiwi would need K, I and W lit. That dish is out of reach for this order."),
    (
      "passion fruit",
      "Passion fruit would need 10 different letters, and there are only nine plugs.",
    ),
  ] {
    order(tab, word)
    expect message(tab) == reason
    tab.press("escape")
  }

  expect text_of(tab, "header dd") == "1 of 6|4 · chef 28|0 of 3" and draft(tab) == ""
}

test "a dish that's out of reach is refused with the letters that are dark now" with test_tabs {
  tab = open_game()
  order(tab, " ch nl" + "lychee")
  expect message(tab) == "Lychee would need Y and C lit. That dish is out of reach for this order."
  tab.click("Put back")
  tab.press("enter")
  expect message(tab)
    == "Lychee would need L, Y and H lit. That dish is out of reach for this order."
}

test "the pad's sentences read right for one pea and for several" with test_tabs {
  for (word, pay) in [
    ("peas", "Peas for table 2 will pay 4"),
    ("pea", "Pea for table 2 will pay 3"),
  ] {
    tab = open_game(browser: word)
    type_letters(tab, word)
    expect message(tab) == "{pay} coins."
    tab.press("enter")
    order(tab, word)
    expect message(tab) == "You've served the {word} tonight already."
    tab.press("escape")
    order(tab, "blueberries")
    expect message(tab)
      == "Blueberries would need B, L, U and I lit. That dish is out of reach for this order."
  }

  for name in ["Croissants", "Croissant"] {
    tab = open_game(address: "/?club=1")
    order(tab, name.lower_ascii())
    expect message(tab) == "{name} must be kept for a regular."
  }
}
