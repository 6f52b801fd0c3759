import ./rules/evening { Evening }

test "if only another name of a usual is in reach, the chef says which" {
  // A, C, E, N, O, P, R, S and T are lit.
  doughnut = menu.find("doughnut") else panic("not on the menu")
  expect about_usual(Service(Evening(1)), doughnut).text
    == "Doughnut has D, U, G and H dark. The chef says it's in reach for this order, as donut."
}

fn letters_named(sentence: Str) -> List<u8> {
  words = sentence.replace(",", "").replace(".", "").words().list().map(word => Text(word))
  words.filter(word => word.size == 1 and word[0] is 'A'..='Z').map(word => word.lower_ascii()[0])
}

test "wherever the plugs have moved, the letters named for a dish are just its dark ones" (
  number: EveningNumber,
  moves: List<(u8, Letter)>,
) {
  set_time_limit(120s)
  var service = Service(Evening(number))
  for (plug, to) in moves {
    service.move_plug(service.kitchen.wiring.plugs[plug % 9], to) catch _ { continue }
  }

  lit = service.kitchen.wiring.plugs.map(plug => u8(plug))
  for word, answer in menu.answers {
    dark = Set.of(word.bytes).keys().filter(letter => not lit.has(letter))
    expect (word, letters_named(about_letters(answer, service.kitchen.wiring))) == (word, dark)

    // No plugs could light a longer name, and the pad says that instead.
    verdict = advice.judge(service, word, none)
    if verdict is :out_of_reach(_) | :needs_plugs(_, _, _) and Set.of(word.bytes).size <= 9 {
      expect (word, letters_named(refusal(service, word, verdict).text)) == (word, dark)
    }
  }
}
