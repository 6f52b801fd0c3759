import ./helpers { on_menu }

// The year as it was first published. A link promises a friend the same evening, and a saved go is
// replayed against it, so a change that alters a line here breaks links and saves that people have.
const published: Str = embed "year.txt"

fn written(ticket: Ticket) -> Text {
  name = if ticket.want is :craving(craving) { craving.name } else { "regular" }
  "{name}{if ticket.is_critic { "*" } else { "" }}"
}

// An evening's number, its opening keys, its tickets with "*" for a critic, and the chef's takings
// and dishes.
fn summary(evening: Evening) -> Text {
  keys = evening.plan.opening.plugs.map(plug => "{Char(plug)}").join("")
  tickets = evening.tickets.map(written)
  dishes = List.filled_by(tickets.size, ticket => Text(evening.chef_answer(ticket).word)).join(" ")
  "{evening.number} | {keys} | {tickets.join(" ")} | {evening.chef_takings()} | {dishes}"
}

test "every evening has the keys, the tickets and the chef's dishes that were published" {
  set_time_limit(120s)
  lines = published.lines()
  expect lines.size == 364
  for place, line in lines { expect summary(Evening(place + 1)) == line }
}

test "every evening of the year has its full number of tickets" {
  set_time_limit(120s)
  for number in 1..=364 {
    expect Evening(number).tickets.size == [6, 8, 10, 12, 13, 14, 16][(number - 1) % 7]
  }
}

test "an evening is the same each time, and differs from next week's" {
  expect Evening(3) == Evening(3)
  expect Evening(3).tickets != Evening(10).tickets
}

test "no craving comes up twice in an evening" {
  set_time_limit(120s)
  for number in 1..=364 {
    tickets = Evening(number).tickets
    expect Set.of(tickets.map(ticket => ticket.want)).size == tickets.size
  }
}

test "a diner pays a coin a letter, and a critic pays double" {
  ice_cream = on_menu("icecream")
  expect Ticket { want: :craving(:cold), is_critic: false }.price(ice_cream) == 8
  expect Ticket { want: :craving(:cold), is_critic: true }.price(ice_cream) == 16
}

test "a regular takes their usual under any of its names and nothing else, for a coin a letter" {
  doughnut = on_menu("doughnut")
  ticket = Ticket { want: :usual(doughnut), is_critic: false }
  taken = menu.answers.values().filter(answer => ticket.accepts(answer))
  expect taken.map(answer => "{answer.word} {ticket.price(answer)}")
    == ["doughnut 8", "doughnuts 9", "donut 5", "donuts 6"]
}

// The words that a ticket takes though the menu doesn't list them for it, each with its full name.
fn short_names_at(want: Want) -> List<Text> {
  ticket = Ticket { want, is_critic: false }
  var found = List<Text>()
  for word in Set.of(menu.answers.keys() + menu.short_names.map(name => name.word)) {
    meant = ticket.meaning_of(word)
    if meant == menu.find(word) { continue }
    answer = meant else panic("a word has lost its meaning")
    expect ticket.accepts(answer) and answer.word == word
    expect answer.dish == menu.find(answer.label.replace(" ", ""))?.dish
    found.push("{word}: {answer.label}")
  }

  found.sorted()
}

test "just these short names are taken, and only at the ticket that names the missing word" {
  for craving in Craving.all {
    names: List<Text> = match craving {
      :soup => [
        "chicken: chicken soup", "fish: fish soup", "leek: leek soup", "lentil: lentil soup",
        "mushroom: mushroom soup", "noodle: noodle soup", "onion: onion soup", "pea: pea soup",
        "potato: potato soup", "tomato: tomato soup",
      ]
      :sauce => [
        "apple: applesauce", "brown: brown sauce", "cheese: cheese sauce", "chili: chili sauce",
        "cranberry: cranberry sauce", "fish: fish sauce", "hot: hot sauce", "mint: mint sauce",
        "oyster: oyster sauce", "soy: soy sauce", "tomato: tomato sauce", "white: white sauce",
      ]
      :cheese => ["cream: cream cheese", "goat: goat cheese", "string: string cheese"]
      :grain => [
        "black: black bean", "broad: broad bean", "butter: butter bean", "green: green bean",
        "kidney: kidney bean", "navy: navy bean", "runner: runner bean", "string: string bean",
      ]
      else => []
    }

    expect short_names_at(:craving(craving)) == names
  }
}

test "a regular takes no short name, even of their usual" {
  for word in ["kidneybean", "blackbean", "cranberry"] {
    usual = on_menu(word)
    expect short_names_at(:usual(usual)) == []
  }
}
