test "every evening of the year has its full number of tickets" {
  set_time_limit(120s)
  for number in 1..=364 {
    expect Evening(number).tickets.size == [6, 8, 10, 12, 13, 14, 16][(number - 1) % 7]
  }
}

test "an evening is the same each time, and differs from next week's" {
  expect Evening(3) == Evening(3)
  expect Evening(3).tickets != Evening(10).tickets
}

test "no craving comes up twice in an evening" {
  for number in 1..=28 {
    tickets = Evening(number).tickets
    expect Set.of(tickets.map(ticket => ticket.craving)).size == tickets.size
  }
}

test "a diner pays a coin a letter, and a critic pays double" {
  ice_cream = menu.find("icecream") else panic("not on the menu")
  expect Ticket { craving: :cold, is_critic: false }.price(ice_cream) == 8
  expect Ticket { craving: :cold, is_critic: true }.price(ice_cream) == 16
}
