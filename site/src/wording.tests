import ./rules/evening { Evening }

test "if only another name of a usual is in reach, the chef says which" {
  // A, C, E, N, O, P, R, S and T are lit.
  doughnut = menu.find("doughnut") else panic("not on the menu")
  expect about_usual(Service(Evening(1)), doughnut).text
    == "Doughnut has D, U, G and H dark. The chef says it's in reach for this order, as donut."
}
