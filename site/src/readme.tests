import test_tabs
import ./helpers { lit_keys, message, open_game, text_of, type_letters }

with test_tabs

const readme: Str = embed "../../README.md"

test "the example in README.md runs as shown, and moves a plug" {
  tab = open_game(address: "/?evening=1")
  expect lit_keys(tab) == "ACENOPRST"
  expect text_of(tab, ".craving") == "A fruit|A vegetable|Something sweet"
  (_, some(rest)) = readme.cut_text("| You type | The pad says |\n|-|-|\n") else panic("no example")
  for row in rest.cut_text("\n\n").0.lines() {
    [_, keys, said, _] = row.split('|').list().map(it => it.trim()) else panic("not two columns")
    if keys == "Enter" { tab.press("enter") } else { type_letters(tab, keys.lower_ascii()) }
    expect message(tab) == said
  }

  expect lit_keys(tab) == "ACELOPRST" and text_of(tab, "#fed") == "2 of 6"
}
