import json
import test_tabs { BrowserTab, css, open_tab }
import ./helpers {
  draft, feed_everyone, kept_aside, lit_keys, message, notice, open_game, open_night,
  open_with_save, order, store_save, stored_save, text_of, type_letters, weeks_stars,
}
import ./rules/craving { Craving }
import ./rules/logbook { Entry }

with test_tabs

const published: Str = embed "rules/year.txt"

test "a reload keeps the dishes, the moved plugs and the hints that were used" {
  tab = open_game()
  order(tab, "carrot")
  type_letters(tab, " tl")
  tab.click("Hint (3)")
  tab.reload()
  expect text_of(tab, "header dd") == "1 of 6|6 · chef 28|0 of 3"
  expect lit_keys(tab) == "ACELNOPRS" and text_of(tab, "#moves") == "1 move left"
  expect text_of(tab, ".clue") == "A_P_E" and tab.is_visible("Hint (2)")
}

// This text was saved by the first release, and has a step of every kind.
const first_logbook = """
  \{"latest":1,"evenings":[[1,\{"best_stars":2,"steps":[
    \{"move_plug":[116,120]},"put_plugs_back",\{"move_plug":[116,108]},
    \{"serve":[0,"apple"]},\{"turn_away":1},\{"ask_chef":2}
  ]}]]}
  """

test "a go that the first release saved is picked up where it was left" {
  tab = open_with_save(first_logbook)
  expect text_of(tab, "header dd") == "1 of 6|5 · chef 28|1 of 3" and lit_keys(tab) == "ACELNOPRS"
  expect text_of(tab, "#ticket-3 .clue") == "S_O_E"
  tab.click("Monday, week 1")
  expect tab.count(css("#night-monday .is-earned")) == 2
}

test "an address can name an evening, and one that makes no sense is passed over" {
  expect text_of(open_tab("/?evening=7"), "#fed") == "0 of 16"
  for number in ["0", "365", "-1", "soup", ""] {
    expect text_of(open_tab("/?evening={number}"), "#fed") == "0 of 6"
  }
}

// The rules' own test of the whole year runs as native code. This one runs the page's JavaScript,
// on every 11th evening from the first to the last.
test "a link opens with the published keys, first tickets and chef's takings" {
  set_time_limit(5m)
  tab = open_game()
  lines = published.lines()
  for place in 0..364 by 11 {
    [number, keys, tickets, takings, _] =
      lines[place].split_text(" | ").list() else panic("not five parts")
    cravings = tickets.replace("*", "").words().list().filter_map(name => Craving.from_name(name))
    tab.visit("/?evening={number}")
    expect lit_keys(tab).bytes == keys.upper_ascii().bytes.sorted()
    expect text_of(tab, "header dd") == "0 of {cravings.size}|0 · chef {takings}|0 of 3"
    expect text_of(tab, ".craving, .door li").replace(" ×2", "").lower_ascii()
      == cravings[..6].map(craving => craving.wording.lower_ascii()).join("|")
  }
}

test "two tabs on one evening share it, so a dish can't be served in both" {
  first = open_game()
  second = open_game()
  type_letters(second, "pear")
  order(first, "pear")
  expect text_of(second, "#fed") == "1 of 6" and draft(second) == ""
  order(second, "pear")
  expect message(second) == "You've served the pear tonight already."
}

test "a diner who's served in another tab isn't turned away, and nor is the next one" {
  first = open_game()
  second = open_game()
  second.click("Turn away")
  order(first, "pear")
  second.click("Send them home")
  expect text_of(second, "header dd") == "1 of 6|4 · chef 28|0 of 3"
}

test "tabs on different evenings keep both" {
  monday = open_game()
  tuesday = open_tab("/?evening=2")
  order(monday, "pear")
  tuesday.click("Hint (3)")
  expect text_of(open_tab("/?evening=1"), "#fed") == "1 of 6"
  expect open_tab("/?evening=2").is_visible("Hint (2)")
}

// Tuesday's second step names a table that doesn't exist.
const damaged_logbook = """
  \{"latest":1,"evenings":[[1,\{"best_stars":3,"steps":[]}],
    [2,\{"best_stars":2,"steps":[\{"serve":[0,"pita"]},\{"serve":[7,"mint"]}]}],
    [3,\{"best_stars":1,"steps":[]}]]}
  """

test "a damaged step costs no stars and no earlier step, and the damaged text is kept aside" {
  tab = open_with_save(damaged_logbook)
  expect text_of(tab, "#evening") == "Monday, week 1"
    and weeks_stars(tab) == [3, 2, 1, 0, 0, 0, 0, 0]
  order(tab, "pear")
  tab.reload()
  expect text_of(tab, "#fed") == "1 of 6" and weeks_stars(tab) == [3, 2, 1, 0, 0, 0, 0, 0]
  open_night(tab, :tuesday)
  expect text_of(tab, "header dd") == "1 of 8|4 · chef 44|0 of 3"
  expect kept_aside(tab) == damaged_logbook
}

// The rules' own tests of damage run as native code, and the page has its own reader of JSON.
test "on the page too, a step that's odd JSON costs nothing else" {
  deep = "[".repeat(200) + "]".repeat(200)
  for odd in ["null", "1e999", `"\ud800"`, `{"turn_away":0,"turn_away":1}`, deep] {
    tab = open_with_save(
      damaged_logbook.replace(`{"serve":[7,"mint"]}`, odd),
      address: "/?evening=2",
    )
    expect text_of(tab, "#fed") == "1 of 8" and weeks_stars(tab) == [3, 2, 1, 0, 0, 0, 0, 0]
    tab.close()
  }
}

test "if the last evening played is unreadable, the linked one opens, or else the first" {
  save = `{"latest":999,"evenings":[[2,{"best_stars":2,"steps":[]}]]}`
  for (address, name) in [("/?evening=3", "Wednesday, week 1"), ("/", "Monday, week 1")] {
    tab = open_with_save(save, address: address)
    expect text_of(tab, "#evening") == name and weeks_stars(tab) == [0, 2, 0, 0, 0, 0, 0, 0]
  }
}

test "an entry that names no real evening is left out of the next save, and kept aside" {
  save = `{"latest":1,"evenings":[[365,{"best_stars":2,"steps":[]}]]}`
  tab = open_with_save(save)
  order(tab, "pear")
  expect stored_save(tab)
    == `{"latest":1,"evenings":[[1,{"steps":[{"serve":[0,"pear"]}],"best_stars":0}]]}`
  expect kept_aside(tab) == save
}

test "tabs that are open when the save is damaged all keep what was rescued, and their own play" {
  monday = open_game()
  tuesday = open_tab("/?evening=2")
  store_save(monday, `{"latest": 999`)
  store_save(monday, damaged_logbook)
  expect text_of(tuesday, "#fed") == "1 of 8"
  order(monday, "pear")
  tuesday.click("Hint (3)")
  later = open_tab("/?evening=1")
  expect text_of(later, "#fed") == "1 of 6" and weeks_stars(later) == [3, 2, 1, 0, 0, 0, 0, 0]
  open_night(later, :tuesday)
  expect text_of(later, "#fed") == "1 of 8" and later.is_visible("Hint (2)")
}

test "what was rescued, and the play since, outlast a spell of full storage" {
  tab = open_with_save(damaged_logbook)
  tab.set_storage_full(true)
  order(tab, "pear")
  open_night(tab, :tuesday)
  expect text_of(tab, "#fed") == "1 of 8"
  tab.set_storage_full(false)
  open_night(tab, :monday)
  tab.reload()
  expect text_of(tab, "#fed") == "1 of 6" and weeks_stars(tab) == [3, 2, 1, 0, 0, 0, 0, 0]
  expect kept_aside(tab) == damaged_logbook
}

const some_was_lost = "Some of your saved progress couldn't be read. The rest has been kept."
const all_was_lost = "None of your saved progress could be read, so you're starting afresh."
const go_was_cut = "Only part of your go at this evening could be restored."

test "the page says that some of a save couldn't be read, until it has been saved again" {
  tab = open_with_save(damaged_logbook)
  expect notice(tab) == some_was_lost
  order(tab, "pear")
  expect text_of(tab, "#fed") == "1 of 6" and notice(tab) == some_was_lost
  tab.reload()
  expect notice(tab) == ""
  open_night(tab, :tuesday)
  expect notice(tab) == ""
}

test "the page says that none of a save could be read, and Monday can be played" {
  tab = open_with_save(`{"latest": 999`)
  expect notice(tab) == all_was_lost
  order(tab, "pear")
  expect text_of(tab, "#fed") == "1 of 6"
}

// This was saved while goat was listed as a cheese.
const goat_logbook = """
  \{"latest":41,"evenings":[[41,\{"best_stars":2,"steps":[
    \{"move_plug":[112,103]},\{"move_plug":[108,116]},\{"serve":[0,"goat"]}
  ]}]]}
  """

test "a go that an early release saved with goat for a cheese opens whole again" {
  tab = open_with_save(goat_logbook)
  expect text_of(tab, "aside li") == "Goat cheese 4" and notice(tab) == ""
}

// The same go with a meat that's lit, and that's no cheese's short name.
const roast_logbook = goat_logbook.replace("goat", "roast")

test "the page says that a go was cut short by a dish that's now refused" {
  tab = open_with_save(roast_logbook)
  expect text_of(tab, "#fed") == "0 of 14" and lit_keys(tab) == "ACEGMORST"
  expect text_of(tab, "#moves") == "0 moves left" and notice(tab) == go_was_cut
  expect weeks_stars(tab) == [0, 0, 0, 0, 0, 2, 0, 0]
}

test "a notice goes when it's dismissed, which leaves the order in hand, or with its go" {
  tab = open_with_save(damaged_logbook)
  type_letters(tab, "pear")
  tab.click("Dismiss this notice")
  expect notice(tab) == ""
  tab.press("enter")
  expect text_of(tab, "#fed") == "1 of 6"

  roast = open_with_save(roast_logbook)
  expect notice(roast) == go_was_cut
  open_night(roast, :monday)
  expect notice(roast) == ""
}

test "a tab that has the whole logbook when the text is damaged loses nothing, and says nothing" {
  tab = open_game()
  feed_everyone(tab, "pea")
  tab.click("On to Tuesday")
  store_save(tab, `{"latest": 999`)
  expect notice(tab) == ""
  order(tab, "pita")
  tab.reload()
  expect text_of(tab, "#fed") == "1 of 8" and weeks_stars(tab) == [2, 0, 0, 0, 0, 0, 0, 0]
}

type Arrival = link | last_played | weeks_list | on_to | other_tab

// Reaches Tuesday in a new browser, with these steps saved for it and with Monday finished.
fn arrive_at_tuesday(way: Arrival, steps: List<Step>, is_damaged: Bool) -> BrowserTab {
  monday = Entry { steps: [:turn_away(0), :turn_away(1), :turn_away(2)] }
  var book = Logbook { latest: if way == :last_played { 2 } else { 1 } }
  book.evenings[1] = monday
  book.evenings[2] = Entry { steps }
  if is_damaged { book.evenings[0] = monday }
  save = json.encode(book)

  tab = open_game(
    address: if way is :link | :other_tab { "/?evening=2" } else { "/" },
    browser: "{way.name} {save}",
  )
  store_save(tab, save)
  if way != :other_tab { tab.reload() }
  match way {
    :link | :last_played | :other_tab => {}
    :weeks_list => open_night(tab, :tuesday)
    :on_to => tab.click("On to Tuesday")
  }

  tab
}

test "however an evening is reached, there's a notice just when something was lost" {
  set_time_limit(5m)
  kept: List<Step> = [:ask_chef(1), :ask_chef(1), :ask_chef(2), :serve(0, "pita")]
  refused: List<Step> = [:serve(1, "parrot"), :serve(2, "peas"), :move_plug('x', 'y'), :ask_chef(0)]
  for way in Arrival.all {
    for (steps, said) in [(kept, "")] + refused.map(step => (kept + [step], go_was_cut)) {
      tab = arrive_at_tuesday(way, steps, false)
      expect (way, text_of(tab, "#fed"), notice(tab)) == (way, "1 of 8", said)
      tab.close()
    }
  }

  for way in [Arrival.link, :last_played, :other_tab] {
    tab = arrive_at_tuesday(way, kept + refused, true)
    expect (way, notice(tab)) == (way, "{some_was_lost}|{go_was_cut}")
    tab.close()
  }
}

test "the game goes on if the save is unreadable, or the storage is full" {
  tab = open_with_save(`{"latest": 999`)
  tab.set_storage_full(true)
  order(tab, "pear")
  order(tab, "carrot")
  expect text_of(tab, "#fed") == "2 of 6"
}

// No table takes "corm", which stands for a dish that only a later release has.
const later_release_save = """
  \{"latest":1,"evenings":[[1,\{"steps":[
    \{"serve":[0,"pear"]},\{"serve":[1,"corm"]},\{"serve":[2,"tart"]}
  ],"best_stars":0}]]}
  """

test "a tab that has all it can restore of another tab's go still says that it's cut short, once" {
  tab = open_game()
  order(tab, "pear")
  store_save(tab, later_release_save)
  expect notice(tab) == go_was_cut and text_of(tab, "header dd") == "1 of 6|4 · chef 28|0 of 3"
  tab.click("Dismiss this notice")
  store_save(
    tab,
    later_release_save.replace("0}]]}", `0}],[2,{"steps":[{"ask_chef":0}],"best_stars":0}]]}`),
  )
  expect notice(tab) == ""
  order(tab, "carrot")
  tab.reload()
  expect notice(tab) == "" and text_of(tab, "header dd") == "2 of 6|10 · chef 28|0 of 3"
}

const monday_words: List<Text> = ["pear", "carrot", "tart"]

fn monday_steps(dishes: Int) -> List<Step> {
  List.filled_by(dishes, table => Step.serve(table, monday_words[table]))
}

// The other tab's go has some of Monday's dishes, and then some steps that this page refuses.
type Dishes = Int where 0 <= it <= 3
type Refused = Int where 0 <= it <= 2
type Happening = serve_here | dismiss | other_evening_saved | go_saved(Dishes, Refused)

test "whatever two tabs do, each go that's cut short brings up the notice, and just once" (
  first: Dishes,
  happenings: List<Happening>,
) {
  set_time_limit(5m)
  tab = open_game(address: "/?evening=1")
  for word in monday_words[..first] { order(tab, word) }
  var fed: Int = first, monday = monday_steps(first), tuesday = List<Step>(), is_shown = false
  for happening in happenings.first_items(12) {
    match happening {
      :serve_here => {
        order(tab, monday_words.get(fed) else continue)
        fed += 1
        monday = monday_steps(fed)
      }
      :dismiss => {
        if is_shown { tab.click("Dismiss this notice") }
        is_shown = false
      }
      :other_evening_saved => tuesday.push(:put_plugs_back)
      :go_saved(dishes, refused) => {
        theirs = monday_steps(dishes) + List.filled(refused, Step.serve(1, "corm"))
        if theirs != monday { is_shown = refused > 0 or (is_shown and dishes == fed) }
        fed = dishes
        monday = theirs
      }
    }

    if happening is :other_evening_saved | :go_saved(_, _) {
      store_save(tab, save_of(monday, tuesday))
    }

    expect text_of(tab, "#fed") == "{fed} of 6"
    expect notice(tab) == if is_shown { go_was_cut } else { "" }
  }
}

fn save_of(monday: List<Step>, tuesday: List<Step>) -> Text {
  var book = Logbook {}
  book.evenings[1] = Entry { steps: monday }
  book.evenings[2] = Entry { steps: tuesday }
  json.encode(book)
}

test "a tab that missed another's save takes it up, and cuts nothing short without a notice" {
  set_time_limit(5m)
  (here, dishes) = (each(0..4), each(0..4))
  (is_cut, is_opening_it) = (each(false, true), each(false, true))
  tab = open_game(address: "/?evening=1")
  for word in monday_words[..here] { order(tab, word) }
  if is_opening_it { open_night(tab, :wednesday) }
  theirs = monday_steps(dishes) + List.filled(Int(is_cut), Step.serve(1, "corm"))
  store_save(tab, save_of(theirs, []), is_heard: false)
  if is_opening_it { open_night(tab, :monday) } else { type_letters(tab, " cz") }
  expect text_of(tab, "#fed") == "{dishes} of 6"
  expect notice(tab) == if is_cut { go_was_cut } else { "" }
  keys = lit_keys(tab)
  tab.reload()
  expect text_of(tab, "#fed") == "{dishes} of 6" and lit_keys(tab) == keys
}

test "a missed save of another evening costs no step here, and is kept" {
  tab = open_game(address: "/?evening=1")
  tuesday = `[2,{"steps":[{"serve":[0,"pita"]}],"best_stars":2}]`
  store_save(tab, "\{\"latest\":2,\"evenings\":[{tuesday}]}", is_heard: false)
  order(tab, "carrot")
  expect message(tab).starts_with("Table 2 paid 6 for the carrot.")
  monday = `[1,{"steps":[{"serve":[1,"carrot"]}],"best_stars":0}]`
  expect stored_save(tab) == "\{\"latest\":1,\"evenings\":[{tuesday},{monday}]}"
}

test "a missed save takes the place of a plug move, which the pad still reports" {
  tab = open_game(address: "/?evening=1")
  store_save(tab, save_of(monday_steps(1), []), is_heard: false)
  type_letters(tab, " cz")
  expect lit_keys(tab) == "ACENOPRST" and text_of(tab, "#fed") == "1 of 6"
  expect message(tab) == "Z is lit and C is dark, with 2 moves left."
}

test "a missed save of the very step that's taken here leaves the order in hand" {
  tab = open_game(address: "/?evening=1")
  type_letters(tab, "pear")
  store_save(tab, save_of([:ask_chef(0)], []), is_heard: false)
  tab.click("Hint (3)")
  expect draft(tab) == "PEAR" and tab.is_visible("Hint (2)")
}

test "a missed save takes the place of a restart" {
  tab = open_game(address: "/?evening=1")
  order(tab, "pear")
  store_save(tab, save_of(monday_steps(2), []), is_heard: false)
  for label in ["Monday, week 1", "Restart this evening", "Start again"] { tab.click(label) }
  expect text_of(tab, "#fed") == "2 of 6" and notice(tab) == ""
}

test "opening a go that's cut short says so, even if a missed save has played on from the cut" {
  tab = open_with_save(later_release_save, address: "/?evening=2")
  store_save(tab, save_of(monday_steps(2), []), is_heard: false)
  open_night(tab, :monday)
  expect text_of(tab, "#fed") == "2 of 6" and notice(tab) == go_was_cut
}

test "opening a go that's cut short makes that final" {
  tab = open_with_save(later_release_save, address: "/?evening=2")
  open_night(tab, :monday)
  expect notice(tab) == go_was_cut
  expect stored_save(tab)
    == `{"latest":1,"evenings":[[1,{"steps":[{"serve":[0,"pear"]}],"best_stars":0}]]}`
}
