// Getting to a supper club, finishing one, and saving one.
import test_tabs { BrowserTab, css, open_tab }
import ./helpers {
  close_early, first_club, lit_keys, notice, open_game, open_night, open_with_save, order,
  serve_courses, text_of, type_letters, weeks_stars,
}

with test_tabs

test "week 1's plan feeds all twelve, and its bill has the moves, the link and the way on" {
  set_time_limit(5m)
  tab = open_game(address: "/?club=1")
  expect lit_keys(tab) == "ACENOPRST"
  serve_courses(tab, first_club)
  expect text_of(tab, "header dd") == "12 of 12|92 · chef 92|0 of 3"
  expect tab.texts(css(".is-ticket")) == [
    "A fruit", "Something hot", "A fish", "A regular", "A herb or spice ×2", "Some meat",
    "Something Italian", "A regular", "Something sweet", "A vegetable ×2", "A drink", "A regular",
  ]
  expect tab.texts(css(".chef-moves")) == [
    "S to I, N to L", "O to H, R to U", "C to B", "no moves", "U to S, H to O", "P to C, E to N",
    "L to R", "no moves", "C to E, I to H", "S to D", "B to W", "R to Y",
  ]
  expect text_of(tab, ".is-chef_dish") == text_of(tab, ".is-dish")
  expect text_of(tab, ".is-regular.is-chef_dish") == "Halibut|Croissant|Honeydew"
  expect text_of(tab, ".is-chef_coins") == "7|5|7|7|10|5|7|9|6|16|5|8"
  tab.click("Copy result")
  [title, score, link] = (tab.copied() else "").lines() else panic("not three lines")
  expect title == "Nine Keys Still Lit: Supper club, week 1"
  expect score == "★★★ 12 of 12 fed, 92 coins" and link.ends_with(".test/?club=1")
  expect weeks_stars(tab) == [0, 0, 0, 0, 0, 0, 0, 3]
  tab.click("On to week 2's supper club")
  expect text_of(tab, "#evening") == "Supper club, week 2" and tab.address().ends_with("/?club=2")
  expect text_of(tab, "#fed") == "0 of 12" and weeks_stars(tab).sum() == 0
}

test "a link names a club, unless it makes no sense or a valid evening wins" {
  tab = open_game()
  for (query, name) in [
    ("club=52", "Supper club, week 52"),
    ("club=0", "Monday, week 1"),
    ("club=53", "Monday, week 1"),
    ("club=-998", "Monday, week 1"),
    ("club=soup", "Monday, week 1"),
    ("evening=365", "Monday, week 1"),
    ("evening=1001", "Monday, week 1"),
    ("evening=2&club=1", "Tuesday, week 1"),
    ("club=1&evening=2", "Tuesday, week 1"),
    ("evening=365&club=3", "Supper club, week 3"),
  ] {
    tab.visit("/?{query}")
    expect (query, text_of(tab, "#evening")) == (query, name)
  }
}

test "Sunday's bill also offers its week's club, and the last club leads nowhere" {
  set_time_limit(2m)
  tab = open_game()
  for (query, ways_on) in [
    ("evening=13", "On to Sunday|"),
    ("evening=364", "This week's supper club|"),
    ("club=52", ""),
    ("evening=14", "On to Monday|This week's supper club|"),
  ] {
    tab.visit("/?{query}")
    close_early(tab)
    expect text_of(tab, ".choices button") == "{ways_on}Play it again|Copy result"
  }

  tab.click("This week's supper club")
  expect text_of(tab, "#evening") == "Supper club, week 2"
}

// This was saved before there were clubs.
const earlier_logbook = `{"latest":2,"evenings":[[1,{"steps":[],"best_stars":3}],`
  + `[2,{"steps":[{"serve":[0,"pita"]}],"best_stars":0}]]}`

test "a save from before the clubs opens whole, and gains a club's go" {
  tab = open_with_save(earlier_logbook)
  expect tab.count(css("#notice")) == 0
  open_night(tab, :club)
  order(tab, "pear")
  tab.visit("/")
  expect text_of(tab, "#evening") == "Supper club, week 1" and text_of(tab, "#fed") == "1 of 12"
  expect tab.count(css("#notice")) == 0 and weeks_stars(tab) == [3, 0, 0, 0, 0, 0, 0, 0]
  open_night(tab, :tuesday)
  expect text_of(tab, "#fed") == "1 of 8"
}

test "two tabs share a club's go, and restarting it asks first" {
  first = open_game(address: "/?club=1")
  second = open_tab("/?club=1")
  monday = open_tab("/?evening=1")
  order(first, "pear")
  type_letters(second, " si")
  expect text_of(second, "#fed") == "1 of 12" and lit_keys(first) == "ACEINOPRT"
  expect text_of(monday, "#fed") == "0 of 6"
  second.click("Supper club, week 1")
  second.click("Restart this evening")
  expect second.is_visible("Restart Supper club, week 1?")
  second.click("Start again")
  expect text_of(first, "#fed") == "0 of 12"
}

test "a club's damaged go keeps its stars and its earlier steps, with a notice" {
  tab = open_with_save(
    `{"latest":1001,"evenings":[[1001,{"steps":[{"serve":[0,"pear"]},7],"best_stars":2}]]}`
  )
  expect notice(tab).starts_with("Some of your saved progress couldn't be read.")
  expect text_of(tab, "#fed") == "1 of 12" and weeks_stars(tab) == [0, 0, 0, 0, 0, 0, 0, 2]
}

test "a club opens by saying to move plugs ahead, and the help explains regulars" {
  tab = open_game(address: "/?club=9")
  expect text_of(tab, ".message").ends_with("move plugs ahead for them.")
  tab.click("How to play")
  expect tab.is_visible("At the supper club, regulars want their usual.")
}

test "the last club's bill says that it closed early, and that it was the last" {
  tab = open_game(address: "/?club=52")
  close_early(tab)
  expect text_of(tab, "#headline") == "Closed early"
  expect text_of(tab, "#remark")
    == "Too many left hungry, and word got around. The chef's plan shows one way through."
  expect text_of(tab, ".choices p") == "That was the year's last supper club."
}
