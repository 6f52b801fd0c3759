// Leaving a go and coming back to it, and starting one again.
import test_tabs { BrowserTab, css }
import ./helpers {
  close_early, draft, feed_everyone, open_game, open_night, order, stored_save, text_of,
  type_letters, weeks_stars,
}
import ./rules/calendar { Night }

with test_tabs

test "restarting an unfinished go asks first" {
  tab = open_game()
  order(tab, "pear")
  tab.click("Monday, week 1")
  tab.click("Restart this evening")
  expect tab.is_visible("Restart Monday, week 1?")
  tab.click("Keep this go")
  expect text_of(tab, "header dd") == "1 of 6|4 · chef 28|0 of 3"
  tab.click("Restart this evening")
  tab.click("Start again")
  expect text_of(tab, "header dd") == "0 of 6|0 · chef 28|0 of 3" and tab.is_focused(css("#order"))
}

test "a finished evening shows its bill when it's picked, until it's played again" {
  tab = open_game()
  feed_everyone(tab, "carrot")
  tab.click("On to Tuesday")
  open_night(tab, :monday)
  expect text_of(tab, "#totals") == "You took 30 coins, and the chef's plan takes 28."
  tab.click("Play it again")
  expect text_of(tab, "#fed") == "0 of 6" and weeks_stars(tab) == [3, 0, 0, 0, 0, 0, 0, 0]
}

type Ending = unfinished | closed_early | everyone_fed

fn play_monday(tab: BrowserTab, ending: Ending) {
  match ending {
    :unfinished => order(tab, "pear")
    :closed_early => close_early(tab)
    :everyone_fed => feed_everyone(tab, "pea")
  }
}

test "however a go stands, leaving it and coming back shows what its link does" {
  set_time_limit(2m)
  for ending in Ending.all {
    tab = open_game(address: "/?evening=1", browser: ending.name)
    play_monday(tab, ending)
    tab.reload()
    linked = tab.screen()
    for away in [Night.monday, :tuesday] {
      open_night(tab, away)
      open_night(tab, :monday)
      expect (ending, tab.screen()) == (ending, linked)
    }
  }
}

test "going on to a finished evening shows its bill, and an extra Enter doesn't skip it" {
  tab = open_game(address: "/?evening=2")
  close_early(tab)
  bill = tab.screen()
  open_night(tab, :monday)
  feed_everyone(tab, "pea")
  tab.click("On to Tuesday")
  tab.press("enter")
  expect tab.screen() == bill and tab.is_focused(css("#headline"))
}

test "restarting asks just when the go is unfinished, and a no leaves even the order in hand" {
  for ending in Ending.all {
    tab = open_game(browser: ending.name)
    play_monday(tab, ending)
    type_letters(tab, "lemon")
    tab.click("Monday, week 1")
    before = (tab.screen(), stored_save(tab))
    tab.click("Restart this evening")
    expect tab.is_visible("Start again") == (ending == :unfinished)
    if ending == :unfinished {
      tab.press("escape")
      expect (tab.screen(), stored_save(tab)) == before

      // The focus starts on declining, so a second Enter does no harm either.
      tab.press_in("Restart this evening", "enter")
      tab.press("enter")
      tab.click("Back to work")
      expect text_of(tab, "#fed") == "1 of 6" and draft(tab) == "LEMON"
    } else {
      expect text_of(tab, "header dd") == "0 of 6|0 · chef 28|0 of 3"
    }
  }
}
