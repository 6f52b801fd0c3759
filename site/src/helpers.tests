// Steps and questions that the page tests share.
//
// Most of them play the first evening. It opens with A, C, E, N, O, P, R, S and T lit, and its
// tickets are for a fruit, a vegetable, something sweet, something hot, a fish for a critic, and
// some meat.
import test_tabs { BrowserTab, css, open_blank_tab }
import ./rules/calendar { Night }
import ./rules/evening { Evening }

// The sound is off, so that a test can run in the simulated browser, which has no audio.
pub fn open_game(address: Str = "/", browser: Str = "tab") -> BrowserTab {
  tab = open_blank_tab(browser: browser)
  tab.store(:local, "nine-keys-muted", "true")
  tab.visit(address)
  tab
}

// The first evening, on a phone's touch screen.
pub fn open_phone() -> BrowserTab {
  tab = open_blank_tab()
  tab.add_touch_screen()
  tab.resize(390, 800)
  tab.store(:local, "nine-keys-muted", "true")
  tab.visit("/?evening=1")
  tab
}

// This is apart from the page's own constant, since a change to that would lose everyone's save.
const save_key = "nine-keys-logbook"

// Writes the save as another tab would. A tab that's frozen doesn't hear of that.
pub fn store_save(tab: BrowserTab, save: Str, is_heard: Bool = true) {
  tab.store(:local, save_key, save, is_heard: is_heard)
}

pub fn stored_save(tab: BrowserTab) -> Text? { tab.stored(:local, save_key) }

// The text of a damaged save, once it has been saved over.
pub fn kept_aside(tab: BrowserTab) -> Text? { tab.stored(:local, "{save_key}.unread") }

pub fn open_with_save(save: Str, address: Str = "/") -> BrowserTab {
  tab = open_game(address: address)
  store_save(tab, save)
  tab.reload()
  tab
}

pub fn type_letters(tab: BrowserTab, letters: Str) {
  for letter in letters.chars {
    tab.press(if letter == ' ' { "space" } else { "{letter}" })
  }
}

pub fn order(tab: BrowserTab, word: Str) {
  type_letters(tab, word)
  tab.press("enter")
}

pub fn pick_table(tab: BrowserTab, number: Int) { tab.click(css("#ticket-{number}")) }

pub fn text_of(tab: BrowserTab, selector: Str) -> Text { tab.texts(css(selector)).join("|") }

pub fn message(tab: BrowserTab) -> Text { text_of(tab, ".message") }

pub fn notice(tab: BrowserTab) -> Text { text_of(tab, "#notice p") }

pub fn draft(tab: BrowserTab) -> Text { tab.texts(css("#order .letter")).join("") }

pub fn lit_keys(tab: BrowserTab) -> Text { tab.texts(css(".key.is-lit")).sorted().join("") }

// Feeds all six of the first evening's diners. That takes 24 coins, and whatever the vegetable
// pays.
pub fn feed_everyone(tab: BrowserTab, vegetable: Str) {
  for word in ["pear", vegetable, "tart", "tea", "carp", "capon"] { order(tab, word) }
}

pub fn turn_away(tab: BrowserTab) {
  tab.click("Turn away")
  tab.click("Send them home")
}

pub fn close_early(tab: BrowserTab) {
  for _ in 0..3 { turn_away(tab) }
}

// The stars that the week's list shows, from Monday to the club.
pub fn weeks_stars(tab: BrowserTab) -> List<Int> {
  tab.click(css("#evening"))
  stars = Night.all.map(night => tab.count(css("#night-{night.name} .is-earned")))
  tab.click("Back to work")
  stars
}

pub fn open_night(tab: BrowserTab, night: Night) {
  tab.click(css("#evening"))
  tab.click(css("#night-{night.name}"))
}

// Serves the chef's dish for the ticket that has waited longest, moving the plugs that the chef
// did.
pub fn follow_the_chef(tab: BrowserTab, evening: Evening, ticket: Int) {
  before = if ticket == 0 { evening.plan.opening } else { evening.plan.orders[ticket - 1].wiring }
  for plug, to in evening.plan.orders[ticket].wiring.plugs {
    if before.plugs[plug] != to { type_letters(tab, " {Char(before.plugs[plug])}{Char(to)}") }
  }

  order(tab, evening.chef_answer(ticket).word)
}

// The chef's plan for week 1's club, which opens with the first evening's keys.
pub const first_club: List<(Text, Text)> = [
  (" si nl", "apricot"), (" oh ru", "chili"), (" cb", "tilapia"), ("", "halibut"),
  (" us ho", "basil"), (" pc en", "bacon"), (" lr", "risotto"), ("", "croissant"),
  (" ce ih", "sorbet"), (" sd", "beetroot"), (" bw", "water"), (" ry", "honeydew"),
]

pub fn serve_courses(tab: BrowserTab, courses: [(Text, Text)]) {
  for (moves, word) in courses { order(tab, moves + word) }
}
