import test_tabs { BrowserTab, css }
import ../helpers {
  first_club, follow_the_chef, message, open_game, pick_table, serve_courses, text_of, turn_away,
  type_letters,
}
import ../rules/calendar
import ../rules/evening { Evening }

with test_tabs

// Each booking's usual, its dark letters and where its regular is.
fn booked(tab: BrowserTab) -> List<Text> {
  List.filled_by(tab.count(css("#bookings li")), place => {
    item = "#bookings li:nth-child({place + 1})"
    dark = tab.texts(css("{item} .is-dark")).join("")
    "{text_of(tab, "{item} .usual")} ({dark}) {text_of(tab, "{item} small")}"
  })
}

test "the bookings show from the start, and follow each plug" {
  tab = open_game(address: "/?club=1")
  opening: List<Text> = [
    "HALIBUT (HLIBU) next in",
    "CROISSANT (I) 5th in line",
    "HONEYDEW (HYDW) 9th in line",
  ]
  expect booked(tab) == opening
  expect tab.attribute(css("#bookings li:first-child .usual"), "aria-label")
    == "Halibut: H, L, I, B and U dark"
  type_letters(tab, " ei")
  expect booked(tab)
    == ["HALIBUT (HLBU) next in", "CROISSANT () 5th in line", "HONEYDEW (HEYDEW) 9th in line"]
  tab.click("Put back")
  expect booked(tab) == opening
  tab.visit("/?evening=1")
  expect tab.count(css("#bookings")) == 0
}

test "a seated regular's ticket shows the usual, which stays booked until they leave" {
  tab = open_game(address: "/?club=1")
  expect text_of(tab, ".door .is-regular") == "A regular"
  serve_courses(tab, first_club[..1])
  expect text_of(tab, "#ticket-1 .regular").lower_ascii() == "regular"
  expect text_of(tab, "#ticket-1 .usual") == "HALIBUT"
    and text_of(tab, ".ticket .is-dark") == "H|B|U"
  expect text_of(tab, "#ticket-1 .prospects") == "3 dark letters"
  expect text_of(tab, "#bookings small") == "at table 1|4th in line|8th in line"
  type_letters(tab, " oh ru")
  expect text_of(tab, "#ticket-1 .prospects") == "1 dark letter"
  pick_table(tab, 1)
  turn_away(tab)
  expect booked(tab) == ["CROISSANT (ROSSN) 3rd in line", "HONEYDEW (ONYDW) 7th in line"]
}

// Week 29 has the longest usual, HOT CHOCOLATE.
test "the bookings, tickets and keys stay on the screen together, and the bill fits" {
  set_time_limit(10m)
  club = Evening(calendar.number_of(29, :club))
  for (width, height) in [(1366, 650), (390, 800)] {
    tab = open_game(address: "/?club=29", browser: "{width}")
    tab.resize(width, height)
    keyboard = tab.bounding_box(css("#keyboard"))
    for ticket in 0..12 {
      for part in [".rail", "#bookings", "#keyboard"] {
        box = tab.bounding_box(css(part))
        expect box.y >= 0.0 and box.y + box.height <= F64(height)
      }

      for part in ["html", "#bookings", ".ticket[aria-pressed=true]"] {
        expect not tab.overflows_horizontally(css(part))
      }

      expect tab.bounding_box(css("#keyboard")) == keyboard
      follow_the_chef(tab, club, ticket)
    }

    expect text_of(tab, "#headline") == "Toast of the town"
    (paper, lines) = (tab.bounding_box(css(".bill")), tab.bounding_box(css(".bill table")))
    expect lines.x + lines.width <= paper.x + paper.width <= F64(width)
    tab.close()
  }
}

test "the bookings run out as the last regular leaves, with no word of a dish out of reach" {
  tab = open_game(address: "/?club=1")
  serve_courses(tab, first_club[..7])
  expect text_of(tab, "#bookings small") == "at table 2|2nd in line"
  serve_courses(tab, first_club[7..9])
  expect text_of(tab, "#bookings small") == "at table 3"
  pick_table(tab, 3)
  turn_away(tab)
  expect message(tab) == "Table 3 left hungry."
  expect text_of(tab, "#bookings p") == "No more regulars tonight."
}
