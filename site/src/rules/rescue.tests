import ./calendar { EveningNumber }
import ./logbook { Entry }

// The part of a save that's damaged. All but the first belong to one evening.
type Part = latest | whole_entry | number | contents | stars | steps | step

// Each is JSON, and none is right for any part of a save.
const junk: List<Text> = [
  "null", "true", "-1", "365", "1.5", "1e999", `"soup"`, `"\ud800"`, `{}`, "[[]]",
  `{"serve":[7,"mint"]}`, `{"turn_away":0,"turn_away":1}`, "[".repeat(200) + "]".repeat(200),
]

// Writes an evening by hand. A damaged step comes between its steps and a second run of them.
fn spoiled_entry(number: Int, entry: Entry, part: Part, bad: Str) -> Text {
  steps = entry.steps.map(step => json.encode(step))
  (stars, list) = (entry.best_stars, "[{steps.join(",")}]")
  match part {
    :latest => json.encode((number, entry))
    :whole_entry => bad
    :number => "[{bad},{json.encode(entry)}]"
    :contents => "[{number},{bad}]"
    :stars => "[{number},\{\"steps\":{list},\"best_stars\":{bad}}]"
    :steps => "[{number},\{\"steps\":{bad},\"best_stars\":{stars}}]"
    :step =>
      "[{number},\{\"steps\":[{(steps + [Text(bad)] + steps).join(",")}],\"best_stars\":{stars}}]"
  }
}

fn what_survives(entry: Entry, part: Part) -> Entry {
  match part {
    :latest | :step => entry
    :whole_entry | :number | :contents => Entry {}
    :stars => Entry { ..entry, best_stars: 0 }
    :steps => Entry { ..entry, steps: [] }
  }
}

test "damage costs just the part that it's in, and never another evening's stars or go" (
  others: List<(EveningNumber, Entry)>,
  latest: EveningNumber,
  victim: EveningNumber,
  entry: Entry,
  place: u8,
  part: Part,
) {
  var saved = Map.of(others, ((number, it)) => (Int(number), it))
  _ = saved.swap_remove(victim)
  for bad in junk {
    var items = saved.map((number, it) => json.encode((number, it)))
    items.insert(Int(place) % (items.size + 1), spoiled_entry(victim, entry, part, bad))
    last = if part == :latest { bad } else { "{latest}" }
    Rescue { logbook: book, loss } = read("\{\"latest\":{last},\"evenings\":[{items.join(",")}]}")

    var rest = copy book.evenings
    expect (rest.swap_remove(victim) else Entry {}) == what_survives(entry, part)
    expect rest == saved and loss == :part
    expect book.latest == if part == :latest { 1 } else { latest }
  }
}

test "an entry whose number was damaged into another evening's doesn't take that one's place" {
  monday = Entry { steps: [:serve(0, "pear")], best_stars: 3 }
  stray = Entry { steps: [:put_plugs_back, :ask_chef(0), :serve(0, "pita")], best_stars: 1 }
  for other in [stray, Entry {}, Entry { steps: [:ask_chef(0), :turn_away(0)] }] {
    for items in [[(1, monday), (1, other)], [(1, other), (1, monday)]] {
      text = "\{\"latest\":1,\"evenings\":{json.encode(items[..].list())}}"
      expect read(text).logbook.evenings.get(1) == monday and read(text).loss == :part
    }
  }
}

test "an intact save is read whole, however it's laid out" (
  evenings: List<(EveningNumber, Entry)>,
  latest: EveningNumber,
) {
  logbook = Logbook { latest, evenings: Map.of(evenings, ((number, it)) => (Int(number), it)) }
  for text in [json.encode(logbook), json.pretty(json.encode(logbook))] {
    expect read(text) == Rescue { logbook, loss: :nothing } and read_if_intact(text) == logbook
  }
}

test "nothing is kept of a save that isn't JSON with a list of evenings, or has nothing readable" {
  for text in junk + ["", `{"latest": 999`, `{"latest":5}`, `{"latest":0,"evenings":[7]}`] {
    expect read(text) == Rescue { logbook: Logbook {}, loss: :everything }
  }
}

test "a part that's missing, repeated or out of place is damage, and an unknown field isn't" {
  for (item, stars, loss) in [
    (`[1,{"best_stars":2,"stpes":[]}]`, 2, Loss.part),
    (`[1,{"steps":[]}]`, 0, :part),
    (`[1,{"best_stars":4,"steps":[]}]`, 0, :part),
    (`[1,{"best_stars":2,"best_stars":2,"steps":[]}]`, 2, :part),
    (`[1,{"best_stars":2,"steps":[]},3]`, 2, :part),
    (`[1,{"best_stars":2,"steps":[],"tips":5}]`, 2, :nothing),
  ] {
    rescue = read("\{\"latest\":1,\"evenings\":[{item}]}")
    expect (item, rescue.logbook.best_stars(1), rescue.loss) == (item, stars, loss)
  }
}
