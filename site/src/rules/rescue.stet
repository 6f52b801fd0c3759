// Reads the logbook from the browser's text, and keeps all that it can if that has been damaged.
import json { Json, Node }
import ./calendar { EveningNumber }
import ./logbook { Entry, Logbook, Stars }
import ./play { Play, Step }

// How much of a save couldn't be read.
pub type Loss = nothing | part | everything

pub data Rescue { logbook: Logbook = Logbook {}, loss: Loss = :nothing }

// What could be read of one item in the list of evenings.
data Page { number: EveningNumber, entry: Entry, is_whole: Bool }

// Whatever is JSON is parsed, so that an odd value costs no more than the part that it's in.
const any_json = json.Options { allow_duplicates: true, keep_deeper_raw: true }

pub fn read(text: Str) -> Rescue {
  // Nearly every save is just as the page wrote it, and that's much quicker to read in one piece.
  if json.try_decode<Logbook>(text) is some(logbook)
      and has_only_real_evenings(logbook)
      and json.encode(logbook) == text {
    return Rescue { logbook }
  }

  read_in_pieces(text)
}

pub fn read_if_intact(text: Str) -> Logbook? {
  rescue = read(text)
  if rescue.loss == :nothing { rescue.logbook } else { none }
}

// What the page saves is read back whole, and is never called damaged.
pub proof fn an_intact_save_loses_nothing(logbook: Logbook) {
  require has_only_real_evenings(logbook)
  claim identical(read(json.encode(logbook)), Rescue { logbook, loss: :nothing })

  proof maps_go_by_entries()

  // So `read` takes its quick way, and never reads in pieces.
  prove json.try_decode<Logbook>(json.encode(logbook)) is some(back) and identical(back, logbook)
}

fn has_only_real_evenings(logbook: Logbook) -> Bool {
  logbook.evenings.all((number, _) => EveningNumber.of(number) is not none)
}

fn read_in_pieces(text: Str) -> Rescue {
  save = json.parse_with(text, any_json) catch _ { return Rescue { loss: :everything } }
  items = save.at("evenings").as_list()?.list() else return Rescue { loss: :everything }
  latest = readable<EveningNumber>(save.at("latest"))
  pages = items.filter_map(item => read_page(item))
  if latest is none and pages.is_empty() { return Rescue { loss: :everything } }

  evenings = gather(pages)
  is_intact = latest is not none
    and evenings.size == items.size
    and pages.all(page => page.is_whole)
    and not save.root().has_duplicate_names()
  Rescue {
    logbook: Logbook { latest: latest else 1, evenings },
    loss: if is_intact { :nothing } else { :part },
  }
}

fn readable<T: Json + Owned>(node: Node) -> T? {
  node.decode<T>() catch _ { return none }
}

fn read_page(item: Node) -> Page? {
  number = try readable<EveningNumber>(item.item(0))
  stars = readable<Stars>(item.item(1).at("best_stars"))
  written = item.item(1).at("steps").as_list()?.list()
  var steps = List<Step>()
  for step in written else [] { steps.push(readable<Step>(step) else break) }
  is_whole = stars is not none and written?.size == steps.size and item.as_list()?.count() == 2
  Page { number, entry: Entry { steps, best_stars: stars else 0 }, is_whole }
}

fn gather(pages: [Page]) -> Map<Int, Entry> {
  // Whatever the other pages hold, an evening keeps its stars, and a go that was saved for it.
  claim every page in pages {
    result.get(page.number) is some(kept) and kept.best_stars >= page.entry.best_stars
  }

  claim every number, kept in result {
    pages.any(page => page.number == number and page.entry.steps == kept.steps)
      and pages.any(page => page.number == number and page.entry.best_stars == kept.best_stars)
  }

  var evenings = Map<Int, Entry>()
  for page in pages {
    evenings[page.number] = match evenings.get(page.number) {
      some(earlier) => reconcile(page.number, earlier, page.entry)
      none => page.entry
    }
  }

  evenings
}

// Damage to an entry's number can give it another evening's. The true go is then likely to be the
// one that this evening's rules accept to its end. If both are, or neither, dishes count for more
// than other steps, since any evening allows a hint or a turning away.
fn reconcile(number: EveningNumber, first: Entry, second: Entry) -> Entry {
  is_second_better = fit(number, second.steps) > fit(number, first.steps)
  Entry {
    steps: if is_second_better { second.steps } else { first.steps },
    best_stars: max(first.best_stars, second.best_stars),
  }
}

fn fit(number: EveningNumber, steps: [Step]) -> (Bool, Int, Int) {
  play = Play(number, steps)
  (play.steps.size == steps.size, play.service.fed(), play.steps.size)
}
