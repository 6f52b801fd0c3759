// Puts overlapping taps on the keys in order. A finger that's down may yet drag a plug, so its tap
// doesn't count until it lifts, and the taps that landed after it wait their turn.
import ./rules/wiring { Letter }

pub type Key = letter(Letter) | erase

data Tap { key: Key, finger: Int, has_lifted: Bool = false }

// The taps that haven't counted yet, in the order that their fingers landed.
pub type Taps { waiting: List<Tap> }
  // Nothing waits but behind a finger that's still down.
  claim @waiting.is_empty() or not @waiting[0].has_lifted

pub fn Taps.new() -> Taps {
  claim result.waiting.is_empty()

  Taps { waiting: [] }
}

pub fn Taps.land(edit self, finger: Int, key: Key) {
  claim @waiting == old @waiting + [Tap { key, finger, has_lifted: false }]

  @waiting.push(Tap { key, finger })
}

// Returns the keys that count now.
pub fn Taps.lift(edit self, finger: Int) -> List<Key> {
  spec lifted =
    (old @waiting).map(tap => Tap { ..tap, has_lifted: tap.has_lifted or tap.finger == finger })
  claim is_shared_out(lifted, result, @waiting)

  for edit tap in @waiting {
    if tap.finger == finger { tap.has_lifted = true }
  }

  take_lifted(edit @waiting)
}

// This finger isn't tapping after all. Returns the keys that were waiting for it, and count now.
pub fn Taps.withdraw(edit self, finger: Int) -> List<Key> {
  claim is_shared_out((old @waiting).filter(tap => tap.finger != finger), result, @waiting)

  @waiting.retain(tap => tap.finger != finger)
  take_lifted(edit @waiting)
}

fn take_lifted(edit waiting: List<Tap>) -> List<Key> {
  count = waiting.find_where(tap => not tap.has_lifted) else waiting.size
  keys = waiting[..count].map(tap => tap.key)
  waiting.remove_range(0, count)
  keys
}

// Each tap has either counted or is still waiting, none has changed places, and none has counted
// with its finger down.
spec fn is_shared_out(taps: [Tap], counted: [Key], waiting: [Tap]) -> Bool {
  counted.size <= taps.size
    and waiting == taps[counted.size..]
    and every i in 0..counted.size { taps[i].has_lifted and counted[i] == taps[i].key }
}
