// The presses that are under way on the screen's keys, and the order in which taps count. A finger
// that's down may yet drag a plug, so its tap doesn't count until it lifts, and the taps that
// landed after it wait their turn.
import ../rules/wiring { Letter }
import ./key_layout { Point }

pub type Key = letter(Letter) | erase

// What a press has turned out to be so far. pointers.stet says what makes it each of these.
pub type Gesture = tap(has_lifted: Bool) | click | drag(to: Point)

pub data Press { pointer: Int, key: Key, gesture: Gesture, can_drag: Bool }

// They're in the order that they landed. Each pointer has its own, so that one thumb can tap while
// the other drags.
pub type Presses { pub readonly all: List<Press> }
  // No tap waits but behind a finger that's still down.
  claim taps_in(@all).is_empty() or not taps_in(@all)[0].has_lifted

pub fn Presses.new() -> Presses {
  claim result.all.is_empty()

  Presses { all: [] }
}

pub fn Presses.held_by(self, pointer: Int) -> Press? {
  try @all.last_where(press => press.pointer == pointer and press.gesture is not :tap(true))
}

pub fn Presses.land(edit self, pointer: Int, key: Key, is_finger: Bool) {
  spec before = taps_in(old @all)
  claim taps_in(@all)
    == if is_finger { before + [Tap { key, finger: pointer, has_lifted: false }] } else { before }

  proof filter_flat_map(@all, it => it.pointer != pointer or it.gesture is :tap(_), as_tap)

  // A mouse that slid off Erase was never heard to lift.
  @all.retain(press => press.pointer != pointer or press.gesture is :tap(_))
  gesture: Gesture = if is_finger { :tap(false) } else { :click }
  @all.push(Press { pointer, key, gesture, can_drag: key is :letter(_) })
}

// This finger has finished its tap. Returns the keys that count now.
pub fn Presses.lift(edit self, finger: Int) -> List<Key> {
  claim is_shared_out(taps_after_lifting(old @all, finger), result, taps_in(@all))

  for at, edit press in @all {
    invariant taps_in(@all[..at]) == taps_after_lifting((old @all)[..at], finger)

    if press.pointer == finger and press.gesture is :tap(_) { press.gesture = :tap(true) }
  }

  take_lifted(edit @all)
}

// This pointer's press is a drag from now on. Returns the keys that were waiting for it.
pub fn Presses.drag(edit self, held: Press, to: Point) -> List<Key> {
  claim is_shared_out(taps_besides(old @all, held.pointer), result, taps_in(@all))

  place = @all.find_where(press => press.pointer == held.pointer) else @all.size
  proof a_pointer_takes_its_taps(@all, held.pointer)
  @all.retain(press => press.pointer != held.pointer)
  @all.insert(place, Press { ..held, gesture: :drag(to) })
  take_lifted(edit @all)
}

// This pointer's press is over, and wasn't a tap. Returns the keys that were waiting for it.
pub fn Presses.withdraw(edit self, pointer: Int) -> List<Key> {
  claim is_shared_out(taps_besides(old @all, pointer), result, taps_in(@all))

  proof a_pointer_takes_its_taps(@all, pointer)
  @all.retain(press => press.pointer != pointer)
  take_lifted(edit @all)
}

// Ends each drag, and keeps the other presses from becoming one.
pub fn Presses.call_off_drags(edit self) {
  claim taps_in(@all) == taps_in(old @all)

  var left = List<Press>()
  for press in @all {
    if press.gesture is not :drag(_) { left.push(Press { ..press, can_drag: false }) }
  }

  @all = left
}

// Takes out the taps that have lifted, up to the first whose finger is still down.
fn take_lifted(edit all: List<Press>) -> List<Key> {
  claim is_shared_out(taps_in(old all), result, taps_in(all))
  claim taps_in(all).is_empty() or not taps_in(all)[0].has_lifted

  var keys = List<Key>(), left = List<Press>(), is_held_up = false
  for at, press in all {
    invariant is_shared_out(taps_in(all[..at]), keys, taps_in(left))
    invariant if is_held_up {
      taps_in(left).size > 0 and not taps_in(left)[0].has_lifted
    } else {
      taps_in(left).is_empty()
    }

    if press.gesture is :tap(false) { is_held_up = true }
    if press.gesture is :tap(true) and not is_held_up {
      keys.push(press.key)
    } else {
      left.push(press)
    }
  }

  all = left
  keys
}

// The claims speak of just the presses that are taps.
spec data Tap { key: Key, finger: Int, has_lifted: Bool }

spec fn as_tap(press: Press) -> List<Tap> {
  if press.gesture is :tap(has_lifted) {
    [Tap { key: press.key, finger: press.pointer, has_lifted }]
  } else {
    []
  }
}

spec fn taps_in(presses: [Press]) -> [Tap] { presses.flat_map(as_tap) }

spec fn taps_besides(presses: [Press], finger: Int) -> [Tap] {
  taps_in(presses).filter(tap => tap.finger != finger)
}

spec fn taps_after_lifting(presses: [Press], finger: Int) -> [Tap] {
  taps_in(presses).map(tap => Tap { ..tap, has_lifted: tap.has_lifted or tap.finger == finger })
}

// Each tap has either counted or is still waiting, none has changed places, and none has counted
// with its finger down.
spec fn is_shared_out(taps: [Tap], counted: [Key], waiting: [Tap]) -> Bool {
  counted.size <= taps.size
    and waiting == taps[counted.size..]
    and every i in 0..counted.size { taps[i].has_lifted and counted[i] == taps[i].key }
}

proof fn a_pointer_takes_its_taps(presses: [Press], pointer: Int) {
  claim taps_in(presses.filter(press => press.pointer != pointer)) == taps_besides(presses, pointer)

  if presses.size > 0 {
    a_pointer_takes_its_taps(presses[..presses.size - 1], pointer)
  }
}
