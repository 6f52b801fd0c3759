// Taps on the screen's keys. Each finger is followed from landing to lifting, since a browser sends
// no click for taps that overlap. A mouse and a screen reader press a key by clicking it.
import ../game
import ../taps { Key, Taps }
import ./key_layout
import ./order_pad

// A browser gives a key the touches that just miss it, so a tap may end this far past its edge.
const near_miss = 0.5

var uncounted = Taps()

// A pen taps as a finger does.
pub fn is_finger(event: PointerEvent) -> Bool { event.touch or event.pen }

pub fn land(key: Key, event: PointerEvent) {
  if is_finger(event) and event.button == 0 { @uncounted.land(event.id, key) }
}

pub fn lift(event: PointerEvent) {
  if not is_finger(event) { return }
  if not key_layout.is_near_key(event, near_miss) { return withdraw(event) }
  press(@uncounted.lift(event.id))
}

// The finger has slid off its key, or the browser has taken it over.
pub fn withdraw(event: PointerEvent) { press(@uncounted.withdraw(event.id)) }

pub fn forget() { @uncounted = Taps() }

fn press(keys: [Key]) {
  for key in keys {
    match key {
      :letter(letter) => game.press_letter(letter)
      :erase => game.erase_letter()
    }

    order_pad.focus()
  }
}
