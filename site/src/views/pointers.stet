// Follows each pointer that presses a key on the screen, and decides which of these it's doing.
//
// - A drag is any press that moves off a letter's key. If the key is lit, its plug comes along.
// - A tap is any other press by a finger or a pen. It's followed from landing to lifting, since a
//   browser sends no click for taps that overlap.
// - A click is any other press by a mouse, or one by a screen reader. The browser reports it.
import page
import ../game
import ../rules/wiring { Letter, Move }
import ./key_layout { Point }
import ./order_pad
import ./presses { Key, Press, Presses }

// A press becomes a drag when it moves this far past its key's edge, as a share of the key's size.
const drag_begins_past = 0.2

// A press that hasn't become a drag is a tap if it lifts within this. It's wider than the above
// because a browser gives a key the touches that land just outside it, and those never move.
const tap_lifts_within = 0.5

var under_way = Presses()

// A mouse's drag ends with a click on the key where it began, which mustn't type that letter.
var has_mouse_dragged = false

pub fn land(key: Key, event: PointerEvent) {
  if key is :letter(_) { @has_mouse_dragged = false }
  if event.button == 0 { @under_way.land(event.id, key, is_finger(event)) }
}

pub fn follow(event: PointerEvent) {
  held = copy @under_way.held_by(event.id) else return
  if not held.can_drag { return }
  if held.gesture is not :drag(_) and is_near_key(event, drag_begins_past) { return }
  to = place_on_keyboard(event) else return
  if not is_finger(event) { @has_mouse_dragged = true }
  press_keys(@under_way.drag(held, to))
}

pub fn lift(event: PointerEvent) {
  held = copy @under_way.held_by(event.id) else return
  if held.gesture is :tap(_) and is_near_key(event, tap_lifts_within) {
    return press_keys(@under_way.lift(event.id))
  }

  // A plug that's let go anywhere but on a dark key goes back where it was.
  withdraw(event)
  if move_for(held) is some(move) {
    game.move_plug(move.from, move.to)
    order_pad.focus()
  }
}

// The press comes to nothing, as when the browser takes it over to scroll.
pub fn withdraw(event: PointerEvent) { press_keys(@under_way.withdraw(event.id)) }

pub fn click(key: Key, event: PointerEvent) {
  // A click that has no count comes from a screen reader, and not from the mouse.
  is_end_of_drag = key is :letter(_) and @has_mouse_dragged and event.click_count > 0
  if is_finger(event) or is_end_of_drag { order_pad.focus() } else { press_keys([key]) }
}

pub fn call_off_drags() { @under_way.call_off_drags() }

pub fn forget() { @under_way = Presses() }

fn press_keys(keys: [Key]) {
  for key in keys {
    match key {
      :letter(letter) => game.press_letter(letter)
      :erase => game.erase_letter()
    }

    order_pad.focus()
  }
}

fn is_finger(event: PointerEvent) -> Bool { event.touch or event.pen }

// Whether a pointer is still near the key that it went down on, which is the one that hears it.
fn is_near_key(event: PointerEvent, margin: F64) -> Bool {
  [event.x / event.width, event.y / event.height].all(part => -margin <= part < 1.0 + margin)
}

fn place_on_keyboard(event: PointerEvent) -> Point? {
  board = try page.rect("#keyboard")
  Point {
    x: ((event.client_x - board.x) / board.width * 100.0).clamp(-2.0, 102.0),
    y: ((event.client_y - board.y) / board.height * 100.0).clamp(-10.0, 100.0),
  }
}

// The move that letting go would make. A drag from a dark key has no plug, and makes none.
fn move_for(press: Press) -> Move? {
  (:letter(from), :drag(place)) = (press.key, press.gesture) else return none
  to = try key_layout.key_at(place)
  keys = game.service.kitchen.wiring
  if keys.is_lit(from) and not keys.is_lit(to) { Move { from, to } } else { none }
}

pub live is_dragging = @under_way.all.any(press => press.gesture is :drag(_))

// The dark keys that dragged plugs are over.
pub live targets: List<Letter> = @under_way.all.filter_map(press => move_for(press)?.to)

// Where to draw the plug that's in a key.
pub fn plug_place(letter: Letter) -> Point {
  for press in @under_way.all {
    if press.key == :letter(letter) and press.gesture is :drag(place) { return place }
  }

  key_layout.socket(letter)
}
