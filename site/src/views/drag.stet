// Dragging a plug from one key to another.
import page
import ../game
import ../rules/wiring { Letter }
import ./key_layout { Point }
import ./order_pad

// A press on a key. It becomes a drag, and has a `place`, once the pointer leaves that key.
data Grip { from: Letter, pointer: Int, place: Point? = none }

var grip: Grip? = none

// A drag ends with a click on the key where it began, which mustn't type that letter.
var has_dragged = false

// The dark key that a dragged plug is over. A drag from a dark key has no plug, and does nothing.
pub live target: Letter? = if @grip is some(grip) { target_of(grip) } else { none }

fn target_of(held: Grip) -> Letter? {
  keys = game.service.kitchen.wiring
  letter = try key_layout.key_at(try held.place)
  if keys.is_lit(held.from) and not keys.is_lit(letter) { letter } else { none }
}

// Where to draw the plug that's in a key.
pub fn plug_place(letter: Letter) -> Point {
  if @grip is some(grip) and grip.from == letter and grip.place is some(place) { return place }
  key_layout.socket(letter)
}

pub live is_under_way = @grip?.place is not none

// A click that has no count comes from a screen reader, and not from the pointer.
pub fn is_its_last_click(event: PointerEvent) -> Bool { @has_dragged and event.click_count > 0 }

pub fn begin(letter: Letter, event: PointerEvent) {
  @has_dragged = false
  if event.button == 0 { @grip = Grip { from: letter, pointer: event.id } }
}

pub fn follow(event: PointerEvent) {
  held = copy @grip else return
  board = page.rect("#keyboard") else return
  if event.id != held.pointer { return }
  place = Point {
    x: ((event.client_x - board.x) / board.width * 100.0).clamp(-2.0, 102.0),
    y: ((event.client_y - board.y) / board.height * 100.0).clamp(-10.0, 100.0),
  }

  if held.place is none and key_layout.is_near(place, held.from) { return }
  @grip = Grip { ..held, place }
  @has_dragged = true
}

// A plug that's let go anywhere but on a dark key goes back where it was.
pub fn drop(event: PointerEvent) {
  held = copy @grip else return
  if event.id != held.pointer { return }
  if target_of(held) is some(to) {
    game.move_plug(held.from, to)
    order_pad.focus()
  }

  cancel()
}

pub fn cancel() { @grip = none }
