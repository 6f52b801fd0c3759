// Dragging a plug from one key to another.
import page
import ../game
import ../rules/wiring { Letter }
import ./fingers
import ./key_layout { Point }
import ./order_pad

// A finger may slip this far past a key's edge as it taps.
const slip = 0.2

// A press on a key. It becomes a drag, and has a `place`, once the pointer leaves that key.
data Grip { from: Letter, place: Point? = none }

// Each pointer has its own, so that one thumb can tap while the other drags.
var grips = Map<Int, Grip>()

// A mouse's drag ends with a click on the key where it began, which mustn't type that letter.
var has_dragged = false

// The dark keys that dragged plugs are over. A drag from a dark key has no plug, and does nothing.
pub live targets: List<Letter> = @grips.values().filter_map(grip => target_of(grip))

fn target_of(held: Grip) -> Letter? {
  keys = game.service.kitchen.wiring
  letter = try key_layout.key_at(try held.place)
  if keys.is_lit(held.from) and not keys.is_lit(letter) { letter } else { none }
}

// Where to draw the plug that's in a key.
pub fn plug_place(letter: Letter) -> Point {
  for _, grip in @grips {
    if grip.from == letter and grip.place is some(place) { return place }
  }

  key_layout.socket(letter)
}

pub live is_under_way = @grips.any((_, grip) => grip.place is not none)

// A click that has no count comes from a screen reader, and not from the pointer.
pub fn is_its_last_click(event: PointerEvent) -> Bool { @has_dragged and event.click_count > 0 }

pub fn begin(letter: Letter, event: PointerEvent) {
  @has_dragged = false
  if event.button == 0 { @grips[event.id] = Grip { from: letter } }
}

pub fn follow(event: PointerEvent) {
  held = copy @grips.get(event.id) else return
  board = page.rect("#keyboard") else return
  if held.place is none and key_layout.is_near_key(event, slip) { return }
  place = Point {
    x: ((event.client_x - board.x) / board.width * 100.0).clamp(-2.0, 102.0),
    y: ((event.client_y - board.y) / board.height * 100.0).clamp(-10.0, 100.0),
  }

  @grips[event.id] = Grip { ..held, place }
  if fingers.is_finger(event) { fingers.withdraw(event) } else { @has_dragged = true }
}

// A plug that's let go anywhere but on a dark key goes back where it was.
pub fn drop(event: PointerEvent) {
  held = @grips.swap_remove(event.id) else return
  if target_of(held) is some(to) {
    game.move_plug(held.from, to)
    order_pad.focus()
  }
}

pub fn let_go(event: PointerEvent) { _ = @grips.swap_remove(event.id) }

pub fn cancel() { @grips.clear() }
