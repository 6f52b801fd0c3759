// The generator under the keyboard, with its nine cables and the controls for moving them.
import icons { Icon }
import ../game
import ../rules/kitchen { moves_between_orders }
import ../rules/wiring { Letter }
import ./key_layout { Point }
import ./order_pad
import ./pointers

// Where a plug's cable leaves the generator. They start the evening untangled, from left to right.
fn outlet(plug: Int) -> Point {
  sockets = game.service.kitchen.opening.plugs.map(key_layout.socket)
  rank = sockets.count(socket => (socket.x, socket.y) < (sockets[plug].x, sockets[plug].y))
  Point { x: 50.0 + F64(rank - 4) * 2.4, y: 82.0 }
}

// A cable hangs down from its key, and comes into the generator from above.
fn cable_path(plug: Int, end: Point) -> Text {
  start = outlet(plug)
  slack = max(start.y - end.y, 14.0) * 0.7
  "M {start.x} {start.y} C {start.x} {start.y - slack} {end.x} {end.y + slack} {end.x} {end.y}"
}

fn has_moved_to(letter: Letter) -> Bool { not game.service.kitchen.settled().is_lit(letter) }

pub view Cables() {
  <svg
    class="cables"
    class.is-dragging={pointers.is_dragging}
    viewBox="0 0 100 100"
    preserveAspectRatio="none"
    aria-hidden="true"
  >
    for plug, letter in game.service.kitchen.wiring.plugs key plug {
      path = cable_path(plug, pointers.plug_place(letter))
      <path class="cable" class.has-moved={has_moved_to(letter)} d={path}/>
      <path class="current" d={path}/>
    }
  </svg>
}

pub view Plugs() {
  for plug, letter in game.service.kitchen.wiring.plugs key plug {
    place = pointers.plug_place(letter)
    <span
      class="plug"
      class.is-dragging={pointers.is_dragging}
      class.has-moved={has_moved_to(letter)}
      style.left="{place.x}%"
      style.top="{place.y}%"
    ></span>
  }
}

pub view Generator() {
  live moves_left = game.service.kitchen.moves_left()

  <div class="bench">
    <button
      class="ghost"
      aria-pressed={game.hand != :typing}
      on.click={
        game.toggle_moving()
        order_pad.focus()
      }
    >
      <Icon name={icons.plug}/>
      if game.hand == :typing { "Move a plug" } else { "Cancel move" }
    </button>
    <div class="generator">
      <Flywheel/>
      <div class="dial">
        <span class="lamps">
          for lamp in 0..moves_between_orders { <i class.is-on={lamp < @moves_left}></i> }
        </span>
        <span id="moves">"{@moves_left.with_noun("move")} left"</span>
      </div>
    </div>
    <button
      class="ghost"
      disabled={@moves_left == moves_between_orders}
      on.click={
        game.put_plugs_back()
        order_pad.focus()
      }
    >
      <Icon name={icons.undo_2}/>
      "Put back"
    </button>
  </div>
}

view Flywheel() {
  <svg class="flywheel" viewBox="-12 -12 24 24" aria-hidden="true">
    <circle r="10" fill="#1a0d09" stroke="#d9b26a" stroke-width="2.5"/>
    for spoke in 0..5 {
      <path
        d="M 0 0 Q 4 -4 0 -9"
        transform="rotate({spoke * 72})"
        fill="none"
        stroke="#d9b26a"
        stroke-width="1.5"
      />
    }
    <circle r="2.5" fill="#d9b26a"/>
  </svg>
}
