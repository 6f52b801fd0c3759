// The order keyboard.
import icons { Icon }
import ../game
import ../rules/wiring { Letter }
import ../wording
import ./drag
import ./fingers
import ./generator { Cables, Generator, Plugs }
import ./key_layout
import ./order_pad

pub view Keyboard() {
  // A finger that was down as the last keyboard went is never heard to lift.
  task forget_old_presses {
    fingers.forget()
    drag.cancel()
  }

  <div id="keyboard" role="group" aria-label="Keyboard" class.is-moving={game.hand != :typing}>
    <Cables/>
    for letter in wiring.alphabet { <Key letter={letter}/> }
    <button
      class="plain key erase"
      tabindex="-1"
      aria-label="Erase"
      on.pointerdown={fingers.land(:erase, event)}
      on.pointerup={fingers.lift(event)}
      on.pointercancel={fingers.withdraw(event)}
      on.touchend={event.prevent_default()}
      on.click={
        if not fingers.is_finger(event) { game.erase_letter() }
        order_pad.focus()
      }
    >
      <span class="cap"><Icon name={icons.delete}/></span>
    </button>
    <Plugs/>
    <Generator/>
  </div>
}

// The keys aren't in the tab order, since anyone with a Tab key can press the letter itself.
view Key(letter: Letter) {
  live corner = key_layout.corner(letter)
  live is_lit = game.service.kitchen.wiring.is_lit(letter)
  live is_picked =
    game.hand == :holding(letter) or game.hand == :lighting(letter) or drag.targets.has(letter)

  <button
    id="key-{Char(letter)}"
    class="plain key"
    class.is-lit={@is_lit}
    class.is-offered={game.offered_keys.has(letter)}
    class.is-picked={@is_picked}
    tabindex="-1"
    aria-label="{wording.capital(letter)}, {if @is_lit { "lit" } else { "dark" }}"
    style.left="{@corner.x}%"
    style.top="{@corner.y}%"
    on.pointerdown={
      fingers.land(:letter(letter), event)
      drag.begin(letter, event)
    }
    on.pointermove={drag.follow(event)}
    on.pointerup={
      fingers.lift(event)
      drag.drop(event)
    }
    on.pointercancel={
      fingers.withdraw(event)
      drag.let_go(event)
    }
    // A tap has counted already, and not every browser says that its click came from a finger.
    on.touchend={event.prevent_default()}
    on.click={
      if not fingers.is_finger(event) and not drag.is_its_last_click(event) {
        game.press_letter(letter)
      }

      order_pad.focus()
    }
  >
    <span class="cap">{wording.capital(letter)}</span>
  </button>
}
