// The order keyboard.
import icons { Icon }
import ../game
import ../rules/wiring { Letter }
import ../wording
import ./drag
import ./generator { Cables, Generator, Plugs }
import ./key_layout
import ./order_pad

pub view Keyboard() {
  <div id="keyboard" role="group" aria-label="Keyboard" class.is-moving={game.hand != :typing}>
    <Cables/>
    for letter in wiring.alphabet { <Key letter={letter}/> }
    <button
      class="plain key erase"
      tabindex="-1"
      aria-label="Erase"
      on.click={
        game.erase_letter()
        order_pad.focus()
      }
    >
      <span class="cap"><Icon name={icons.delete}/></span>
    </button>
    <Plugs/>
    <Generator/>
  </div>
}

// The keys aren't in the tab order, since anyone with a Tab key can press the letter itself.
view Key(letter: Letter) {
  live corner = key_layout.corner(letter)
  live is_lit = game.service.kitchen.wiring.is_lit(letter)
  live is_picked =
    game.hand == :holding(letter) or game.hand == :lighting(letter) or drag.target == letter

  <button
    id="key-{Char(letter)}"
    class="plain key"
    class.is-lit={@is_lit}
    class.is-offered={game.offered_keys.has(letter)}
    class.is-picked={@is_picked}
    tabindex="-1"
    aria-label="{wording.capital(letter)}, {if @is_lit { "lit" } else { "dark" }}"
    style.left="{@corner.x}%"
    style.top="{@corner.y}%"
    on.pointerdown={drag.begin(letter, event)}
    on.pointermove={drag.follow(event)}
    on.pointerup={drag.drop(event)}
    on.pointercancel={drag.cancel()}
    on.click={
      if not drag.is_its_last_click(event) { game.press_letter(letter) }
      order_pad.focus()
    }
  >
    <span class="cap">{wording.capital(letter)}</span>
  </button>
}
