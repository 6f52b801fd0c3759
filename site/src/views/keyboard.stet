// The order keyboard.
import icons { Icon }
import ../game
import ../rules/wiring { Letter }
import ../wording
import ./generator { Cables, Generator, Plugs }
import ./key_layout
import ./pointers
import ./presses { Key }

pub view Keyboard() {
  // A finger that was down as the last keyboard went is never heard to lift.
  task forget_old_presses { pointers.forget() }

  <div id="keyboard" role="group" aria-label="Keyboard" class.is-moving={game.hand != :typing}>
    <Cables/>
    for letter in wiring.alphabet { <LetterKey letter={letter}/> }
    <KeyButton for_key={:erase} class="erase" aria-label="Erase">
      <Icon name={icons.delete}/>
    </KeyButton>
    <Plugs/>
    <Generator/>
  </div>
}

view LetterKey(letter: Letter) {
  live corner = key_layout.corner(letter)
  live is_lit = game.service.kitchen.wiring.is_lit(letter)
  live is_picked =
    game.hand == :holding(letter) or game.hand == :lighting(letter) or pointers.targets.has(letter)

  <KeyButton
    for_key={:letter(letter)}
    id="key-{Char(letter)}"
    class.is-lit={@is_lit}
    class.is-offered={game.offered_keys.has(letter)}
    class.is-picked={@is_picked}
    aria-label="{wording.capital(letter)}, {if @is_lit { "lit" } else { "dark" }}"
    style.left="{@corner.x}%"
    style.top="{@corner.y}%"
    // This makes a key hold on to the mouse, so Erase, which a mouse can slide off, goes without.
    on.pointermove={pointers.follow(event)}
  >
    {wording.capital(letter)}
  </KeyButton>
}

// The keys aren't in the tab order, since anyone with a Tab key can press the letter itself.
view KeyButton(for_key: Key, children: view(), ...button) {
  <button
    class="plain key"
    tabindex="-1"
    on.pointerdown={pointers.land(for_key, event)}
    on.pointerup={pointers.lift(event)}
    on.pointercancel={pointers.withdraw(event)}
    // A tap has counted already, and not every browser says that its click came from a finger.
    on.touchend={event.prevent_default()}
    on.click={pointers.click(for_key, event)}
    ...
  >
    <span class="cap">children()</span>
  </button>
}
