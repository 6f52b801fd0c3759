// The display that shows the word being typed, and what would come of serving it.
import ../game
import ../wording

pub fn focus() {
  if not game.service.is_over() { Window.focus("order") }
}

// These are left to the browser and the system.
pub fn is_shortcut(event: KeyEvent) -> Bool { event.ctrl or event.meta or event.alt }

// Enter and Space belong to a button while one has the focus, and otherwise they come here.
pub fn handle_key(event: KeyEvent) {
  if is_shortcut(event) or (event.key != "Enter" and event.key != " ") { return }
  event.prevent_default()
  if event.repeat { return }
  if event.key == "Enter" { return game.submit() }

  // A space in the middle of a name, as in "ice cream", is passed over.
  if game.draft.is_empty() { game.toggle_moving() }
}

pub view OrderPad() {
  <div class="pad">
    <div
      id="order"
      role="group"
      aria-label="Your order"
      tabindex="0"
      autofocus
      class.is-long={game.draft.size > 10}
      on.keydown={handle_key(event)}
    >
      for place, letter in game.draft.bytes key place {
        <span class="letter" class.is-dark={not game.service.kitchen.wiring.is_lit(letter)}>
          {wording.capital(letter)}
        </span>
      }
      <span class="caret"></span>
    </div>
    <button
      id="submit"
      class.primary={game.verdict is :ready(_, _) | :needs_plugs(_, _, _)}
      disabled={game.draft.is_empty()}
      on.click={
        game.submit()
        focus()
      }
    >
      if game.verdict is :needs_plugs(_, _, [letter, ..]) {
        "Light {wording.capital(letter)}"
      } else {
        "Serve"
      }
    </button>
  </div>
  <p role="status" class="message is-{game.message.tone.name}">{game.message.text}</p>
}
