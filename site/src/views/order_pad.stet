// The display that shows the word being typed, and what would come of serving it.
import ../game
import ../wording

pub fn focus() { Window.focus("order") }

pub view OrderPad() {
  <div class="pad">
    <div
      id="order"
      role="group"
      aria-label="Your order"
      tabindex="0"
      class.is-long={game.draft.size > 10}
      on.keydown.enter={if not event.repeat { game.submit() }}
    >
      for place, letter in game.draft.bytes key place {
        <span class="letter" class.is-dark={not game.service.kitchen.wiring.is_lit(letter)}>
          {wording.capital(letter)}
        </span>
      }
      <span class="caret"></span>
    </div>
    <button
      id="submit"
      class.primary={game.verdict is :ready(_, _)}
      disabled={game.draft.is_empty()}
      on.click={
        game.submit()
        focus()
      }
    >
      "Serve"
    </button>
  </div>
  <p role="status" class="message is-{game.message.tone.name}">{game.message.text}</p>
}
