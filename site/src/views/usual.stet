// A usual's name, with each letter lit or dark as its key is now.
import ../game
import ../rules/menu { Answer }
import ../rules/wiring { Letter }
import ../wording

pub view Usual(usual: Answer) {
  live keys = game.service.kitchen.wiring

  <span class="usual" role="img" aria-label={wording.about_letters(usual, @keys)}>
    for place, byte in usual.label.bytes key place {
      if Letter.of(byte) is some(letter) {
        <span class={if @keys.is_lit(letter) { "is-lit" } else { "is-dark" }}>
          {wording.capital(letter)}
        </span>
      } else {
        " "
      }
    }
  </span>
}
