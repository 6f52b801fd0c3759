// The chef, who has two ways out for a player who's stuck on the ticket in hand.
import icons { Icon }
import widgets/dialog
import ../game
import ../rules/advice
import ../rules/service { Diner }
import ../wording
import ./order_pad
import ./person { Looks, Person }

const looks = Looks {
  skin: "#d99a66",
  hair: "#3a2318",
  coat: "#f3ead8",
  style: :short,
  finery: :scarf,
}

fn confirm_turning_away(diner: Diner) {
  detail = if advice.closes_if_turned_away(game.service, diner) {
    "The restaurant will close early, with too many walkouts."
  } else {
    "It counts as a walkout and as an order, so you get two fresh moves."
  }

  question = "Send {wording.table_name(diner)} home hungry?"
  if await dialog.confirm(
    question,
    detail: detail,
    accept: "Send them home",
    decline: "Keep trying",
    is_destructive: true,
  ) {
    game.turn_away(diner)
  }

  await next_draw()
  order_pad.focus()
}

pub view Chef() {
  <aside aria-label="Help from the chef">
    <Portrait/>
    if game.diner_in_hand is some(diner) {
      if diner.ticket.is_regular() {
        <p>"Hints on {wording.table_name(diner)} are free."</p>
      } else {
        <p>"Stuck on {wording.table_name(diner)}?"</p>
      }
      <button
        disabled={game.hints.left() == 0 and not diner.ticket.is_regular()}
        on.click={
          game.ask_chef(diner)
          order_pad.focus()
        }
      >
        <Icon name={icons.lightbulb}/>
        "Hint ({game.hints.left()})"
      </button>
      <button on.click={await confirm_turning_away(diner)}>
        <Icon name={icons.door_open}/>
        "Turn away"
      </button>
    }
  </aside>
}

view Portrait() {
  <svg class="portrait" viewBox="-60 -76 120 150" aria-hidden="true">
    <Person
      looks={looks}
      mood={if game.service.walkouts() > 0 { :worried } else { :calm }}
      is_critic={false}
    />
    <path
      fill="#fffaf0"
      d="M -21 -14 V -38 a 14 14 0 0 1 2 -27 a 21 16 0 0 1 38 0 a 14 14 0 0 1 2 27 V -14 Q 0 -20 -21 -14 Z"
    />
    <path
      fill="none"
      stroke="#d6c7a8"
      stroke-width="1.5"
      d="M -21 -25 Q 0 -31 21 -25 M -9 -33 v -16 M 9 -33 v -16"
    />
    <path
      fill="#3a2318"
      d="M 1 8 Q -6 5 -10 9 Q -13 10 -15 6 Q -13 16 1 11 Q 15 16 17 6 Q 15 10 12 9 Q 8 5 1 8 Z"
    />
  </svg>
}
