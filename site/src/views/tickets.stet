// The rail of tickets: one for each table, and a list of who's next at the door.
import ../game
import ../rules/advice
import ../rules/service { Diner, full_candle, table_count }
import ../wording
import ./order_pad
import ./ticket_icon { TicketIcon }
import ./usual { Usual }

const shown_at_the_door = 3

pub view Tickets() {
  <section class="rail" aria-label="Tickets">
    for table in 0..table_count {
      <div class="peg">
        if game.service.diner_at(table) is some(diner) {
          <Ticket diner={diner} key={diner.number}/>
        }
      </div>
    }
    <Door/>
  </section>
}

view Ticket(diner: Diner) {
  live prospects = advice.prospects(game.service, diner)

  <button
    class="plain ticket"
    id="ticket-{diner.table + 1}"
    class.is-urgent={diner.candle == 1}
    aria-pressed={game.diner_in_hand?.number == diner.number}
    on.click={
      game.choose_table(diner.table)
      order_pad.focus()
    }
  >
    <span class="top">
      <span>"Table {diner.table + 1}"</span>
      if diner.ticket.is_critic { <span class="critic">"Critic ×2"</span> }
      if diner.ticket.is_regular() {
        <span class="regular"><TicketIcon ticket={diner.ticket}/>"Regular"</span>
      }
    </span>
    if diner.ticket.usual() is some(usual) {
      <strong class="their-usual">
        // A long name is drawn smaller, to fit on one line of a phone's ticket.
        <span style.font-size="min(1.3rem, {125 / usual.label.size}cqw)">
          <Usual usual={usual}/>
        </span>
      </strong>
    } else {
      <strong class="craving">
        <TicketIcon ticket={diner.ticket}/>
        {wording.ticket_name(diner.ticket)}
      </strong>
    }
    <span class="bottom">
      if diner.ticket.usual() is some(usual) {
        dark = game.service.kitchen.wiring.dark_letters(usual.word)
        <span class="prospects">{dark.size.with_noun("dark letter")}</span>
      } else if game.hints.for_diner(game.service, diner) is some(hint) {
        <span class="clue">{hint.clue()}</span>
      } else {
        <span class="prospects">"{@prospects.lit} lit · {@prospects.in_reach} in reach"</span>
      }
      <Patience candle={diner.candle}/>
    </span>
  </button>
}

view Patience(candle: Int) {
  if candle == 1 {
    <span class="patience">"Last chance"</span>
  } else {
    <span class="patience" role="img" aria-label="Waits for {candle} orders">
      for notch in 0..full_candle { <i class.is-burning={notch < candle}></i> }
    </span>
  }
}

view Door() {
  live queue = game.service.at_the_door()

  <div class="door">
    <h2>
      if @queue.is_empty() { "Nobody else is coming" } else { "{@queue.size} at the door" }
    </h2>
    <ol>
      for place, ticket in @queue.first_items(shown_at_the_door) key place {
        <li class.is-regular={ticket.is_regular()}>
          <TicketIcon ticket={ticket}/>
          {wording.ticket_name(ticket)}
          if ticket.is_critic { <span class="critic">" ×2"</span> }
        </li>
      }
    </ol>
  </div>
}
