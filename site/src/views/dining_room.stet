// The candlelit room. It only pictures what the tickets say, so screen readers skip it.
import ../game
import ../rules/calendar
import ../rules/service { Departure, Diner, Table, table_count }
import ./order_pad
import ./person { Mood, Person }
import ./scenery
import ./ticket_icon { TicketIcon }

const shown_in_the_doorway = 4

pub view DiningRoom() {
  <div
    class="room"
    class.is-club={calendar.is_club(game.service.evening.number)}
    aria-hidden="true"
  >
    <scenery.Paints/>
    for table in 0..table_count { <Bay table={table}/> }
    <Queue/>
  </div>
}

view Bay(table: Table) {
  live diner = game.service.diner_at(table)
  live leaver = game.service.last_leavers().first_where(left => left.diner.table == table)

  <svg
    id="table-{table + 1}"
    class="bay"
    role="presentation"
    class.is-empty={@diner is none}
    viewBox="0 0 240 220"
    preserveAspectRatio="xMidYMax meet"
    on.click={
      game.choose_table(table)
      order_pad.focus()
    }
  >
    // A three-star evening ends with the town's lights flickering on for a while.
    <scenery.ArchedWindow bay={table} has_lights={game.service.stars() == 3}/>
    <scenery.Chair/>
    if @leaver is some(left) {
      <g class="leaving" key={left.diner.number}>
        <Seated diner={left.diner} mood={if left.meal is none { :cross } else { :delighted }}/>
      </g>
    }
    if @diner is some(diner) {
      <g class="seated" class.is-newcomer={@leaver is not none} key={diner.number}>
        <Seated diner={diner} mood={if diner.candle <= 2 { :worried } else { :calm }}/>
      </g>
    }
    <g class="cloth"><scenery.Tablecloth/></g>
    <Candle notches={@diner?.candle else 0}/>
    if @leaver is some(left) and left.meal is not none {
      <Meal left={left} key={left.diner.number}/>
    }
  </svg>
}

view Seated(diner: Diner, mood: Mood) {
  <g transform="translate(102 88)">
    <Person
      looks={person.looks_of(game.service.evening.number, diner.number)}
      mood={mood}
      is_critic={diner.ticket.is_critic}
      is_regular={diner.ticket.is_regular()}
    />
  </g>
}

view Candle(notches: Int) {
  live height = 4 + notches * 9

  <g transform="translate(176 166)">
    <rect class="wax" x="-5" y={-@height} width="10" height={@height} rx="2" fill="#fff1cf"/>
    <path fill="#b98d4a" d="M -9 -1 h 18 l -6 5 v 4 l 9 4 h -24 l 9 -4 v -4 Z"/>
    <g class="wick" style.translate="0 {-@height}px">
      <path stroke="#2b1208" stroke-width="1.5" d="M 0 0 v -4"/>
      if notches > 0 {
        <circle class="glow" cy="-10" r={70 + notches * 20} fill="url(#candlelight)"/>
        <g class="flame">
          <path fill="#ffab3d" d="M 0 -2 C -9 -4 -5 -14 0 -23 C 5 -14 9 -4 0 -2 Z"/>
          <path fill="#fffbe6" d="M 0 -3 C -4 -4 -3 -9 0 -14 C 3 -9 4 -4 0 -3 Z"/>
        </g>
      } else {
        <path class="smoke" d="M 0 -5 q -6 -8 0 -15 t 0 -15"/>
      }
    </g>
  </g>
}

// The dish lands on the plate, and what it paid floats away.
view Meal(left: Departure) {
  <g class="meal">
    <circle cx="102" cy="157" r="20" fill="#fff8e8" stroke="#b98d4a" stroke-width="2"/>
    <TicketIcon ticket={left.diner.ticket} x="89" y="144" width="26" height="26"/>
  </g>
  <text class="payment" x="172" y="84">"+{left.coins()}"</text>
}

view Queue() {
  live waiting = game.service.at_the_door().first_items(shown_in_the_doorway).list()

  <svg class="doorway" viewBox="0 0 240 220" preserveAspectRatio="xMidYMax meet">
    <scenery.Doorway/>
    for place, ticket in reverse @waiting key game.service.arrivals + place {
      // A regular stands out from the gloom, however far back they are.
      (light, color) = if ticket.is_regular() {
        (1.0, 1.0)
      } else {
        (0.75 - F64(place) * 0.14, 0.6)
      }
      <g
        class="waiting"
        style.translate="{[98, 148, 88, 138][place]}px {146 - place * 21}px"
        style.scale={0.92 - F64(place) * 0.11}
        style.filter="brightness({light}) saturate({color})"
      >
        <Person
          looks={person.looks_of(game.service.evening.number, game.service.arrivals + place)}
          mood={:calm}
          is_critic={ticket.is_critic}
          is_regular={ticket.is_regular()}
          is_standing={true}
        />
      </g>
    }
  </svg>
}
