// A supper club's bookings, which stay in view so that plugs can be moved ahead for them.
import icons { Icon }
import ../game
import ../rules/bookings { Whereabouts }
import ../wording
import ./usual { Usual }

fn how_far_off(whereabouts: Whereabouts) -> Text {
  match whereabouts {
    :seated(diner) => "at {wording.table_name(diner)}"
    :at_the_door(1) => "next in"
    :at_the_door(2) => "2nd in line"
    :at_the_door(3) => "3rd in line"
    :at_the_door(place) => "{place}th in line"
  }
}

pub view Bookings() {
  live booked = bookings.still_to_come(game.service)

  <section id="bookings" aria-labelledby="bookings-title">
    <h2 id="bookings-title"><Icon name={icons.heart}/>"Bookings"</h2>
    if @booked.is_empty() {
      <p>"No more regulars tonight."</p>
    } else {
      <ol>
        for booking in @booked key booking.usual.dish {
          <li>
            <Usual usual={booking.usual}/>
            <small>{how_far_off(booking.whereabouts)}</small>
          </li>
        }
      </ol>
    }
  </section>
}
