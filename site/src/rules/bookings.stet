// The usuals that are still to come, and how far off their regulars are.
import ./menu { Answer }
import ./service { Diner, Service }

// The next to come in has place 1 at the door.
pub type Whereabouts = seated(Diner) | at_the_door(place: Int)

pub data Booking { usual: Answer, whereabouts: Whereabouts }

// These are in the order of their tickets.
pub fn still_to_come(service: Service) -> List<Booking> {
  // A dish is never kept from the player without showing in the bookings, nor the other way round.
  claim every dish: Int {
    service.is_kept(dish) == result.any(booking => booking.usual.dish == dish)
  }

  var found = List<Booking>()
  for diner in service.seated {
    usual = diner.ticket.usual() else continue
    found.push(Booking { usual, whereabouts: :seated(diner) })
  }

  for ahead, ticket in service.at_the_door() {
    usual = ticket.usual() else continue
    found.push(Booking { usual, whereabouts: :at_the_door(ahead + 1) })
  }

  found
}
