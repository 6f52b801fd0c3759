// The evening's reckoning, with the player's dish for each ticket beside the chef's.
import ./evening { Ticket }
import ./menu { Answer }
import ./service { Service }
import ./wiring { Move }

// `not_reached` is for those who were still waiting when the restaurant closed early.
pub type Outcome = fed(Answer) | walked_out | not_reached

pub data Line {
  number: Int,
  ticket: Ticket,
  outcome: Outcome,
  chef_moves: List<Move>,
  chef_answer: Answer,
}

pub fn lines(service: Service) -> List<Line> {
  var found = List<Line>()
  for number, ticket in service.evening.tickets {
    outcome = outcome_of(service, number)
    chef_moves = service.evening.chef_moves(number)
    chef_answer = service.evening.chef_answer(number)
    found.push(Line { number, ticket, outcome, chef_moves, chef_answer })
  }

  found
}

fn outcome_of(service: Service, number: Int) -> Outcome {
  left = service.departures.first_where(it => it.diner.number == number) else return :not_reached
  if left.meal is some(meal) { :fed(meal) } else { :walked_out }
}
