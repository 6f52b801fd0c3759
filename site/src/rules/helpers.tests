// What the rules' tests share.
import ./calendar { EveningNumber }
import ./evening { Evening }
import ./menu { Answer }
import ./service { Diner, Service, Table }
import ./wiring { Letter, Wiring }

// The first evening opens with A, C, E, N, O, P, R, S and T lit. Its tickets are for a fruit, a
// vegetable, something sweet, something hot, a fish for a critic, and some meat.
pub fn first_evening() -> Service { Service(Evening(1)) }

// An evening before its first order, with each of these plugs moved if the rules allow it.
pub fn after_moves(number: EveningNumber, moves: [(u8, Letter)]) -> Service {
  var service = Service(Evening(number))
  for (plug, to) in moves {
    service.move_plug(service.kitchen.wiring.plugs[plug % 9], to) catch _ { continue }
  }

  service
}

pub fn on_menu(word: Str) -> Answer { menu.find(word) else panic("not on the menu") }

pub fn seated_at(service: Service, table: Table) -> Diner {
  service.diner_at(table) else panic("the table is empty")
}

pub fn wired(letters: Str) -> Wiring { Wiring.of(letters) else panic("not nine different letters") }
