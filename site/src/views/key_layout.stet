// Where each key is. Positions are percentages of the keyboard's width and height.
import ../rules/wiring { Letter }

const rows: List<Text> = ["qwertyuiop", "asdfghjkl", "zxcvbnm"]
const row_indents = [0.0, 0.4, 1.0]

pub const key_width = 10.0
pub const row_height = 25.0

pub data Point { x: F64, y: F64 }

// A key's top left corner.
pub fn corner(letter: Letter) -> Point {
  for row, keys in rows {
    column = keys.find(letter) else continue
    return Point { x: (row_indents[row] + F64(column)) * key_width, y: F64(row) * row_height }
  }

  panic("every letter has a key")
}

// Where a plug goes in, at the middle of a key's lower edge.
pub fn socket(letter: Letter) -> Point {
  Point { x: corner(letter).x + key_width / 2.0, y: corner(letter).y + row_height * 0.82 }
}

pub fn key_at(point: Point) -> Letter? {
  try wiring.alphabet.first_where(letter => is_within(point, letter))
}

fn is_within(point: Point, letter: Letter) -> Bool {
  across = (point.x - corner(letter).x) / key_width
  down = (point.y - corner(letter).y) / row_height
  0.0 <= across < 1.0 and 0.0 <= down < 1.0
}

expect wiring.alphabet.all(letter => key_at(socket(letter)) == letter)
expect key_at(Point { x: 50.0, y: 90.0 }) is none
expect corner('q') == Point { x: 0.0, y: 0.0 } and corner('m') == Point { x: 70.0, y: 50.0 }
expect wiring.alphabet.all(letter => corner(letter).x <= 90.0)
