// Which keys the generator lights.

pub const lit_keys = 9

pub type Letter = u8 where 'a' <= it <= 'z'

pub const alphabet: List<Letter> = "abcdefghijklmnopqrstuvwxyz".bytes.filter_map(c => Letter.of(c))

pub data Move { from: Letter, to: Letter }

// The key that each plug is in. A plug keeps its place in the list when it's moved.
pub type Wiring { pub readonly plugs: List<Letter> }
  // Exactly nine keys are lit, since there are nine plugs and no two share a key.
  claim @plugs.size == 9
  claim every later in 0..@plugs.size {
    every earlier in 0..later { @plugs[earlier] != @plugs[later] }
  }

// Returns none unless the letters are nine different ones.
pub fn Wiring.of(letters: [u8]) -> Wiring? {
  claim (result is not none)
    == (letters.size == 9 and letters.all_distinct(c => c) and letters.all(c => 'a' <= c <= 'z'))
  claim if result is some(made) {
    every i in 0..9 { made.plugs[i] == letters[i] }
  }

  var plugs = List<Letter>()
  for byte in letters {
    letter = try Letter.of(byte)
    if plugs.has(letter) { return none }
    plugs.push(letter)
  }

  if plugs.size != lit_keys { return none }
  Wiring { plugs }
}

pub fn Wiring.is_lit(self, letter: u8) -> Bool {
  claim result == any plug in @plugs { plug == letter }

  @plugs.any(plug => plug == letter)
}

pub fn Wiring.can_type(self, word: Str) -> Bool {
  // A lit letter can be repeated freely.
  claim result == every letter in word.bytes {
    any plug in @plugs { plug == letter }
  }

  word.bytes.all(letter => @is_lit(letter))
}

// The keys that would have to be lit to type a word, each listed once.
pub fn Wiring.dark_letters(self, word: Str) -> List<Letter> {
  claim every key: Letter {
    result.has(key) == (word.bytes.has(key) and not @is_lit(key))
  }

  claim result.all_distinct(key => key)

  var dark = List<Letter>()
  for byte in word.bytes {
    letter = Letter.of(byte) else continue
    if not @is_lit(letter) and not dark.has(letter) { dark.push(letter) }
  }

  dark
}

// How many plugs it takes to get here from an earlier wiring.
pub fn Wiring.moves_since(self, earlier: Wiring) -> Int {
  claim result == @plugs.count(plug => not earlier.plugs.has(plug))

  @plugs.count(plug => not earlier.is_lit(plug))
}

// Each plug that's in another key in a later wiring.
pub fn Wiring.moves_to(self, later: Wiring) -> List<Move> {
  var moves = List<Move>()
  for plug, from in @plugs {
    if later.plugs[plug] != from { moves.push(Move { from, to: later.plugs[plug] }) }
  }

  moves
}

// Returns none unless `from` is lit and `to` is dark.
pub fn Wiring.with_move(self, from: Letter, to: Letter) -> Wiring? {
  claim (result is not none) == (@is_lit(from) and not @is_lit(to))
  claim if result is some(moved) {
    every key: u8 {
      moved.is_lit(key) == (key == to or (key != from and @is_lit(key)))
    }
  }

  plug = try @plugs.find(from)
  if @is_lit(to) { return none }
  var plugs = @plugs
  plugs[plug] = to
  Wiring { plugs }
}
