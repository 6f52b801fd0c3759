// The proof that counting a word's letters is enough to tell whether it's within two moves.
//
// `settled` is the wiring that moves are counted from. `letters` lists the word's letters once
// each, and `dark` those of them that `settled` doesn't light.
import ./menu { Word }
import ./wiring { Letter, Wiring }

pub proof fn counting_is_enough(
  word: Word,
  letters: [u8],
  dark: [Letter],
  settled: Wiring,
  keys: Wiring,
) {
  require are_letters_of(word.bytes, letters), are_dark_in(word.bytes, settled, dark)
  require keys.moves_since(settled) <= 2

  spec is_near = letters.size <= 9 and dark.size <= 2
  claim is_near == any lit: Wiring { lit.moves_since(settled) <= 2 and lit.can_type(word) }
  claim every to: Letter {
    if is_near and word.bytes.has(to) and not keys.is_lit(to) {
      any from in keys.plugs { is_spare(word.bytes, settled, keys, from, to) }
    }
  } by {
    a_plug_is_spare(word.bytes, letters, dark, settled, keys, to)
  }

  if is_near { the_word_can_be_lit(word, letters, dark, settled, keys, 0) }
  prove every lit: Wiring {
    if lit.can_type(word) { letters.size <= 9 and dark.size <= lit.moves_since(settled) }
  } by {
    spelling_takes_plugs(word, letters, dark, settled, lit)
  }
}

spec fn are_letters_of(word: [u8], letters: [u8]) -> Bool {
  letters.all_distinct(key => key) and every key: u8 { letters.has(key) == word.has(key) }
}

spec fn are_dark_in(word: [u8], settled: Wiring, dark: [Letter]) -> Bool {
  dark.all_distinct(key => key)
    and every key: Letter { dark.has(key) == (word.has(key) and not settled.is_lit(key)) }
}

// Keys that spell a word have a plug for each of its letters, and have moved one for each dark one.
proof fn spelling_takes_plugs(
  word: Str,
  letters: [u8],
  dark: [Letter],
  settled: Wiring,
  keys: Wiring,
) {
  require are_letters_of(word.bytes, letters), are_dark_in(word.bytes, settled, dark)
  require keys.can_type(word)
  claim letters.size <= 9 and dark.size <= keys.moves_since(settled)

  pigeonhole(letters, key => key, keys.plugs.map(plug => u8(plug)))
  pigeonhole(dark, key => key, keys.plugs.filter(plug => not settled.plugs.has(plug)))
}

// Whether `from` can give its plug to `to`, without darkening the word or making a third move.
spec fn is_spare(word: [u8], settled: Wiring, keys: Wiring, from: Letter, to: Letter) -> Bool {
  not word.has(from) and keys.with_move(from, to) is some(moved) and moved.moves_since(settled) <= 2
}

// However the plugs have been moved since the last order, one is spare for each dark letter.
proof fn a_plug_is_spare(
  word: [u8],
  letters: [u8],
  dark: [Letter],
  settled: Wiring,
  keys: Wiring,
  to: Letter,
) {
  require are_letters_of(word, letters), are_dark_in(word, settled, dark)
  require letters.size <= 9, dark.size <= 2, keys.moves_since(settled) <= 2
  require word.has(to), not keys.is_lit(to)
  claim any from in keys.plugs { is_spare(word, settled, keys, from, to) }

  if keys.plugs.first_where(plug => not word.has(plug) and not settled.is_lit(plug)) is some(from) {
    // A plug that has moved for nothing can move again at no cost.
    prove is_spare(word, settled, keys, from, to)
  } else if keys.plugs.first_where(plug => not word.has(plug)) is some(from) {
    // Otherwise each move has lit one of the word's dark letters, and there are only two of those.
    if keys.with_move(from, to) is some(moved) {
      pigeonhole(moved.plugs.filter(plug => not settled.plugs.has(plug)), key => key, dark)
    }
  } else {
    // With all nine plugs in the word's letters, none of those could still be dark.
    pigeonhole(keys.plugs, key => u8(key), letters)
  }
}

// Taking a spare plug for each dark letter in turn ends with the word lit.
proof fn the_word_can_be_lit(
  word: Word,
  letters: [u8],
  dark: [Letter],
  settled: Wiring,
  keys: Wiring,
  lit_so_far: Int,
) {
  require are_letters_of(word.bytes, letters), are_dark_in(word.bytes, settled, dark)
  require letters.size <= 9, dark.size <= 2, keys.moves_since(settled) <= 2
  require 0 <= lit_so_far <= word.size, every i in 0..lit_so_far { keys.is_lit(word.bytes[i]) }
  claim any lit: Wiring { lit.moves_since(settled) <= 2 and lit.can_type(word) }
  decreases word.size - lit_so_far

  if lit_so_far == word.size { return }
  if keys.is_lit(word.bytes[lit_so_far]) {
    the_word_can_be_lit(word, letters, dark, settled, keys, lit_so_far + 1)
  } else {
    to = Letter(word.bytes[lit_so_far])
    a_plug_is_spare(word.bytes, letters, dark, settled, keys, to)
    if keys.plugs.first_where(plug => is_spare(word.bytes, settled, keys, plug, to)) is some(from) {
      if keys.with_move(from, to) is some(moved) {
        the_word_can_be_lit(word, letters, dark, settled, moved, lit_so_far + 1)
      }
    }
  }
}
