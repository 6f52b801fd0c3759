// One step of the chef's plan for an evening, whether that's drawn or written down.
import ./craving { Craving }
import ./menu { Answer }
import ./wiring { Move }

// Most diners have a craving. A regular wants their usual, which the page shows under this name.
pub type Want = craving(Craving) | usual(Answer)

// The chef makes these moves, then any others that the answer needs, and serves it.
pub data Course { want: Want, moves: List<Move>, answer: Answer }
