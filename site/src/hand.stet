// What the player's hands are doing, which decides what pressing a letter does.
import ./rules/wiring { Letter }

pub type Hand =
  | typing
  // They've asked to move a plug, and haven't yet picked either end of the move.
  | choosing
  // They've picked the lit key to take a plug from. It stays lit until the plug is in another.
  | holding(from: Letter)
  // They've picked the dark key that's to get a plug.
  | lighting(to: Letter)
