// A position as it's drawn, while the rings glide toward it. The game itself only ever moves by
// whole places.
import ./game { Game }
import ./gears { Ring }

pub data Scene {
  game: read Game,
  // The share of the latest turn that has yet to be shown, from 1 down to 0.
  remaining: F64,
  // While a win is being cheered, how far along that is, from 0 to 1.
  cheer: F64?,
}

// How many places behind its true position a ring is drawn.
pub fn Scene.lag(self, ring: Ring) -> F64 { F64(@game.gearbox.amounts[ring]) * @remaining }

// Halves go up.
pub fn nearest(number: F64) -> Int {
  (number + 0.5).floor().to_int() else panic("it's far off the screen")
}
