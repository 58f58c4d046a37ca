// Finds a way to win from a position, by trying every move and remembering each position it meets.
import ./carousel { place_count }
import ./game { Game, Move }
import ./gears { ring_count }

pub type Hint =
  | play(Move)
  | undo(Size)  // The ride can't be won without taking back this many moves.

pub const all_moves: List<Move> = [
  :pull,
  :step(:outward),
  :step(:inward),
  :step(:forward),
  :step(:backward),
  :wait,
]

// The first move of a win, and how many of that win's moves aren't waits.
data Choice { move: Move, effort: Size }

// A Search is for one ride, since a position's key leaves out what never changes.
type Search { known: Map<Int, Choice?> = Map() }

// `history` has the positions before `current`, oldest first. Returns none if the ride is won
// already, or never could be.
pub fn find(history: [Game], current: Game) -> Hint? {
  if current.outcome() is :won { return none }

  var search = Search {}
  if search.best_choice(current) is some(choice) { return :play(choice.move) }
  for index, earlier in reverse history {
    if search.best_choice(earlier) is not none { return :undo(history.size - index) }
  }

  none
}

// Prefers the win that takes the least effort, so that hints don't wander about to use up the tune.
fn Search.best_choice(edit self, position: Game) -> Choice? {
  // Each plume takes a beat to gather.
  if position.beats_left < max(position.missing.size, 1) { return none }

  key = key_of(position)
  if @known.get(key) is some(known) { return known }

  var best: Choice? = none
  for move in all_moves {
    var next = copy position
    if next.play(move) is not none { continue }
    rest = @effort_to_win(next) else continue
    effort = if move is :wait { rest } else { rest + 1 }
    if best is some(earlier) and earlier.effort <= effort { continue }
    best = Choice { move, effort }
  }

  @known[key] = best
  best
}

fn Search.effort_to_win(edit self, position: Game) -> Size? {
  if position.outcome() is :won { 0 } else { @best_choice(position)?.effort }
}

// Packs all that can differ between two unfinished positions of one ride.
fn key_of(position: Game) -> Int {
  var key: Int = position.beats_left
  for offset in position.carousel.offsets { key = key * place_count + offset }
  key = (key * ring_count + position.ostrich.ring) * place_count + position.ostrich.place
  for lever in position.gearbox.levers {
    key = key * 2 + if lever.is_engaged { 1 } else { 0 }
  }

  for plume in carousel.Plume.all {
    key = key * 2 + if position.missing.has(plume) { 1 } else { 0 }
  }

  key
}
