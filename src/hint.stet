// Finds a way to win from a position, by trying every move and remembering each position it meets.
import ./carousel { place_count }
import ./game { Game, Move }
import ./gears { ring_count }
import ./history { Position }

// The move to make, or how far to go back if there's no winning from here.
pub type Hint = play(Move) | undo(Rewind)

// Some presses of u, and the moves that they take back between them.
pub data Rewind { presses: Size, moves: Size }

pub const all_moves: List<Move> = [
  :pull,
  :step(:outward),
  :step(:inward),
  :step(:forward),
  :step(:backward),
  :wait,
]

// The first move of a win, and what that win scores from here on.
data Choice { move: Move, score: Size }

// A Search is for one ride, since a position's key leaves out what never changes.
type Search { known: Map<Int, Choice?> = Map() }

// `trail` has each position that undo can go back to, oldest first, and then the one that she's in.
// Returns none if the ride is won already, or never could be.
pub fn find(trail: [Position]) -> Hint? {
  require not trail.is_empty()

  latest = trail.size - 1
  if trail[latest].game.outcome() is :won { return none }

  var search = Search {}
  for index, position in reverse trail {
    choice = search.best_choice(position.game) else continue
    if index == latest { return :play(choice.move) }

    // The last press may take back more waits than it has to, but she can wait those again.
    return :undo(shortest_rewind(trail, latest - index))
  }

  none
}

// The fewest presses that go back at least `needed` moves from the last position of `trail`.
fn shortest_rewind(trail: [Position], needed: Size) -> Rewind {
  claim result.moves == moves_undone(trail, result.presses) and result.moves >= needed
  claim result.presses == 0 or moves_undone(trail, result.presses - 1) < needed

  var presses: Size = 0, moves: Size = 0
  while moves < needed {
    moves += trail[trail.size - 1 - moves].moves_per_press()
    presses += 1
  }

  Rewind { presses, moves }
}

// Each press takes back the waits that led to a position, or else one move.
pub spec fn moves_undone(trail: [Position], presses: Int) -> Int {
  if presses <= 0 { return 0 }
  earlier = moves_undone(trail, presses - 1)
  position = trail.get(trail.size - 1 - earlier) else return earlier
  earlier + if position.waits > 0 { position.waits } else { 1 }
}

// Prefers the win that has the lowest score, so that hints don't wander about to use up the tune.
fn Search.best_choice(edit self, position: Game) -> Choice? {
  // Each plume takes a beat to gather.
  if position.beats_left < max(position.missing.size, 1) { return none }

  key = key_of(position)
  if @known.get(key) is some(known) { return known }

  var best: Choice? = none
  for move in all_moves {
    var next = copy position
    if next.play(move) is not none { continue }
    rest = @score_to_win(next) else continue
    score = if move is :wait { rest } else { rest + 1 }
    if best is some(earlier) and earlier.score <= score { continue }
    best = Choice { move, score }
  }

  @known[key] = best
  best
}

fn Search.score_to_win(edit self, position: Game) -> Size? {
  if position.outcome() is :won { 0 } else { @best_choice(position)?.score }
}

// Packs all that can differ between two unfinished positions of one ride.
fn key_of(position: Game) -> Int {
  var key: Int = position.beats_left
  for offset in position.carousel.offsets { key = key * place_count + offset }
  key = (key * ring_count + position.ostrich.ring) * place_count + position.ostrich.place
  for lever in position.gearbox.levers {
    key = key * 2 + if lever.is_engaged { 1 } else { 0 }
  }

  for plume in carousel.Plume.all {
    key = key * 2 + if position.missing.has(plume) { 1 } else { 0 }
  }

  key
}
