// Helpers for tests that try every way to play a ride.
import ./carousel
import ./game { Game, Move }

// Each move that isn't refused, with the position that it leads to.
pub fn successors(position: Game) -> List<(Move, Game)> {
  moves: List<Move> = [:wait, :pull]
  (moves + carousel.Direction.all.map(direction => Move.step(direction))).filter_map(move => {
    var next = copy position
    if next.play(move) is none { (move, next) } else { none }
  })
}

// Every position that can come of this one, a beat at a time. They're compared whole, and not by
// the search's keys.
pub fn reachable(start: Game) -> List<Game> {
  var found = List<Game>(), latest: List<Game> = [start]
  while not latest.is_empty() {
    var following = Set<Game>()
    for position in latest {
      for (_, next) in successors(position) { following.add(next) }
    }

    found.append(replace(edit latest, following.keys()))
  }

  found
}
