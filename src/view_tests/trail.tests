// A plain model of one ride's moves, restarts and undos. It shares no code with the app's.
import ../game { Game, Move }
import ../ride { Ride }

// A position, and the moves that led to it from the ride's start.
pub data Stop { game: Game, moves: List<Move> = [] }

pub fn Stop.score(self) -> Size { @moves.count(move => move is not :wait) }

// Each position that undo can go back to, and last the one on screen.
pub data Trail { stops: List<Stop> }

pub fn Trail.new(ride: Ride) -> Trail { Trail { stops: [Stop { game: ride.start() }] } }

pub fn Trail.latest(self) -> Stop { @stops[@stops.size - 1] }

pub fn Trail.follow(edit self, key: Char) {
  var position = @latest().game
  if move_for(key) is some(move) and position.play(move) is none {
    @stops.push(Stop { game: position, moves: @latest().moves + [move] })
  }

  if key == 'r' and @latest() != @stops[0] { @stops.push(@stops[0]) }
  if key == 'u' and @latest().moves.last() is some(:wait) {
    while @latest().moves.last() is some(:wait) { _ = @stops.pop() }
  } else if key is 'u' | '\x7f' and @stops.size > 1 {
    _ = @stops.pop()
  }
}

pub table move_for(key: Char) -> Move? {
  'w'  => :step(:inward)
  's'  => :step(:outward)
  'a'  => :step(:backward)
  'd'  => :step(:forward)
  ' '  => :wait
  '\r' => :pull
  else => none
}
