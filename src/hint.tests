import ./carousel { Plan }
import ./gears { Gear, Lever }

// The lead horse is faster than the ring beside him until the lever reverses him.
const test_plan: Plan = [
  "________________",
  "________________",
  "________________",
  "________________",
  ".n_|...n__..1...",
  "@A..__..|....._.",
  "H...........h.h.",
]

fn new_game(beats: Size) -> Game {
  Game.new(
    test_plan,
    [1, 1, 1, 1, 2, 1, 2],
    [Lever { gear: Gear { ring: 6, drive: :reversed } }],
    beats,
  )
}

// Tries every line of play, and remembers nothing.
fn can_win(position: Game) -> Bool {
  if position.outcome() is not :playing { return position.outcome() is :won }
  moves: List<Move> = [:wait, :pull]
  (moves + carousel.Direction.all.map(direction => Move.step(direction))).any(move => {
    var next = copy position
    next.play(move) is none and can_win(next)
  })
}

test "following hints wins, and then there are no more" {
  var position = new_game(7)
  expect can_win(position)
  while find([], position) is some(:play(move)) { expect position.play(move) is none }
  expect position.outcome() == :won and find([], position) is none
}

test "a tune that's too short has no hint" { expect find([], new_game(2)) is none }

test "a hint keeps a win in reach, or goes back no further than it has to" (moves: List<Move>) {
  var history = List<Game>(), position = new_game(7)
  for move in moves {
    before = position
    if position.play(move) is none { history.push(before) }
  }

  match find(history, position) {
    none => expect position.outcome() == :won
    some(:play(move)) => expect position.play(move) is none and can_win(position)
    some(:undo(count)) => {
      at = history.size - count
      expect can_win(history[at]) and not history[at + 1..].any(can_win) and not can_win(position)
    }
  }
}
