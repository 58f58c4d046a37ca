import random
import ./carousel { Plan }
import ./explore { reachable, successors }
import ./gears { Gear, Lever, Paces }
import ./graded
import ./named

// The lead horse is faster than the ring beside him until the lever reverses him.
const test_plan: Plan = [
  "________________",
  "________________",
  "________________",
  "________________",
  ".n_|...n__..1...",
  "@A..__..|....._.",
  "H...........h.h.",
]

fn new_game(beats: Size) -> Game {
  Game.new(
    test_plan,
    [1, 1, 1, 1, 2, 1, 2],
    [Lever { gear: Gear { ring: 6, drive: :reversed } }],
    beats,
  )
}

// None of these positions counts a wait, so each takes one press of u.
fn hint_after(earlier: [Game], current: Game) -> Hint? {
  find((earlier + [current]).map(position => Position { game: position }))
}

// The hint at a position that has nothing to take back.
pub fn hint_at(position: Game) -> Hint? { hint_after([], position) }

// Tries every line of play, and remembers nothing.
fn can_win(position: Game) -> Bool {
  if position.outcome() is not :playing { return position.outcome() is :won }
  successors(position).any(((_, next)) => can_win(next))
}

test "following hints wins, and then there are no more" {
  var position = new_game(7)
  expect can_win(position)
  while hint_at(position) is some(:play(move)) { expect position.play(move) is none }
  expect position.outcome() == :won and hint_at(position) is none
}

test "a tune that's too short has no hint" { expect hint_at(new_game(2)) is none }

test "a hint keeps a win in reach, or goes back no further than it has to" (
  hinted: u8,
  moves: List<Move>,
) {
  var history = List<Game>(), position = new_game(7)

  // Random moves alone never get as far as a win.
  for _ in 0..hinted % 8 {
    some(:play(move)) = hint_after(history, position) else panic("the hints lost the win")
    history.push(position)
    expect position.play(move) is none
  }

  for move in moves {
    before = position
    if position.play(move) is none { history.push(before) }
  }

  match hint_after(history, position) {
    none => expect position.outcome() == :won
    some(:play(move)) => expect position.play(move) is none and can_win(position)
    some(:undo(Rewind { moves: count, .. })) => {
      at = history.size - count
      expect can_win(history[at]) and not history[at + 1..].any(can_win) and not can_win(position)
    }
  }
}

// The fewest steps and pulls that win from each position. One that can't be won is left out.
type Scores = Map<Game, Size>

// Works back from the end of the tune.
fn scores_for(positions: [Game]) -> Scores {
  var scores = Scores()
  for position in reverse positions {
    if position.outcome() is :won { scores[position] = 0 }
    if winning_choices(position, scores).map(choice => choice.score).min() is some(least) {
      scores[position] = least
    }
  }

  scores
}

fn winning_choices(position: Game, scores: Scores) -> List<Choice> {
  successors(position).filter_map(((move, next)) => {
    rest = try scores.get(next)
    Choice { move, score: if move is :step(_) | :pull { rest + 1 } else { rest } }
  })
}

// Holds the search to the table of scores at every position, and then follows the hints. Returns
// the fewest steps and pulls that win from the start.
fn check_every_position(start: Game) -> Size? {
  positions = reachable(start)
  scores = scores_for(positions)
  var search = Search {}
  for position in positions {
    if position.outcome() is not :playing { continue }
    choice = search.best_choice(position)
    expect choice?.score == scores.get(position)
    if choice is some(chosen) { expect winning_choices(position, scores).has(chosen) }
  }

  expect score_by_hints(start) == scores.get(start)
  scores.get(start)
}

// The steps and pulls of a player who follows the hints, or none if that doesn't win.
fn score_by_hints(start: Game) -> Size? {
  var position = copy start, score: Size = 0
  while hint_at(position) is some(:play(move)) {
    expect position.play(move) is none
    if move is not :wait { score += 1 }
  }

  if position.outcome() is :won { score } else { none }
}

test "at every position of the seven named rides, a hint begins a win with the lowest score" {
  set_time_limit(300s)
  ride = named.all[each(0..named.count)]
  expect check_every_position(ride.start()) == ride.par
}

// A short ride on the outer three rings, with two plumes and three levers that can jam. Each lever
// and plume is in several places, so that many such rides can be won, and in more than one way.
fn random_ride(paces: Paces, edit rng: random.Rng) -> Game {
  var marks = copy "@Hh111222AAABBBCCCnnn|||_____...................".bytes
  rng.shuffle(edit marks)
  var plan = test_plan
  for index in 0..3 {
    plan[4 + index] = marks[index * place_count..(index + 1) * place_count].utf8_lossy()
  }

  levers: List<Lever> = [
    Lever { gear: Gear { ring: 6, drive: :along(5) }, is_engaged: true },
    Lever { gear: Gear { ring: 6, drive: :against(4) } },
    Lever { gear: Gear { ring: 5, drive: :reversed } },
  ]
  Game.new(plan, paces, levers, 7)
}

test "on a random ride, a hint leads to the lowest score, or goes back the fewest moves" (
  paces: Paces,
  seed: u64,
  moves: List<Move>,
) {
  var rng = random.new(seed)
  start = random_ride(paces, edit rng)
  _ = check_every_position(start)

  scores = scores_for(reachable(start))
  var history = List<Game>(), position = copy start
  for move in moves {
    before = position
    if position.play(move) is not none { continue }
    history.push(before)

    last_chance = (history + [position]).find_last_where(earlier => scores.has(earlier))
    match hint_after(history, position) {
      none => expect position.outcome() == :won or last_chance is none
      some(:undo(Rewind { moves: count, .. })) =>
        expect count > 0 and last_chance == history.size - count
      some(:play(hinted)) => expect winning_choices(position, scores).any(choice => {
        choice.move == hinted and choice.score == scores.get(position)
      })
    }
  }
}

test "on each of rides 100 to 399, following the hints scores par, and no win scores less" {
  set_time_limit(600s)
  ride = graded.all[each(0..graded.all.size)]
  expect check_every_position(ride.start()) == ride.par
}
