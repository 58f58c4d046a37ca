import ./gears { Gear }

// The lead horse is on the rim. She starts on the ring beside him, 5 places behind, and gains 2
// places on each beat.
const test_plan: Plan = [
  "..n_..|...._..|.",
  ".|..._..n._.....",
  "...|....._..n__.",
  "_...n_...|....|.",
  "B..._..|..n..._.",
  "@1_............A",
  ".h.h.H..........",
]

fn new_game(beats: Size) -> Game {
  levers: List<Lever> = [
    Lever { gear: Gear { ring: 6, drive: :reversed } },
    Lever { gear: Gear { ring: 6, drive: :along(5) } },
  ]
  Game.new(test_plan, [1, 2, 1, 2, 3, 3, 1], levers, beats)
}

fn after(beats: Size, moves: [Move]) -> Game {
  var game = new_game(beats)
  for move in moves { expect game.play(move) is none }
  game
}

test "she steps first, and then the rings carry her and the horse" {
  game = after(9, [:step(:forward)])
  expect game.ostrich == Spot { ring: 5, place: 4 }
    and game.lead_horse == Spot { ring: 6, place: 6 }
  expect game.missing.is_empty() and game.beats_left == 8 and game.outcome() == :playing
}

test "passing wins on the last beat, and not a beat sooner or later" {
  // The second beat draws her level, which isn't yet past.
  expect after(2, [:step(:forward), :wait]).outcome() == :lost
  expect after(3, [:step(:forward), :wait, :wait]).outcome() == :won
  expect after(4, [:step(:forward), :wait, :wait, :wait]).outcome() == :lost
}

test "passing without a plume loses" {
  game = after(3, [:wait, :wait, :wait])
  expect game.has_just_passed and game.outcome() == :lost
}

test "passing from two rings away doesn't count" {
  game = after(3, [:step(:forward), :wait, :step(:inward)])
  expect game.lead_horse.places_to(game.ostrich) == 2 and game.outcome() == :lost
}

test "a lever takes a beat, and that beat already turns by the new gears" {
  game = after(9, [:step(:backward), :pull])
  expect game.lead_horse.place == 5 and game.beats_left == 7
}

test "each refusal says why" {
  var game = after(9, [:step(:forward)])
  expect game.play(:step(:forward)) == :blocked(:forward, :gap)
  expect game.play(:pull) == :no_lever

  game = after(9, [:step(:backward), :pull, :step(:forward), :step(:inward)])
  expect game.play(:pull) is some(:jammed(Clash { ring: 6, .. }))

  game = after(1, [:wait])
  expect game.play(each(Move.wait, Move.pull, Move.step(:inward))) == :tune_over
}

// The tiles that she'd meet by going once round her ring.
fn view_ahead(game: Game) -> List<carousel.Tile> {
  List.filled_by(place_count, places => game.carousel.tile_at(game.ostrich.shifted(places)))
}

test "unless she steps, she keeps her place among everything on her ring" (moves: List<Move>) {
  var game = new_game(40)
  for move in moves {
    before = view_ahead(game)
    _ = game.play(move)
    if move is not :step(_) { expect view_ahead(game) == before }
  }
}

test "waiting passes on the last beat from a gold place, and from no other" (
  moves: List<Move>,
  spare: u8,
) {
  var game = new_game(moves.size + 1 + spare % 20)
  for move in moves { _ = game.play(move) }
  is_promised = game.is_gold_place(game.ostrich)
  while game.play(:wait) is none {}
  expect game.has_just_passed == is_promised
}

fn gold_places(game: Game, ring: gears.Ring) -> List<Int> {
  List
    .filled_by(place_count, place => Int(place))
    .filter(place => game.is_gold_place(Spot { ring, place }))
}

test "the gold is as wide as her gain on the horse, and moves when he's reversed" {
  expect gold_places(new_game(1), 5) == [4, 5] and gold_places(new_game(3), 5) == [0, 1]
  expect gold_places(new_game(3), each(0, 1, 2, 3, 4, 6)).is_empty()
  expect gold_places(after(4, [:step(:backward), :pull]), 5) == [0, 1, 14, 15]
  expect not after(1, [:wait]).has_gold_footing()
}
