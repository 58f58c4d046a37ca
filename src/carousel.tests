const test_plan: Plan = [
  "................",
  "|..n_|_..._.....",
  "|.._......|....|",
  "...|...hH.......",
  "|.._............",
  "_..A.........1..",
  "..........|.....",
]

fn at(ring: Ring, place: Place) -> Spot { Spot { ring, place } }

fn step(from: Spot, direction: Direction) -> Landing {
  Carousel.from_plan(test_plan).landing(from, direction)
}

test "each ring turns by its own amount, forward or backward, and comes round again" {
  var carousel = Carousel.from_plan(test_plan)
  carousel.turn([1, -4, 1, 2, 1, 3, 1])
  expect carousel.tile_at(at(1, 15)) == :bench
  expect carousel.tile_at(at(3, 9)) == :horse and carousel.tile_at(at(3, 10)) == :lead_horse
  expect carousel.tile_at(at(5, 0)) == :plume(:crimson) and carousel.tile_at(at(5, 6)) == :lever(0)
}

test "a step goes one place, in any of four directions" {
  expect step(at(4, 12), :inward) == :lands(at(3, 12))
  expect step(at(4, 12), :outward) == :lands(at(5, 12))
  expect step(at(0, 15), :forward) == :lands(at(0, 0))
  expect step(at(0, 0), :backward) == :lands(at(0, 15))
}

test "the hub, the rim, a gap and a horse each stop her" {
  expect step(at(0, 5), :inward) == :blocked(:hub)
  expect step(at(6, 5), :outward) == :blocked(:rim)
  expect step(at(1, 9), :forward) == :blocked(:gap)
  expect step(at(3, 6), :forward) == :blocked(:horse)
  expect step(at(4, 8), :inward) == :blocked(:horse)
}

test "she swings past every pole in line, if there's footing beyond" {
  expect step(at(0, 0), :outward) == :lands(at(3, 0))
  expect step(at(2, 14), :forward) == :lands(at(2, 1))
  expect step(at(3, 0), :outward) == :blocked(:gap)
  expect step(at(5, 10), :outward) == :blocked(:rim)
}

test "she leaps gaps and poles from a bench, but not back to it" {
  expect step(at(1, 3), :forward) == :lands(at(1, 7))
  expect step(at(1, 3), :outward) == :lands(at(5, 3))
  expect step(at(5, 3), :inward) == :blocked(:gap)
}

test "a step on a ring of poles comes back to where it began" {
  var plan = test_plan
  plan[0] = "|||.||||||||||||"
  expect Carousel.from_plan(plan).landing(at(0, 3), :forward) == :lands(at(0, 3))
}

expect find_mark(test_plan, 'H') == at(3, 8) and find_mark(test_plan, '@') is none

test "each mark of a plan is read as its own tile, in its own place" {
  var plan = test_plan
  plan[2] = ".@_n|hH1234ABCDE"
  carousel = Carousel.from_plan(plan)
  tiles = List.filled_by(place_count, place => carousel.tile_at(at(2, place)))
  expect tiles[..7] == [:floor, :floor, :gap, :bench, :pole, :horse, :lead_horse]
  expect tiles[7..11] == [:plume(:crimson), :plume(:ivory), :plume(:jade), :plume(:azure)]
  expect tiles[11..] == [:lever(0), :lever(1), :lever(2), :lever(3), :lever(4)]
}
