// These tests share nothing with the tool that chose the rides, and take their figures from
// NOTES.md. hint.tests checks each par.
import codec
import sha256
import ./carousel { Spot, Tile, place_count }
import ./explore
import ./game { Game }
import ./gears { ring_count }
import ./rides
import ./sketch

test "each ride has its grade's beats, plumes, levers and par" {
  expect all.size == 300
  for index, ride in all {
    start = ride.start()
    facts = (start.beats_left, start.missing.size, start.gearbox.levers.size)
    match 100 + index {
      100..=199 => expect ride.name == "Gentle" and facts is (12..=16, 2, 0) and ride.par >= 6
      200..=299 => expect ride.name == "Geared" and facts is (16..=20, 3, 1..=2) and ride.par >= 10
      else => expect ride.name == "Grand" and facts is (20..=28, 3..=4, 3..=5) and ride.par >= 14
    }
  }
}

fn count_of(tile: Tile, position: Game) -> Size {
  sketch.all_spots.count(spot => position.carousel.tile_at(spot) == tile)
}

test "she starts on plain floor with every lever off, and each piece has one place" {
  for ride in all {
    start = ride.start()
    expect start.carousel.tile_at(start.ostrich) == :floor and count_of(:lead_horse, start) == 1
    for plume in start.missing { expect count_of(:plume(plume), start) == 1 }
    for index, lever in start.gearbox.levers {
      expect not lever.is_engaged and count_of(:lever(index), start) == 1
    }
  }
}

test "every win takes its grade's pulls, and on a Grand ride she can reach a jam" {
  set_time_limit(300s)
  number = each(100..400)
  start = all[number - 100].start()
  positions = explore.reachable(start)

  var fewest_pulls = Map.of_pairs([(start, 0)]), can_jam = false, win_count = 0
  for position in positions {
    pulls = fewest_pulls.get(position) else panic("a position comes after those that lead to it")
    for (move, next) in explore.successors(position) {
      total = if move is :pull { pulls + 1 } else { pulls }
      edit fewest = fewest_pulls.get_or_insert(next, total)
      fewest = min(fewest, total)
    }

    var pulled = copy position
    if pulled.play(:pull) is some(:jammed(_)) { can_jam = true }
    if position.outcome() is :won {
      win_count += 1
      expect pulls >= number / 100 - 1
    }
  }

  expect win_count > 0 and (can_jam or number < 300)

  // No hint searches more than these. Ride 7 has nine times as many.
  expect positions.size <= 100_000
}

// The gaps, poles and benches of each ring, turned to whichever place sorts first.
fn pattern_of(position: Game) -> List<Text> {
  List.filled_by(ring_count, ring => {
    var marks = ""
    for place in 0..place_count {
      marks.add(match position.carousel.tile_at(Spot { ring, place }) {
        :gap => "_"
        :pole => "|"
        :bench => "n"
        else => "."
      })
    }

    List.filled_by(place_count, turn => marks[turn..] + marks[..turn]).sorted()[0]
  })
}

test "no two rides have the same gaps, poles and benches, however their rings are turned" {
  starts = rides.all.map(ride => ride.start())
  expect Set.of(starts.map(start => pattern_of(start))).size == 307

  var turned = copy starts[0]
  expect turned.play(:wait) is none and pattern_of(turned) == pattern_of(starts[0])
}

test "each grade has its lead horse on at least three rings" {
  for grade in all.chunks(100) {
    expect Set.of(grade.map(ride => ride.start().lead_horse.ring)).size >= 3
  }
}

// Players know these rides by their numbers. If this fails, undo what changed them.
test "each number gives the ride that it always has" {
  designs = all.map(ride => ride.design)
  described = designs.map(made => "{made.tune} {made.paces} {made.levers} {made.plan}").join("\n")
  expect codec.hex(sha256.sha256(described))
    == "b4c4c165da56a32af187c3d8dbf7ebbd306d79e91e3ba441eca5a1121cff4639"
}
