// What the game says of levers, refusals, plumes, wins and losses.
import random
import ../named
import ../rides
import ../sketch
import ./player {
  NamedIndex, Player, check_shows, random_keys, screen_after, unwrapped, winning_keys, words_after,
}
import ./readouts { ring_after }
import ./trail { move_for }

test "a lever says what it will do, and then what it did" {
  expect words_after("3ss s   w ").contains("Enter engages gear A, which turns ring 7 in reverse.")
  expect words_after("3ss s   w \r").contains("Gear A bites, and ring 7 turns -2 on each beat.")
  expect words_after("5ddddss").contains("Enter releases gear A, which turns ring 7 with ring 6.")
  expect words_after("5ddddss\r").contains("Gear A lets go, and ring 7 turns +3 on each beat.")
}

test "a lever that would jam names both gears, and what each asks, and costs no beat" {
  screen = words_after("5aaaaaa s\r")
  expect screen.contains(
    "gear A would turn ring 7 by +1 (with ring 6), but gear B would turn it by -2 (against ring 2). It can't do both."
  )
  expect screen.contains("A ● on ring 7 with ring 6 ✗ +1")
  expect screen.contains("B ○ off ring 7 against ring 2 ✗ -2")
  expect screen.contains("12 left") and words_after("5aaaaaa s").contains("12 left")
}

test "a move that's refused says why, and isn't a move to take back" {
  expect words_after("w").contains("That way is the hub")
  expect words_after("\r").contains("no lever here")
  expect screen_after("s\ru") == screen_after("")
}

test "the rim and a horse each refuse a step in their own words" {
  check_shows("6s", ["That way is off the carousel altogether.", " 24 left"])
  check_shows("6wwws", ["A horse is in the way, and he's bolted down.", " 21 left"])
  check_shows("6wwwsu", [" 22 left"])
}

const gap_that_passes = "She'd land in a gap. Go another way, or press Space to let the rings turn."
const gap_that_stays = "She'd land in a gap, and waiting won't help. Go another way."

test "waiting won't help with a gap that turns with her, or passes only when the tune is over" {
  (keys, beats) = each(("1asa", 12), ("4 ss", 18), ("g368\rww", 26), ("1sss         s", 2))
  check_shows(keys, [gap_that_stays, " {beats} left"])
}

test "Space is offered for a gap that passes in time, even for the last beat" {
  check_shows("1sds", [gap_that_passes, " 12 left"])
  check_shows("1sds  s", [" 9 left"])

  keys = "1ad{" ".repeat(10)}s"
  check_shows(keys, [gap_that_passes, " 2 left"])
  check_shows("{keys} s", [" 0 left"])
  expect ring_after("{keys} s") == ring_after(keys) + 1
}

test "a refusal for a gap offers Space just if doing as it says gets her that step" (seed: u64) {
  var player = Player.new((40, 14)), rng = random.new(seed)
  player.app.board(rng.below(rides.ride_count))
  while player.app.game().beats_left > 0 {
    step = random_keys(edit rng, "wassd \r", 1)
    player.send(step)
    shown = player.words()
    if not shown.contains("She'd land in a gap") { continue }

    move = move_for(step.char_list()[0]) else panic("it isn't a move")
    var obeyed = copy player.app.game(), has_stepped = false
    while not has_stepped and obeyed.play(:wait) is none { has_stepped = obeyed.play(move) is none }
    expect shown.contains(gap_that_passes) == has_stepped
    expect shown.contains(gap_that_stays) == not has_stepped
  }
}

test "a plume is announced, and leaves the floor" {
  expect words_after("ss").contains("She tucks in her crimson plume. 1 more to find.")

  // The legend has one, and the other plume is on both maps.
  expect screen_after("sss").contains("Plumes § ○") and screen_after("sss").count("§") == 4
}

test "once she has every plume, the message says whether she's on gold, or if there's any" {
  index = each(0..named.count)
  var player = Player.new()
  for key in "{index + 1}{winning_keys[index]}".chars {
    shown = unwrapped(player.press("{key}").text())
    position = player.app.game()
    if not position.missing.is_empty() or position.beats_left == 0 { continue }
    if position.carousel.tile_at(position.ostrich) is :lever(_) { continue }

    gold = sketch.all_spots.filter(spot => {
      sketch.is_gold(position, spot) and position.carousel.tile_at(spot).is_footing()
    })

    expect shown.contains("Hold on!") == gold.has(position.ostrich)
    expect shown.contains("there's no gold place") == gold.is_empty()
  }
}

test "advice about a lever isn't repeated once the lever has moved" {
  released = words_after("5ddddss\rd")
  expect released.contains("A ○ off") and not released.contains("Lever A holds the horses")

  reversed = words_after("3ss s   w \rd ")
  expect reversed.contains("A ● on") and not reversed.contains("press Enter to reverse")
  expect released.contains("3 plumes still to find.")
    and reversed.contains("1 plume still to find.")
}

// Each ride's advice is written for the gears that it starts with.
test "while plumes are missing, the advice is given just if the gears are as they started" (
  index: NamedIndex,
  seed: u64,
) {
  set_time_limit(120s)
  var rng = random.new(seed)
  ride = named.all[index]
  strays = random_keys(edit rng, "wasd \ru", 6)
  route = winning_keys[index]
  for followed in 0..route.size {
    var player = Player.new((40, 14))
    player.send("{index + 1}{route[..followed]}")
    for key in strays.chars {
      player.send("{key}")
      shown = player.words()
      position = player.app.game()
      is_idle = player.app.notice() is :nothing
        and position.outcome() is :playing
        and position.carousel.tile_at(position.ostrich) is not :lever(_)
      is_as_started = position.gearbox.levers == ride.design.levers
      expect shown.contains(ride.advice)
        == (is_idle and is_as_started and not position.missing.is_empty())
    }
  }
}

test "a win earns a star, which stays, and offers a ride that isn't won yet" {
  expect words_after(winning_keys[0])
    .contains("the ostrich overtakes! Score 6, par 6. Press 2 for another ride.")
  expect words_after("{winning_keys[0]} u3").contains("★☆☆☆☆☆☆")
  expect words_after("7{winning_keys[6]}").contains("Press 1 for another ride.")
}

test "a win passes over a ride that's won already" {
  check_shows("2a swa sa s s    ", ["the ostrich overtakes!"])
  check_shows("2a swa sa s s    1sss   ssa     ", ["Score 6, par 6. Press 3 for another ride."])
}

test "all seven rides are won from the keyboard" {
  var keys = ""
  for index, line in winning_keys { keys.add("{index + 1}{line}") }
  expect words_after(keys).contains("★★★★★★★") and words_after(keys).contains("All seven won!")
}

test "a loss says what was lacking" {
  expect words_after(" ".repeat(14)).contains("still short of 2 plumes")
  expect words_after("sss   s       ").contains("wasn't on a ring beside")
  expect words_after("sss   ssa    d").contains("didn't carry her past")
}
