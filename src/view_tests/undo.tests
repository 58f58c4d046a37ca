// Undo and restarts: what each press takes back, and what the game says of that.
import random
import ../named
import ../rides
import ../words
import ./player {
  NamedIndex, Player, check_shows, random_keys, screen_after, winning_keys, words_after,
}
import ./readouts { check_follows_trail, ring_after, waits_taken_back }
import ./trail { Trail }

// The screen has these beats left, and speaks of the waits taken back just if there's a number.
fn check_undone(keys: Str, beats: Int, waits: Int? = none) {
  shown = words_after(keys)
  expect shown.contains(" {beats} left") and waits_taken_back(shown) == waits
}

test "u takes back a move, and r all of them" {
  expect screen_after("sdu") == screen_after("s")
  expect screen_after("sduuu") == screen_after("")
  expect words_after("2s r")
    == words_after("2").replace(named.all[1].advice, "Back to the start. Press u to undo that.")
}

test "u takes back a restart, and a second r adds nothing to take back" {
  check_shows("1sss", ["Plumes § ○", "11 left"])
  check_shows("1sssr", ["Plumes ○ ○", "14 left", "Back to the start. Press u to undo that."])

  undo = each("u", "\x7f")
  check_shows("1sssrr{undo}", ["Plumes § ○", "11 left"])
  expect ring_after("1sss") == 4 and ring_after("1sssrr{undo}") == 4
  check_shows("1sssrr{undo}{undo}", ["12 left"])
}

test "u goes back through every restart, and the moves that led to each" {
  var keys = "1sssr r"
  for beats in [13, 14, 11, 12, 13, 14] {
    keys.add("u")
    check_shows(keys, ["{beats} left"])
  }

  expect screen_after("{keys}u") == screen_after(keys)
}

test "r does nothing until a beat has been played" {
  keys = each("1", "1w", "1h", "1su", "1sr")
  expect screen_after("{keys}r") == screen_after(keys)
}

test "u takes back a run of waits, and the ride keeps the message that says so" {
  check_undone("1sss   ", 8)
  check_undone("1sss   u", 11, waits: 3)
  check_undone("1sss   u2", 16)
  check_undone("1sss   u21", 11, waits: 3)
  check_undone("1sss   u21u", 12)
}

test "u takes back the waits that ended the tune, and leaves the star" {
  var keys = "1sss   ssa     u"
  check_shows(keys, [" 5 left", "Took back 5 waits.", "★☆☆☆☆☆☆"])
  keys.add("     ")
  check_shows(keys, ["Score 6, par 6."])
  for beats in [5, 6, 7, 8, 11, 12, 13, 14] {
    keys.add("u")
    check_shows(keys, [" {beats} left"])
  }
}

test "Backspace takes back one wait, and the rest of its run goes on" {
  keys = "1sss   {each("\x7f", "\x08")}"
  check_undone(keys, 9)
  check_undone("{keys}  ", 7)
  check_undone("{keys}  U", 11, waits: 4)
}

test "a refused move, the help, another ride, a hint or an undone move divides no run of waits" {
  keys = "3 w\r ??np "
  check_undone(keys, 13)
  check_undone("{keys}u", 16, waits: 3)
  check_undone("{keys}u1 {each("du", "d\x7f", "ru", "h", "g\r")} u", 14, waits: 2)
}

test "a restart divides two runs of waits, and takes a press of its own" {
  keys = "1  r   "
  check_undone(keys, 11)
  check_undone("{keys}u", 14, waits: 3)
  check_undone("{keys}uu", 12)
  check_undone("{keys}uuu", 14, waits: 2)
  expect screen_after("{keys}uuuu") == screen_after("{keys}uuu")
}

test "a pull, a lone wait and a step each take one press, and aren't announced" {
  var keys = "3ss s   w \r"
  check_shows(keys, [" 6 left", "A ● on"])
  for beats in [7, 8, 9, 12] {
    keys.add("u")
    check_undone(keys, beats, waits: if beats == 12 { 3 } else { none })
    check_shows(keys, ["A ○ off"])
  }
}

test "on every ride, one u takes back a whole tune of waits" {
  var player = Player.new((40, 14))
  player.send("1")
  for ride in rides.all {
    // The last wait is refused, since the tune is over.
    frame = player.press("{" ".repeat(ride.design.tune.size + 1)}u")
    expect player.app.game() == ride.start()
      and waits_taken_back(frame.text()) == ride.design.tune.size
    player.send("n")
  }
}

test "a win gives its score and the par, and undo brings back the score before a restart" {
  var keys = "1sss   ssa     "
  check_shows(keys, [
    "On the very last note, in all her plumes, the ostrich overtakes! Score 6, par 6. Press 2 for another ride.",
  ])
  keys.add("rssds  ssa     ")
  check_shows(keys, ["Score 7, par 6."])
  check_shows("{keys}ru", ["Score 7, par 6."])
  undos = each("u".repeat(10), "\x7f".repeat(15))
  check_shows("{keys}{each("", "ru")}{undos}", ["Score 6, par 6."])
}

test "waits, refused moves and undone moves don't count" {
  check_shows("3w", ["That way is the hub"])
  check_shows("3w\r", ["There's no lever here"])
  check_shows("3w\rsuss s   w \rdd sss", ["Score 10, par 10."])
}

test "a loss says how many waits u will take back, if that's two or more" {
  check_shows("1{" ".repeat(14)}", [
    "Press u to take back 14 waits, Backspace for one, or r to ride again.",
  ])

  keys = "1sss   ss{" ".repeat(each(6, 7))}"
  expect words_after(keys, (40, 14)).contains(
    "The tune is over, and its last beat didn't carry her past the lead horse. Press u to take back 6 waits, Backspace for one, or r to ride again."
  )
  check_undone("{keys}u", 6, waits: 6)
  expect words_after("1sss{" ".repeat(9)}a ", (40, 14))
    .contains("Press u to take back a move, or r to ride again.")
}

test "whatever a message says that u will take back, u takes back just that" (seed: u64) {
  set_time_limit(120s)
  var rng = random.new(seed)
  var player = Player.new((40 + rng.below(43), 14))

  // Part of a win can gather every plume, and so lead to the other kinds of loss.
  index = each(0..named.count)
  route = winning_keys[index]
  var keys: Text = route[..route.size - rng.below(9)]
  keys.add(random_keys(edit rng, " wasd", 3) + " ".repeat(route.size))
  keys.add(random_keys(edit rng, "   wasdru\x7f\x7f", 20))

  player.app.board(index)
  var trail = Trail.new(player.app.ride())
  for key in keys.chars {
    trail.follow(key)
    player.send("{key}")
    shown = player.words()
    expect player.app.game() == trail.latest().game

    var undone = copy trail
    undone.follow('u')
    count = trail.stops.size - undone.stops.size
    if player.app.game().outcome() is :lost {
      promise = if count == 1 { "a move" } else { "{count} waits, Backspace for one" }
      expect shown.contains("Press u to take back {promise}, or r to ride again.")
    } else if shown.contains("Press u") {
      expect shown.contains("Back to the start. Press u to undo that.")
      expect count == 1 and trail.latest().moves.is_empty()
    }
  }
}

test "taking back waits says what her lever does, and nothing more if she isn't on one" {
  size = each((40, 14), (80, 24))
  shown = words_after("5ddddss  u", size)
  expect shown.contains(" 14 left")
  expect shown.contains(
    "Took back 2 waits. Enter releases gear A, which turns ring 7 with ring 6. That takes a beat."
  )
  expect words_after("1  u", size).contains("Took back 2 waits. arrows step")
}

test "any undo that leaves her on a lever says what it does, at any width" (seed: u64) {
  var rng = random.new(seed)
  var player = Player.new((40 + rng.below(43), 14))

  // On a ride with levers, this follows a win to just before one of its pulls.
  index = each(2..named.count)
  legs = winning_keys[index].split('\r').list()
  player.send("{index + 1}{legs[..1 + rng.below(legs.size - 1)].join("\r")}")
  for _ in 0..6 {
    player.send(random_keys(edit rng, "\r\rwasdr", rng.below(2)) + " ".repeat(rng.below(5)))
    player.send(random_keys(edit rng, "uu\x7f", 1))
    shown = player.words()
    position = player.app.game()
    :lever(at) = position.carousel.tile_at(position.ostrich) else continue
    if position.beats_left == 0 { continue }

    lever = position.gearbox.levers[at]
    verb = if lever.is_engaged { "releases" } else { "engages" }
    expect shown.contains(
      "Enter {verb} gear {Char('A' + u8(at))}, which turns {words.gear_text(lever.gear)}. That takes a beat."
    )
  }
}

test "among many waits, u and Backspace go back as a plain model does, on any ride" (seed: u64) {
  var player = Player.new((40, 14)), rng = random.new(seed)
  player.app.board(rng.below(rides.ride_count))
  var trail = Trail.new(player.app.ride())
  for key in random_keys(edit rng, "       wasd\rruu\x7f", 80).chars {
    earlier = trail.stops.size
    trail.follow(key)
    player.send("{key}{["", "??", "n up"][rng.below(3)]}")
    frame = player.frame()
    check_follows_trail(frame, player.app, trail)

    undone = earlier - trail.stops.size
    if undone == 1 { expect player.app.notice() is :nothing }
    if undone > 1 { expect waits_taken_back(frame.text()) == undone }
  }
}

test "whatever is pressed, each ride keeps every position that u hasn't taken back" (
  first: NamedIndex,
  seed: u64,
) {
  var rng = random.new(seed)
  route = winning_keys[first]
  second = rng.below(named.count)
  typed = route[..rng.below(route.size + 1)]
    + random_keys(edit rng, "wasd \rurr{first + 1}{second + 1}", 24)
  undos = "u".repeat(typed.size)

  var player = Player.new((40, 14))
  var trails = named.all.map(ride => Trail.new(ride)), shown = 0
  for key in "{first + 1}{typed}{second + 1}{undos}{first + 1}{undos}".chars {
    player.send("{key}")
    frame = player.frame()
    if key.to_digit(10) is some(number) { shown = number - 1 }
    trails[shown].follow(key)
    expect player.app.ride_index == shown
    check_follows_trail(frame, player.app, trails[shown])
  }
}
