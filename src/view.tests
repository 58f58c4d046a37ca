import random
import extra/tui { Frame }
import ./game { Game }
import ./sketch
import ./view_tests/player {
  NamedIndex, Player, check_shows, effect_of, part_of_a_win, random_keys, screen_after, unwrapped,
  winning_keys, words_after,
}
import ./view_tests/readouts { ring_after }
import ./view_tests/trail { Trail, move_for }

test "the first ride is unrolled around the ostrich" {
  screen = screen_after("")
  expect screen.contains("1. The Loose Bolt") and screen.contains("14 left")
  expect screen.contains("1 · · · · · · · · @ · · · · · · · +1")
  expect screen.contains("7 ♘ · ♘ · ♘ · ♘ · ♞ · · · · · · · +1")
}

test "the arrows and w, a, s and d make the same steps" {
  expect screen_after("\x1b[C\x1b[B\x1b[D\x1b[A") == screen_after("dsaw")
  expect screen_after("dsaw").contains("10 left")
}

test "a lever that would jam names both gears, and what each asks, and costs no beat" {
  screen = words_after("5aaaaaa s\r")
  expect screen.contains(
    "gear A would turn ring 7 by +1 (with ring 6), but gear B would turn it by -2 (against ring 2). It can't do both."
  )
  expect screen.contains("A ● on ring 7 with ring 6 ✗ +1")
  expect screen.contains("B ○ off ring 7 against ring 2 ✗ -2")
  expect screen.contains("12 left") and words_after("5aaaaaa s").contains("12 left")
}

test "a lever says what it will do, and then what it did" {
  expect words_after("3ss s   w ").contains("Enter engages gear A, which turns ring 7 in reverse.")
  expect words_after("3ss s   w \r").contains("Gear A bites, and ring 7 turns -2 on each beat.")
  expect words_after("5ddddss").contains("Enter releases gear A, which turns ring 7 with ring 6.")
  expect words_after("5ddddss\r").contains("Gear A lets go, and ring 7 turns +3 on each beat.")
}

test "a move that's refused says why, and isn't a move to take back" {
  expect words_after("w").contains("That way is the hub")
  expect words_after("\r").contains("no lever here")
  expect screen_after("s\ru") == screen_after("")
}

test "a plume is announced, and leaves the floor" {
  expect words_after("ss").contains("She tucks in her crimson plume. 1 more to find.")

  // The legend has one, and the other plume is on both maps.
  expect screen_after("sss").contains("Plumes § ○") and screen_after("sss").count("§") == 4
}

test "a win earns a star, which stays, and offers a ride that isn't won yet" {
  expect words_after(winning_keys[0])
    .contains("the ostrich overtakes! Score 6, par 6. Press 2 for another ride.")
  expect words_after("{winning_keys[0]} u3").contains("★☆☆☆☆☆☆")
  expect words_after("7{winning_keys[6]}").contains("Press 1 for another ride.")
}

test "all seven rides are won from the keyboard" {
  var keys = ""
  for index, line in winning_keys { keys.add("{index + 1}{line}") }
  expect words_after(keys).contains("★★★★★★★") and words_after(keys).contains("All seven won!")
}

test "a loss says what was lacking" {
  expect words_after(" ".repeat(14)).contains("still short of 2 plumes")
  expect words_after("sss   s       ").contains("wasn't on a ring beside")
  expect words_after("sss   ssa    d").contains("didn't carry her past")
}

test "the rings glide from where they were, and settle within half a second" {
  var player = Player.new()
  old_ring = "2 · · · ·     · · · · · ·     · · +2"
  new_ring = "2 · · · · ·     · · · · · ·     · +2"
  player.send(" ")
  expect player.screen().contains(old_ring)

  player.send(" ")
  expect player.screen().contains(old_ring)
  for _ in 0..16 {
    player.advance(30ms)
    _ = player.screen()
  }

  expect player.screen().contains(new_ring) and player.session.next_timeout() is none
}

test "? brings the poster back, and no move is made behind it" {
  poster_screen = screen_after("s?")
  expect poster_screen.contains("THE OSTRICH OVERTAKES") and poster_screen.contains("Press space")
  expect screen_after("s?dsu{each(" ", "\r", "?")}") == screen_after("s")
}

test "a win throws confetti, which clears by itself or with an undo" {
  var player = Player.new()
  player.send(" {winning_keys[0]}")
  for _ in 0..30 {
    _ = player.screen()
    player.advance(30ms)
  }

  expect player.screen().contains("*")
  player.send("u")
  expect not player.screen().contains("*")
  expect not screen_after(winning_keys[0]).contains("*")
}

// Every place on the map and on the wheel of an 80 by 24 screen is as the game has it.
fn check_pictures(frame: Frame, position: Game) {
  expect sketch.cut_out(frame, (44, 4), (36, 7)) == sketch.map_rows(position)
  expect sketch.cut_out(frame, (0, 0), (43, 21)) == sketch.wheel_rows(position)

  // Gold with something on it has no mark of its own, so it's underlined.
  styles = sketch.styles_of(frame)
  for spot in sketch.all_spots {
    tile = position.carousel.tile_at(spot)
    if tile is :gap { continue }

    is_gold = sketch.is_gold(position, spot)
    is_hers = spot == position.ostrich
    is_bare = tile is :floor or (tile is :plume(plume) and not position.missing.has(plume))
    style = styles[4 + spot.ring][44 + sketch.map_column(position, spot)]
    expect style.underline == (is_gold and (is_hers or not is_bare))
    expect (style.background == look.winning_floor.style.background) == (is_gold and not is_hers)

    (column, row) = sketch.wheel_cell(spot)
    expect styles[row][column] == style
  }
}

test "the map and the wheel show the game after each move of a win" {
  index = each(0..named_count)
  var player = Player.new()
  for key in "{index + 1}{winning_keys[index]}".chars {
    frame = player.press("{key}")
    check_pictures(frame, player.app.game())
  }
}

// Random keys seldom reach a lever, so these first go part of the way to a win.
test "the map and the wheel show the game wherever she strays" (index: NamedIndex, seed: u64) {
  var player = Player.new(), rng = random.new(seed)
  player.send("{index + 1}{part_of_a_win(edit rng, index)}")
  for key in random_keys(edit rng, "wasd \ru", 6).chars {
    frame = player.press("{key}")
    check_pictures(frame, player.app.game())
  }
}

test "a reversed ring glides from where it was too, on the map and on the wheel" {
  var player = Player.new()
  before = player.press("3ss s   w \r")
  expect player.app.game().gearbox.amounts[6] == -2

  player.send(" ")
  first = player.frame()
  expect sketch.cut_out(first, (44, 4), (36, 7)) == sketch.cut_out(before, (44, 4), (36, 7))
  expect sketch.cut_out(first, (0, 0), (43, 21))
    == sketch.cut_out(before, (0, 0), (43, 21)).map(row => row.replace("♪06", "♪05"))
}

// Ring 6 gains 3 places a beat on the reversed horses. These rows were worked out by hand.
test "the gold appears when the horses are reversed, and falls in a gap if that's a beat late" {
  before = screen_after("3ss s   w ", (40, 24))
  expect before.contains("6 · · · ·       ║ · · · ·       ║ +1")

  horses = "7 · ♞ · ·       · · ♘ · ♘ · ♘ · ♘ -2"
  in_time = screen_after("3ss s   w \r", (40, 24))
  expect in_time.contains("6 ◆ ◆ ◆       ║ · · · ·       ║ · +1\n{horses}")

  late = screen_after("3ss s   w  \r", (40, 24))
  expect late.contains("6 · ·   ◇ ◇ ║ · · · ·       ║ · · +1\n{horses}")
}

test "once she has every plume, the message says whether she's on gold, or if there's any" {
  index = each(0..named_count)
  var player = Player.new()
  for key in "{index + 1}{winning_keys[index]}".chars {
    shown = unwrapped(player.press("{key}").text())
    position = player.app.game()
    if not position.missing.is_empty() or position.beats_left == 0 { continue }
    if position.carousel.tile_at(position.ostrich) is :lever(_) { continue }

    gold = sketch.all_spots.filter(spot => {
      sketch.is_gold(position, spot) and position.carousel.tile_at(spot).is_footing()
    })

    expect shown.contains("Hold on!") == gold.has(position.ostrich)
    expect shown.contains("there's no gold place") == gold.is_empty()
  }
}

test "advice about a lever isn't repeated once the lever has moved" {
  released = words_after("5ddddss\rd")
  expect released.contains("A ○ off") and not released.contains("Lever A holds the horses")

  reversed = words_after("3ss s   w \rd ")
  expect reversed.contains("A ● on") and not reversed.contains("press Enter to reverse")
  expect released.contains("3 plumes still to find.")
    and reversed.contains("1 plume still to find.")
}

// Each ride's advice is written for the gears that it starts with.
test "while plumes are missing, the advice is given just if the gears are as they started" (
  index: NamedIndex,
  seed: u64,
) {
  set_time_limit(120s)
  var rng = random.new(seed)
  ride = rides.named[index]
  strays = random_keys(edit rng, "wasd \ru", 6)
  route = winning_keys[index]
  for followed in 0..route.size {
    var player = Player.new((40, 14))
    player.send("{index + 1}{route[..followed]}")
    for key in strays.chars {
      player.send("{key}")
      shown = player.words()
      position = player.app.game()
      is_idle = player.app.notice() is :nothing
        and position.outcome() is :playing
        and position.carousel.tile_at(position.ostrich) is not :lever(_)
      is_as_started = position.gearbox.levers == ride.levers
      expect shown.contains(ride.advice)
        == (is_idle and is_as_started and not position.missing.is_empty())
    }
  }
}

test "Backspace takes back a move on a terminal that sends it as Ctrl-H" {
  expect screen_after("sd\x08") == screen_after("s")
}

test "the arrows, Enter and Backspace work in each form that terminals send them in" {
  (sent, plain) = each(
    ("\x1b[A", "w"),
    ("\x1bOA", "w"),
    ("\x1b[B", "s"),
    ("\x1bOB", "s"),
    ("\x1b[C", "d"),
    ("\x1bOC", "d"),
    ("\x1b[D", "a"),
    ("\x1bOD", "a"),
    ("\x1bOM", "\r"),
    ("\x7f", "u"),
    ("\x08", "u"),
  )
  expect screen_after("sd{sent}") == screen_after("sd{plain}")
  expect screen_after("sd{sent}") != screen_after("sd")
}

test "the game can be played with Caps Lock on" {
  expect ring_after("1SSS") == 4
  check_shows("1SSS", ["11 left"])
  check_shows("1SSSU", ["12 left"])
  check_shows("1SSSUH", ["you can still win"])
  check_shows("1SSSUHR", ["14 left"])
}

test "every capital does what its small letter does, on every screen" {
  (keys, size) = each(
    ("1sd", (40, 14)),
    ("1sd?", (40, 14)),
    ("1sdg2", (40, 14)),
    ("1sdq", (40, 14)),
    ("1sd", (80, 10)),
  )
  for letter in "abcdefghijklmnopqrstuvwxyz".chars {
    small = "{letter}"
    expect effect_of(small.upper_ascii(), keys, size) == effect_of(small, keys, size)
  }
}

const gap_that_passes = "She'd land in a gap. Go another way, or press Space to let the rings turn."
const gap_that_stays = "She'd land in a gap, and waiting won't help. Go another way."

test "waiting won't help with a gap that turns with her, or passes only when the tune is over" {
  (keys, beats) = each(("1asa", 12), ("4 ss", 18), ("g368\rww", 26), ("1sss         s", 2))
  check_shows(keys, [gap_that_stays, " {beats} left"])
}

test "Space is offered for a gap that passes in time, even for the last beat" {
  check_shows("1sds", [gap_that_passes, " 12 left"])
  check_shows("1sds  s", [" 9 left"])

  keys = "1ad{" ".repeat(10)}s"
  check_shows(keys, [gap_that_passes, " 2 left"])
  check_shows("{keys} s", [" 0 left"])
  expect ring_after("{keys} s") == ring_after(keys) + 1
}

test "a refusal for a gap offers Space just if doing as it says gets her that step" (seed: u64) {
  var player = Player.new((40, 14)), rng = random.new(seed)
  player.app.board(rng.below(rides.ride_count))
  while player.app.game().beats_left > 0 {
    step = random_keys(edit rng, "wassd \r", 1)
    player.send(step)
    shown = player.words()
    if not shown.contains("She'd land in a gap") { continue }

    move = move_for(step.char_list()[0]) else panic("it isn't a move")
    var obeyed = copy player.app.game(), has_stepped = false
    while not has_stepped and obeyed.play(:wait) is none { has_stepped = obeyed.play(move) is none }
    expect shown.contains(gap_that_passes) == has_stepped
    expect shown.contains(gap_that_stays) == not has_stepped
  }
}

test "an arrow that arrives in parts does no more than Esc, wherever and however long it pauses" {
  earlier_keys = each("1sd", "1sd\x1b", "1sd\x1b[", "1sd?", "1sdg2", "1sdq")
  arrow = "\x1b{each("|[", "[|", "|[|", "|O", "O|", "|O|")}{each("A", "B", "C", "D")}"
  paused_size = each((40, 14), (39, 14))
  var player = Player.new((40, 14))
  _ = player.press(earlier_keys)
  parts = arrow.split('|').list()
  for index, part in parts {
    player.resize(if index < parts.size - 1 { paused_size } else { (40, 14) })
    _ = player.press(part)

    // A turn of the mouse's wheel, a change of focus and a terminal's reply aren't keys.
    player.send("\x1b[<64;5;5M\x1b[I\x1b[?62c")
    player.advance(1h)
  }

  is_escape = parts[0] == "\x1b" and paused_size.0 == 40
  expect (player.app, player.has_quit())
    == effect_of(if is_escape { "\x1b" } else { "" }, earlier_keys, (40, 14))
}

test "a capital steps unless the two keys before it began an arrow" (seed: u64) {
  set_time_limit(120s)
  var player = Player.new((40, 14)), rng = random.new(seed)
  player.app.board(0)
  var trail = Trail.new(player.app.ride()), typed = ""
  for key in random_keys(edit rng, "\x1b\x1b\x1b\x1b[[OOoABCDWSadR", 200).chars {
    is_arrow = key is 'A'..='D' and (typed.ends_with("\x1b[") or typed.ends_with("\x1bO"))
    if not is_arrow { trail.follow(key.lower_ascii()) }
    typed.push_char(key)
    player.send("{key}")
    _ = player.frame()
    expect player.app.game() == trail.latest().game
  }
}
