// The forms in which a key can arrive, and the help's keys.
import random
import ./player { Player, check_shows, effect_of, random_keys, screen_after }
import ./readouts { ring_after }
import ./trail { Trail }

test "the arrows and w, a, s and d make the same steps" {
  expect screen_after("\x1b[C\x1b[B\x1b[D\x1b[A") == screen_after("dsaw")
  expect screen_after("dsaw").contains("10 left")
}

test "the arrows, Enter and Backspace work in each form that terminals send them in" {
  (sent, plain) = each(
    ("\x1b[A", "w"),
    ("\x1bOA", "w"),
    ("\x1b[B", "s"),
    ("\x1bOB", "s"),
    ("\x1b[C", "d"),
    ("\x1bOC", "d"),
    ("\x1b[D", "a"),
    ("\x1bOD", "a"),
    ("\x1bOM", "\r"),
    ("\x7f", "u"),
    ("\x08", "u"),
  )
  expect screen_after("sd{sent}") == screen_after("sd{plain}")
  expect screen_after("sd{sent}") != screen_after("sd")
}

test "Backspace takes back a move on a terminal that sends it as Ctrl-H" {
  expect screen_after("sd\x08") == screen_after("s")
}

test "the game can be played with Caps Lock on" {
  expect ring_after("1SSS") == 4
  check_shows("1SSS", ["11 left"])
  check_shows("1SSSU", ["12 left"])
  check_shows("1SSSUH", ["you can still win"])
  check_shows("1SSSUHR", ["14 left"])
}

test "every capital does what its small letter does, on every screen" {
  (keys, size) = each(
    ("1sd", (40, 14)),
    ("1sd?", (40, 14)),
    ("1sdg2", (40, 14)),
    ("1sdq", (40, 14)),
    ("1sd", (80, 10)),
  )
  for letter in "abcdefghijklmnopqrstuvwxyz".chars {
    small = "{letter}"
    expect effect_of(small.upper_ascii(), keys, size) == effect_of(small, keys, size)
  }
}

test "? brings the help back, and no move is made behind it" {
  help_screen = screen_after("s?")
  expect help_screen.contains("THE OSTRICH OVERTAKES") and help_screen.contains("Press space")
  expect screen_after("s?dsu{each(" ", "\r", "?")}") == screen_after("s")
}

test "an arrow that arrives in parts does no more than Esc, wherever and however long it pauses" {
  earlier_keys = each("1sd", "1sd\x1b", "1sd\x1b[", "1sd?", "1sdg2", "1sdq")
  arrow = "\x1b{each("|[", "[|", "|[|", "|O", "O|", "|O|")}{each("A", "B", "C", "D")}"
  paused_size = each((40, 14), (39, 14))
  var player = Player.new((40, 14))
  _ = player.press(earlier_keys)
  parts = arrow.split('|').list()
  for index, part in parts {
    player.resize(if index < parts.size - 1 { paused_size } else { (40, 14) })
    _ = player.press(part)

    // A turn of the mouse's wheel, a change of focus and a terminal's reply aren't keys.
    player.send("\x1b[<64;5;5M\x1b[I\x1b[?62c")
    player.advance(1h)
  }

  is_escape = parts[0] == "\x1b" and paused_size.0 == 40
  expect (player.app, player.has_quit())
    == effect_of(if is_escape { "\x1b" } else { "" }, earlier_keys, (40, 14))
}

test "a capital steps unless the two keys before it began an arrow" (seed: u64) {
  set_time_limit(120s)
  var player = Player.new((40, 14)), rng = random.new(seed)
  player.app.board(0)
  var trail = Trail.new(player.app.ride()), typed = ""
  for key in random_keys(edit rng, "\x1b\x1b\x1b\x1b[[OOoABCDWSadR", 200).chars {
    is_arrow = key is 'A'..='D' and (typed.ends_with("\x1b[") or typed.ends_with("\x1bO"))
    if not is_arrow { trail.follow(key.lower_ascii()) }
    typed.push_char(key)
    player.send("{key}")
    _ = player.frame()
    expect player.app.game() == trail.latest().game
  }
}
