// Going from ride to ride, with a digit, n, p or g, and finding each as it was left.
import random
import ../graded
import ../named
import ../sketch
import ./chooser { Chooser }
import ./player {
  Player, check_shows, random_keys, screen_after, single_keys, unwrapped, winning_keys,
}
import ./readouts { check_follows_trail, check_readouts, typed_in }
import ./trail { Trail }

test "a number boards that ride" { expect screen_after("s7").contains("7. The Grand Gallop") }

test "100 follows 7, and 1 follows 399" {
  check_shows("7n", ["100. Gentle"])
  check_shows("7np", ["7. The Grand Gallop"])
  check_shows("7np1p", ["399. Grand"])
  expect screen_after("7np1p?N") == screen_after("1")
}

test "n goes through every graded ride, with its number and its par, and p goes back" {
  set_time_limit(120s)
  var player = Player.new(each((40, 14), (80, 14), (80, 24)))
  var screens = List<Text>()
  screens.push(player.press("7").text())
  for number in 100..=399 {
    frame = player.press("n")
    screen = frame.text()
    expect screen.contains("{number}. {["Gentle", "Geared", "Grand"][number / 100 - 1]}")
    expect unwrapped(screen)
      .contains("Par is {player.app.ride().par} steps and pulls. Waiting is free.")
    expect sketch.map_rows(graded.all[number - 100].start()).all(row => screen.contains(row))
    check_readouts(frame, player.app)
    screens.push(screen)
  }

  for screen in reverse screens[..300] { expect player.press("p").text() == screen }
}

test "a digit shows its ride as it was left, and closes the help" {
  var keys = "5ddddss\r"
  check_shows(keys, ["5. Crossed Teeth", "13 left", "A ○ off"])
  keys.add("?2")
  check_shows(keys, ["2. Brass Poles", "16 left"])
  expect screen_after("{keys}u") == screen_after(keys)
  keys.add("ua")
  check_shows(keys, ["2. Brass Poles", "15 left"])
  for _ in 0..2 {
    keys.add("5")
    check_shows(keys, ["5. Crossed Teeth", "13 left", "A ○ off"])
  }

  check_shows("{keys}u", ["5. Crossed Teeth", "14 left", "A ● on"])
  check_shows("{keys}ur2", ["2. Brass Poles", "15 left"])
}

test "a lost ride is kept, and its hint counts from the latest restart" {
  lost = "1sr{" ".repeat(14)}"
  check_shows(lost, ["The tune is over"])
  expect screen_after("{lost}ru") == screen_after(lost)
  check_shows("{lost}ruh", ["Press u to take back 14 moves."])
  check_shows("{lost}ruh2", [named.all[1].advice])
  expect screen_after("{lost}ruh2") == screen_after("2")
  check_shows("{lost}ruh21uh", ["14 left", "you can still win"])
  check_shows("{lost}ruh21{"\x7f".repeat(13)}h", ["13 left", "you can still win"])
}

test "a won ride is kept, and so is its star" {
  won = "1{winning_keys[0]}"
  for keys in ["", "21", "21ru"] {
    check_shows(won + keys, ["the ostrich overtakes!", " 0 left", "★☆☆☆☆☆☆"])
  }

  check_shows("{won}2", ["16 left", "★☆☆☆☆☆☆"])
  check_shows("{won}21r", ["14 left", "★☆☆☆☆☆☆"])
}

test "a ride keeps its message through its own digit, or a visit to another ride" {
  keys = each("1ss", "1sssh", "1sr", "1w")
  expect screen_after(keys + each("1", "?1", "2a1")) == screen_after(keys)
}

test "a graded ride keeps its own position, moves and message" {
  keys = "7n" + each(" ", " h", " r", "\r")
  expect screen_after(keys + each("n p", "p n", "1s7n")) == screen_after(keys)
  expect screen_after("{keys}n pu") == screen_after("{keys}u")
}

test "one ride's glide and confetti aren't drawn on another" {
  var player = Player.new()
  keys = "1{winning_keys[0]}2"
  player.send(keys)
  expect player.screen() == screen_after(keys) and player.session.next_timeout() is none
}

test "g takes three digits, drops other keys, and shows that ride as it was left" {
  var keys = "5ddddssh"
  left = screen_after(keys)
  check_shows(keys, ["A ● on", "14 left", "The organ whispers"])
  keys.add("g24{each("\x7f", "\x08")}379urn ")
  expect typed_in(screen_after(keys)) == "237" and not screen_after(keys).contains("whispers")
  keys.add("\r")
  beats = graded.all[137].design.tune.size
  check_shows(keys, ["237. Geared", "{beats} left"])
  expect screen_after(keys) == screen_after("7" + "n".repeat(138))
  check_shows("{keys} ", ["237. Geared", "{beats - 1} left"])
  expect screen_after("{keys} 5") == left
  expect screen_after("{keys} 5G237\r") == screen_after("{keys} ")
}

test "a number that's no ride is refused, and the question is asked afresh" {
  var player = Player.new()
  before = player.press("1s").text()
  expect before.contains("13 left") and unwrapped(before).contains(named.all[0].advice)

  player.send("g")
  for (digits, number) in [("400", 400), ("0", 0), ("8", 8), ("99", 99), ("000", 0), ("099", 99)] {
    screen = player.press("{digits}\r").text()
    expect screen.contains("There's no ride {number}.") and typed_in(screen) == ""
  }

  for keys in ["\x1b", "g\r", "g23\x1b", "g8\r\r", "g2\x7f\x7f\r"] {
    expect player.press(keys).text() == before
  }

  expect player.press("g003\r").text() == screen_after("3")
}

test "Backspace takes back no move while g asks, and does again once the question is gone" {
  expect screen_after("1sdg2\x7f\x7f\r") == screen_after("1sd")
  expect screen_after("1sdg\r\x7f") == screen_after("1s")
}

test "neither u nor Backspace takes back a wait while g asks" {
  screen = screen_after("1  g23u\x7f", (40, 14))
  expect typed_in(screen) == "2" and screen.contains("12 left")
}

test "g closes the help, and canceling doesn't bring it back" {
  expect screen_after("1s?g") == screen_after("1sg")
    and screen_after("1s?g\r") == screen_after("1s")
}

test "while g asks, any key but a digit, Backspace, Enter, Esc and q is dropped" {
  var player = Player.new((40, 14))
  _ = player.press("5ddddssg2")
  kept = copy player.app
  for key in single_keys() + ["\x1b[3~", "\x1bs"] {
    if "0123456789qQ\x7f\x08\r\x1b".contains(key) { continue }
    _ = player.press(key)
    expect player.app == kept and not player.has_quit()
  }
}

test "however rides are chosen, each keeps its own positions and scores" (seed: u64) {
  set_time_limit(120s)
  var rng = random.new(seed), keys = ""
  for _ in 0..12 {
    keys.add(["1", "7", "g100\r", "g399\r"][rng.below(4)])
    keys.add(random_keys(edit rng, "wasd \rurnp", 8) + "g")
    keys.add(random_keys(edit rng, "00112233456789\x7f\r\r\x1bs urhnpg", rng.below(7)) + "\x1b")
  }

  var player = Player.new((40, 14))
  var chooser = Chooser {}, trails = Map<Int, Trail>()
  for key in "1{keys}".chars {
    player.send("{key}")
    frame = player.frame()
    is_for_ride = chooser.press(key)
    number = chooser.number
    ride = if number <= 7 { named.all[number - 1] } else { graded.all[number - 100] }
    edit trail = trails.get_or_insert(number, Trail.new(ride))
    if is_for_ride { trail.follow(key) }

    expect typed_in(frame.text()) == chooser.typed
    check_follows_trail(frame, player.app, trail)
  }
}
