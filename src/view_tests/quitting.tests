// When q asks first, and what its question does with each key.
import random
import extra/term_ui as ui
import ../named
import ../rides
import ./player {
  Player, effect_of, random_keys, screen_after, single_keys, unwrapped, winning_keys, words_after,
}
import ./readouts { quit_question, stars_in, typed_in }
import ./trail { Trail }

test "a stray q in g's question asks first, and so does one with only a star to lose" {
  var player = Player.new()
  before = player.press("1{winning_keys[0]}g23").text()
  for keys in ["q", "qw7"] {
    shown = unwrapped(player.press(keys).text())
    expect not player.has_quit() and shown == quit_question
  }

  expect player.press("n").text() == before
  expect before.contains("1. The Loose Bolt") and typed_in(before) == "23"

  player.send("\x1b")
  undone = player.press("u".repeat(8)).text()
  expect undone.contains("14 left") and stars_in(undone) == "★☆☆☆☆☆☆"
  expect unwrapped(player.press("Q").text()) == quit_question
  _ = player.press("Y")
  expect player.has_quit()
}

test "staying keeps a refused number, and the digits that were typed after it" {
  keys = "1sg400\r23qn"
  expect screen_after(keys).contains("There's no ride 400.\nRide (1-7 or 100-399): 23\n")
  expect words_after(keys).contains(" 13 left")
  for phrase in ["237. Geared", " 16 left", "Par is 11 steps and pulls."] {
    expect words_after("{keys}7\r").contains(phrase)
  }
}

test "q quits at once with nothing to lose, and asks if any ride has something to take back" {
  for keys in ["", "1su"] { expect effect_of("q", keys, (80, 24)).1 }
  for keys in ["1s2q", "1srq", "1s?q"] { expect words_after(keys) == quit_question }
  expect screen_after("1s?q\x1b") == screen_after("1s?")

  // These undos leave only positions that the history has moved to its shared part.
  expect words_after("1{"sr".repeat(100)}{"u".repeat(100)}q") == quit_question
}

// Plays and undoes a little on a few rides, and ends on a ride, the help or g's question. Returns
// whether a plain model then has a star, or anything to take back.
fn wander(edit player: Player, edit rng: random.Rng) -> Bool {
  var trails = Map<Int, Trail>(), has_star = false
  for _ in 0..rng.below(4) {
    index = rng.below(if rng.below(4) == 0 { named.count } else { rides.ride_count })
    var keys = random_keys(edit rng, "wasd \rru\x7f", rng.below(5))
    if index < named.count { keys = "{winning_keys[index]}{"u".repeat(28)}{keys}" }
    player.send("g{rides.number_of(index)}\r{keys}")

    edit trail = trails.get_or_insert(index, Trail.new(rides.all[index]))
    for key in keys.chars {
      trail.follow(key)
      if trail.latest().game.outcome() is :won { has_star = true }
    }
  }

  _ = player.press(["", "n", "1h", "?", "g23", "g8\r1"][rng.below(6)])
  has_star or trails.any((_, trail) => trail.stops.size > 1)
}

test "wherever she has played, no single key quits but q, and q only with nothing to lose" (
  seed: u64,
) {
  var player = Player.new((40, 14)), rng = random.new(seed)
  has_something = wander(edit player, edit rng)
  for key in single_keys() {
    var trial = Player { app: player.app, session: ui.Session.new((40, 14)) }
    trial.send(key)
    _ = trial.frame()
    expect trial.has_quit() == (key is "q" | "Q" and not has_something)
  }
}

test "while q asks, y quits, n and Esc change nothing, and other keys are dropped" (seed: u64) {
  var player = Player.new((40, 14)), rng = random.new(seed)
  if not wander(edit player, edit rng) { return }

  kept = copy player.app
  before = player.screen()
  player.send("q")
  for key in single_keys() {
    if key is "y" | "Y" { continue }
    screen = player.press(key).text()
    expect not player.has_quit()
    if key is "n" | "N" | "\x1b" {
      expect screen == before and player.app == kept
      player.send("q")
    } else {
      expect unwrapped(screen) == quit_question
    }
  }

  _ = player.press("y")
  expect player.has_quit()
}
