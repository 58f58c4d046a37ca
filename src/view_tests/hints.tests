// Hints, as a player reads them and acts on them. src/hint.tests checks the search itself.
import random
import extra/tui { Frame }
import ../game { Game }
import ../hint
import ./player {
  NamedIndex, Player, check_shows, part_of_a_win, random_keys, unwrapped, words_after,
}
import ./readouts { check_readouts, stars_in }

// How a hint names each key, and what a terminal sends for it.
const keys_in_hints: List<(Text, Text)> = [
  ("(↑)", "\x1b[A"),
  ("(↓)", "\x1b[B"),
  ("(→)", "\x1b[C"),
  ("(←)", "\x1b[D"),
  ("(Space)", " "),
  ("(Enter)", "\r"),
]

// Presses the key that each hint names until the tune ends, and returns the last screen's words.
fn follow_hints(edit player: Player) -> Text {
  for _ in 0..player.app.game().beats_left {
    player.send("h")
    shown = player.words()
    (_, key) = keys_in_hints.first_where(((name, _)) => shown.contains(name)) else panic("{shown}")
    player.send(key)
  }

  player.words()
}

test "a player who only presses the keys that the hints name wins, and then h says no more" {
  var player = Player.new()
  _ = player.press("5")
  expect follow_hints(edit player).contains("the ostrich overtakes!")
  expect unwrapped(player.press("h").text()).contains("the ostrich overtakes!")
}

test "following the hints scores par on all seven, and then points to more rides" {
  set_time_limit(120s)
  var player = Player.new((40, 14))
  for index, par in [6, 8, 10, 14, 15, 17, 19] {
    _ = player.press("{index + 1}")
    shown = follow_hints(edit player)
    expect shown.contains("Score {par}, par {par}.") and shown.contains("All seven") == (index == 6)
  }

  expect player.words().contains(
    "On the very last note, in all her plumes, the ostrich overtakes! Score 19, par 19. All seven won! Press g for more rides."
  )
}

test "following the hints wins a graded ride at par, and lights its star and no other" {
  number = each(100, 199, 200, 299, 300, 399)
  var player = Player.new()
  start = player.press("g{number}\r").text()
  par = player.app.ride().par
  expect start.contains("{number}. G") and start.contains("Par is {par} steps")
  expect stars_in(start) == "☆"

  won = follow_hints(edit player)
  expect won.contains("overtakes! Score {par}, par {par}. Press n for another ride.")
  for keys in ["", "rnp"] { expect stars_in(player.press(keys).text()) == "★" }

  expect stars_in(player.press("7nn").text()) == "☆"
  expect stars_in(player.press("1").text()) == "☆☆☆☆☆☆☆"
}

// The u's that these words ask for: one, unless they say how many times to press it.
fn undo_keys(shown: Str) -> Text {
  (_, some(rest)) = shown.cut_text("Press u ") else panic("{shown}")
  (count, after) = rest.cut_text(" times")
  "u".repeat(if after is none { 1 } else { count.to_int() else panic("{shown}") })
}

// hint.tests checks this answer at every position of every ride.
fn can_win(position: Game) -> Bool {
  position.outcome() is :won or hint.hint_at(position) is not none
}

// If the ride can't be won, the hint in this frame asks for just enough presses of u, and says how
// many moves they take back.
fn check_hinted_undos(frame: Frame, edit player: Player) {
  check_readouts(frame, player.app)
  if can_win(player.app.game()) { return }

  shown = unwrapped(frame.text())
  beats_left = player.app.game().beats_left
  for key in undo_keys(shown).chars {
    expect not can_win(player.app.game())
    _ = player.press("{key}")
  }

  expect can_win(player.app.game())
  expect shown.contains(
    "back {(player.app.game().beats_left - beats_left).with_noun("move", "moves")}."
  )
}

test "a hint says how far to go back when the ride is lost" {
  expect words_after("sss   ssa    dh").contains("Press u to take back 1 move.")
  expect words_after("sss   ssa    duh").contains("you can still win")
}

test "a move after the tune has ended replaces a hint with the loss" {
  keys = "1{" ".repeat(14)}h"
  check_shows(keys, [
    "The organ whispers: there's no winning from here. Press u to take back 14 moves.",
  ])
  check_shows("{keys} ", [
    "The tune is over, and she's still short of 2 plumes. Press u to take back 14 waits, Backspace for one, or r to ride again.",
  ])
  expect not words_after("{keys} ").contains("whispers")
  check_shows("{keys} \x7f", [" 1 left"])
}

test "doing as a hint says gets back from a ride that was lost long ago" {
  waits = " ".repeat(14)
  undos = undo_keys(words_after("{waits}h"))
  expect words_after("{waits}h{undos}h").contains("you can still win")
}

test "a hint counts a run of waits as one press" {
  keys = "1{" ".repeat(9)}d   "
  check_shows("{keys}h", ["Press u 3 times, to go back 13 moves."])
  check_shows("{keys}huuh", ["Press u to take back 9 moves."])
  check_shows("{keys}huuuh", ["14 left", "you can still win"])
}

test "wherever she strays, the presses that a hint asks for go back just far enough to win" (
  index: NamedIndex,
  seed: u64,
) {
  set_time_limit(120s)
  var player = Player.new((40, 14)), rng = random.new(seed)
  followed = part_of_a_win(edit rng, index)
  strays = random_keys(edit rng, "wasd \r", 8)
  frame = player.press("{index + 1}{followed}{strays}h")
  check_hinted_undos(frame, edit player)
}

// The later rides take too long to search at each press.
test "a hint's count is exact after restarts, undos and a visit to another ride" (seed: u64) {
  var player = Player.new((40, 14)), rng = random.new(seed)
  number = 1 + rng.below(3)
  strays = random_keys(edit rng, "wasdsd \ruur", 30) + " ".repeat(rng.below(16))
  elsewhere = random_keys(edit rng, "wasd ur", 6)
  frame = player.press("{number}{strays}h4{elsewhere}{number}")
  check_hinted_undos(frame, edit player)
}
