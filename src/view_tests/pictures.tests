// The map and the wheel, at rest and while they move.
import random
import extra/tui { Frame }
import ../game { Game }
import ../look
import ../named
import ../sketch
import ./player { NamedIndex, Player, part_of_a_win, random_keys, screen_after, winning_keys }

test "the first ride is unrolled around the ostrich" {
  screen = screen_after("")
  expect screen.contains("1. The Loose Bolt") and screen.contains("14 left")
  expect screen.contains("1 · · · · · · · · @ · · · · · · · +1")
  expect screen.contains("7 ♘ · ♘ · ♘ · ♘ · ♞ · · · · · · · +1")
}

// Every place on the map and on the wheel of an 80 by 24 screen is as the game has it.
fn check_pictures(frame: Frame, position: Game) {
  expect sketch.cut_out(frame, (44, 4), (36, 7)) == sketch.map_rows(position)
  expect sketch.cut_out(frame, (0, 0), (43, 21)) == sketch.wheel_rows(position)

  // Gold with something on it has no mark of its own, so it's underlined.
  styles = sketch.styles_of(frame)
  for spot in sketch.all_spots {
    tile = position.carousel.tile_at(spot)
    if tile is :gap { continue }

    is_gold = sketch.is_gold(position, spot)
    is_hers = spot == position.ostrich
    is_bare = tile is :floor or (tile is :plume(plume) and not position.missing.has(plume))
    style = styles[4 + spot.ring][44 + sketch.map_column(position, spot)]
    expect style.underline == (is_gold and (is_hers or not is_bare))
    expect (style.background == look.gold_floor.style.background) == (is_gold and not is_hers)

    (column, row) = sketch.wheel_cell(spot)
    expect styles[row][column] == style
  }
}

test "the map and the wheel show the game after each move of a win" {
  index = each(0..named.count)
  var player = Player.new()
  for key in "{index + 1}{winning_keys[index]}".chars {
    frame = player.press("{key}")
    check_pictures(frame, player.app.game())
  }
}

// Random keys seldom reach a lever, so these first go part of the way to a win.
test "the map and the wheel show the game wherever she strays" (index: NamedIndex, seed: u64) {
  var player = Player.new(), rng = random.new(seed)
  player.send("{index + 1}{part_of_a_win(edit rng, index)}")
  for key in random_keys(edit rng, "wasd \ru", 6).chars {
    frame = player.press("{key}")
    check_pictures(frame, player.app.game())
  }
}

// Ring 6 gains 3 places a beat on the reversed horses. These rows were worked out by hand.
test "the gold appears when the horses are reversed, and falls in a gap if that's a beat late" {
  before = screen_after("3ss s   w ", (40, 24))
  expect before.contains("6 · · · ·       ║ · · · ·       ║ +1")

  horses = "7 · ♞ · ·       · · ♘ · ♘ · ♘ · ♘ -2"
  in_time = screen_after("3ss s   w \r", (40, 24))
  expect in_time.contains("6 ◆ ◆ ◆       ║ · · · ·       ║ · +1\n{horses}")

  late = screen_after("3ss s   w  \r", (40, 24))
  expect late.contains("6 · ·   ◇ ◇ ║ · · · ·       ║ · · +1\n{horses}")
}

test "the rings glide from where they were, and settle within half a second" {
  var player = Player.new()
  old_ring = "2 · · · ·     · · · · · ·     · · +2"
  new_ring = "2 · · · · ·     · · · · · ·     · +2"
  player.send(" ")
  expect player.screen().contains(old_ring)

  player.send(" ")
  expect player.screen().contains(old_ring)
  for _ in 0..16 {
    player.advance(30ms)
    _ = player.screen()
  }

  expect player.screen().contains(new_ring) and player.session.next_timeout() is none
}

test "a reversed ring glides from where it was too, on the map and on the wheel" {
  var player = Player.new()
  before = player.press("3ss s   w \r")
  expect player.app.game().gearbox.amounts[6] == -2

  player.send(" ")
  first = player.frame()
  expect sketch.cut_out(first, (44, 4), (36, 7)) == sketch.cut_out(before, (44, 4), (36, 7))
  expect sketch.cut_out(first, (0, 0), (43, 21))
    == sketch.cut_out(before, (0, 0), (43, 21)).map(row => row.replace("♪06", "♪05"))
}

test "a win throws confetti, which clears by itself or with an undo" {
  var player = Player.new()
  player.send(" {winning_keys[0]}")
  for _ in 0..30 {
    _ = player.screen()
    player.advance(30ms)
  }

  expect player.screen().contains("*")
  player.send("u")
  expect not player.screen().contains("*")
  expect not screen_after(winning_keys[0]).contains("*")
}
