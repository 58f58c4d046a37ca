// What a short or narrow window leaves out, and what one that's too small does.
import random
import ../game { Game }
import ../graded
import ../named
import ../sketch
import ./player { Player, random_keys, screen_after, unwrapped, winning_keys, words_after }
import ./readouts {
  check_help_lists_keys, check_readouts, quit_question, request_for_room, typed_in,
}
import ./trail { move_for }

test "the wheel is left out if the terminal is too small for it" {
  expect screen_after("").contains("♪14")
  small = screen_after("", each((79, 24), (80, 23)))
  expect not small.contains("♪14") and small.contains("· @ ·")
}

test "at 80 columns the last row has room for the hint and ride keys too" {
  expect screen_after("")
    .contains("arrows step  space wait  enter pull  u undo  h hint  1-7 ride  ? help  q quit")
}

test "at 60 columns the last row names the keys as far as undo" {
  expect screen_after("1", (60, 14)).lines()[13]
    == "arrows step  space wait  enter pull  u undo  ? help  q quit"
}

test "the legend is left out before the tune's notes and the map's heading" {
  rows = each(18, 19)
  screen = screen_after("1", (40, rows))
  expect screen.contains("▁▁▅▅▆▆▅▄▄▃▃▂▂▁") and screen.contains("‹ back")
  expect screen.contains("║ brass pole") == (rows == 19)
}

test "the longest messages aren't cut short on a narrow terminal" {
  size = each((80, 24), (60, 24), (40, 24))
  expect words_after("5aaaaaa s\r", size).contains("It can't do both.")
  expect words_after("sss   ssa    d", size).contains("or r to ride again.")
  for index, ride in named.all {
    expect words_after("{index + 1}", size).contains(ride.advice)
  }
}

test "a long message doesn't push the outer rings off a small screen" {
  screen = screen_after("6", (40, 14))
  expect screen.contains("@") and screen.contains(sketch.map_rows(named.all[5].start()).join("\n"))
}

test "the last ride's advice warns of jams, and is whole at 40 by 14" {
  expect words_after("7", (40, 14)).contains(
    "Five levers, four plumes and the last tune of the night. A lever won't move if it would set two gears against each other."
  )
}

test "a jam is explained in full at 40 by 14" {
  expect screen_after("5aaaaaa s\r", (40, 14)).trim_end() == """
    Crossed Teeth ○ ○ ○          12 left
    1 · · Π · · · ║ · · · Π · · · ║ · +1
    2 · ║     · ·     @ ║     · ·     +2
    3   · · ║ · Π       § · ║ § Π     +1
    4 · · ║     ·     A · ║     ·     +3
    5 · Π     ║ ·   · § Π     ║ ·   · +2
    6 ·       ║     · ·       ║     · +1
    7       ║   ♘ · ♘ · ♘ · ♘ · ♞   ║ +1
    A ● ✗ +1  B ○ ✗ -2
    The lever won't move: gear A would turn
    ring 7 by +1 (with ring 6), but gear B
    would turn it by -2 (against ring 2). It
    can't do both.
    arrows step  space wait  ? help  q quit
    """
}

test "both levers of a jam are listed in full at 60 by 18" {
  screen = screen_after("5aaaaaa s\r", (60, 18))
  expect screen.contains(
    "A ● on  ring 7 with ring 6      ✗ +1\nB ○ off ring 7 against ring 2   ✗ -2"
  )
}

test "a jam among five levers blames just the two that disagree" {
  screen = words_after("7ds sa\r", (40, 14))
  expect screen.contains("A ○ B ○ ✗ +3 C ● D ○ E ● ✗ -2")
  expect screen.contains(
    "gear B would turn ring 6 by +3 (with ring 3), but gear E would turn it by -2 (in reverse)."
  )
}

// The fewest keys that end with a lever's refusing to move.
fn keys_to_jam(start: Game) -> Text {
  var queue = Deque<(Game, Text)>(), seen = Set<Game>()
  queue.push_back((start, ""))
  loop {
    (position, keys) = queue.pop_front() else panic("she can't reach a jam")
    for key in "wasd \r".chars {
      var next = copy position
      refusal = next.play(move_for(key) else panic("it isn't a move"))
      if refusal is some(:jammed(_)) { return "{keys}{key}" }
      if refusal is none and seen.add(next) { queue.push_back((next, "{keys}{key}")) }
    }
  }
}

test "a jam on each Grand ride is explained in full on a short screen" {
  number = each(300..400)
  var player = Player.new((40, 14))
  player.send("g{number}\r{keys_to_jam(graded.all[number - 100].start())}")
  for columns in [40, 60, 80] {
    player.resize((columns, 14))
    frame = player.frame()
    expect unwrapped(frame.text()).contains("It can't do both.")
    check_readouts(frame, player.app)
  }
}

// These are the narrowest screens that give a message four, three and two rows.
test "all that's said on the way to a win fits on a short screen" {
  index = each(0..named.count)
  var player = Player.new((each(40, 60, 80), 14))
  for key in "{index + 1}{winning_keys[index]}".chars {
    frame = player.press("{key}")
    check_readouts(frame, player.app)
  }
}

test "nothing that she plays by is lost at any size from 40 by 14 up" {
  set_time_limit(120s)
  keys = each(
    "1",
    "2",
    "3",
    "4",
    "5",
    "6",
    "7",
    "7n",
    "1ppp",
    "7g400\r237",
    "5aaaaaa s\r",
    "7ds s\r",
    "1sss   ssa    d",
    "1sss   ss      ",
    "1sss   s       ",
    "7{" ".repeat(28)}",
    "1sss   ssa    dh",
    "7{winning_keys[6]}",
  )
  var player = Player.new()
  _ = player.press(keys)
  map = sketch.map_rows(player.app.game())
  for columns in 40..=82 {
    for rows in 14..=26 {
      player.resize((columns, rows))
      frame = player.frame()
      check_readouts(frame, player.app)
      screen = frame.text()
      expect map.all(row => screen.contains(row))
    }
  }
}

test "the help keeps its rules and its keys at any size from 40 by 14 up" {
  for columns in 40..=100 {
    for rows in 14..=26 {
      shown = words_after("?", (columns, rows))
      expect not shown.contains("…") and shown.contains("Levers")
      check_help_lists_keys(shown)
      expect shown.contains("help, quit") and shown.contains("Press space to ride.")
    }
  }
}

test "the help has its full rules from 60 by 23, and its portrait from 72 by 23" {
  (short_rules, full_rules) = ("Each move turns every ring.", "A wooden ostrich has come loose")
  for size in [(59, 23), (60, 22)] {
    expect words_after("?", size).contains(short_rules)
    expect not words_after("?", size).contains(full_rules)
  }

  expect words_after("?", (60, 23)).contains(full_rules)
  expect screen_after("?", (72, 23)).contains("( o >")
  expect not screen_after("?", (71, 23)).contains("( o >")
}

// A hint is left to the other tests, since on the last ride it takes too long to ask for many.
test "any keys can be drawn at any size" (seed: u64, columns: u8, rows: u8) {
  var player = Player.new((columns / 2, rows / 6)), rng = random.new(seed)
  for key in random_keys(edit rng, "wasdsd  \rur?1234567npg09", 30).chars {
    player.send("{key}")
    player.advance(30ms)
    frame = player.frame(is_shaded: true)
    if columns / 2 >= 40 and rows / 6 >= 14 and player.app.screen is not :help {
      expect frame.text().contains("@")
      check_readouts(frame, player.app)
    }
  }
}

test "a small window asks to be larger, drops keys, and then gives the ride back" {
  var player = Player.new()
  _ = player.press("1sss")
  for size in [(80, 10), (39, 14), (40, 13)] {
    player.resize(size)
    expect player.words() == request_for_room
    expect unwrapped(player.press("ur2 ?").text()) == request_for_room
  }

  player.resize((40, 14))
  screen = player.screen()
  expect screen == screen_after("1sss", (40, 14)) and screen.contains("11 left")
  expect screen.contains(sketch.map_rows(player.app.game()).join("\n"))
}

test "at every size under 40 by 14, the screen has as much of the request as fits, and no more" {
  var player = Player.new()
  _ = player.press(each("", "1s"))
  letters = request_for_room.replace(" ", "")
  for columns in 0..=82 {
    for rows in 0..=26 {
      if columns >= 40 and rows >= 14 { continue }
      player.resize((columns, rows))
      screen = player.screen()
      shown = unwrapped(screen).replace(" ", "")
      is_full = columns == 0 or screen.lines().count(row => not row.is_blank()) == rows
      expect shown == letters or (is_full and letters.starts_with(shown))
    }
  }
}

// The keys come before the small window has been drawn, as well as after.
test "no key changes a ride or the help while the window is too small" {
  var player = Player.new()
  before = player.press(each("", "5ddddss", "1sssh", "1s?", "1sg3", "1sq")).text()
  kept = copy player.app
  size = each((80, 13), (39, 24), (0, 0))
  for event in player.session.active_events() {
    if event is :key(:char('q' | 'Q'), _) { continue }
    player.resize(size)
    for _ in 0..2 {
      player.session.send_event(event)
      _ = player.frame()
      expect player.app == kept and not player.has_quit()
    }

    player.resize((80, 24))
    expect player.screen() == before
  }

  player.resize(size)
  _ = player.press("q")
  expect player.has_quit()
}

test "a small window keeps g's question, and drops its keys" {
  var player = Player.new()
  _ = player.press("1g3")
  player.resize((80, 10))
  expect unwrapped(player.press("9\r").text()) == request_for_room
  player.resize((40, 14))
  expect typed_in(player.screen()) == "3"

  frame = player.press("00\r")
  expect frame.text().contains("300. Grand")
  expect frame.text().contains(sketch.map_rows(graded.all[200].start()).join("\n"))
  check_readouts(frame, player.app)
  check_help_lists_keys(unwrapped(player.press("?").text()))
}

test "a small window keeps q's question, drops y, and quits at q" {
  var player = Player.new()
  _ = player.press("1sq")
  player.resize((39, 14))
  expect unwrapped(player.press("y").text()) == request_for_room
  for columns in 40..=82 {
    player.resize((columns, 14))
    expect player.words() == quit_question and not player.has_quit()
  }

  player.resize((39, 14))
  _ = player.press("q")
  expect player.has_quit()
}

test "q asks as soon as the window has grown, even before that's drawn" {
  var player = Player.new()
  _ = player.press("1s")
  player.resize((39, 14))
  _ = player.screen()
  player.resize((40, 14))
  expect unwrapped(player.press("q").text()) == quit_question
  expect not player.has_quit()
}
