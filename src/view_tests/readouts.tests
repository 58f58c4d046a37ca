// Reads things back off a screen, and checks that it has all that the player needs.
import extra/tui { Frame }
import ../app { App }
import ../sketch
import ../words
import ./player { Player, unwrapped }
import ./trail { Trail }

// The beats, the plumes, each ring's amount, each lever and the message are all there, and whole.
pub fn check_readouts(frame: Frame, app: App) {
  screen = frame.text()
  shown = unwrapped(screen)
  position = app.game()
  expect shown.contains(" {position.beats_left} left")
    and shown.contains(unwrapped(words.message(app)))

  plumes = app.ride()
    .start().missing
    .map(plume => if position.missing.has(plume) { "○" } else { "§" })
    .join(" ")
  expect shown.contains("Plumes {plumes} ") or shown.contains("{app.ride().name} {plumes} ")

  expect shown.ends_with("? help q quit") and not screen.contains("…")

  for index, lever in position.gearbox.levers {
    name = "{Char('A' + u8(index))} {if lever.is_engaged { "●" } else { "○" }}"
    detail = "{if lever.is_engaged { "on" } else { "off" }} {words.gear_text(lever.gear)}"
    var blame = ""
    if app.notice() is :refused(:jammed(clash)) {
      for demand in [clash.first, clash.second] {
        if demand.lever == index { blame = " ✗ {words.signed(demand.amount)}" }
      }
    }

    expect shown.contains("{name}{blame}") or shown.contains("{name} {detail}{blame}")
    if frame.rows >= 18 { expect shown.contains("{name} {detail}{blame}") }
  }

  expect shown.count("✗") == if app.notice() is :refused(:jammed(_)) { 2 } else { 0 }
}

// The game and the score are the model's, and the screen shows them.
pub fn check_follows_trail(frame: Frame, app: App, trail: Trail) {
  expect app.game() == trail.latest().game and app.score() == trail.latest().score()
  check_readouts(frame, app)
}

pub fn check_help_lists_keys(shown: Str) {
  rows: List<Text> = [
    "↑ ↓ w s step inward or outward",
    "← → a d step back or forward",
    "space enter wait a beat, pull a lever",
    "u undo (all waits in a row)",
    "backspace undo (one wait at a time)",
    "n p g 1-7 next, previous, pick ride",
    "r h ? q restart, hint, help, quit",
  ]
  for row in rows { expect shown.contains(row) }
}

const ride_question = "Ride (1-7 or 100-399):"

pub const quit_question =
  "Quit and lose every ride's moves and stars? Press y to quit, or n to stay."

pub const request_for_room = "Make the window at least 40 by 14, or press q to quit."

// What follows g's question on its row, or none if it isn't being asked.
pub fn typed_in(screen: Str) -> Text? {
  rest = try screen.cut_text(ride_question).1
  rest.cut('\n').0.trim()
}

// The last word of the title's row.
pub fn stars_in(screen: Str) -> Text { screen.lines()[0].words().last() else panic("{screen}") }

pub fn waits_taken_back(shown: Str) -> Int? {
  rest = try shown.cut_text("Took back ").1
  rest.cut_text(" waits.").0.to_int() else panic("{shown}")
}

// The number of the ring that the map shows her on, on an 80 by 24 screen.
pub fn ring_after(keys: Str) -> Int {
  var player = Player.new()
  map = sketch.cut_out(player.press(keys), (44, 4), (36, 7))
  1 + (map.find_where(row => row.contains("@")) else panic("she isn't on the map"))
}
