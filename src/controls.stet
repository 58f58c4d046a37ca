// What each key does on each screen, and the timer that moves the rings.
import extra/term_ui as ui
import ./app { App }
import ./named

const frame_time = 30ms

// q does the same on every screen but its own question. Returns whether it took the key.
pub fn handle_quit_key(edit app: App) -> Bool {
  if app.screen is :quit_question(_) or not is_typed('q') { return false }
  if app.has_something_to_lose() { app.ask_to_quit() } else { ui.quit() }
  true
}

pub fn handle_screen(edit app: App) {
  // Only q raises the question about quitting, and nothing changes behind it.
  claim if old app.screen is :quit_question(_) {
    app.is_same_but_for_asking(old app)
  } else {
    app.screen is not :quit_question(_)
  }

  match app.screen {
    :quit_question(_) => handle_quit_question_keys(edit app)
    :ride => {
      animate(edit app)
      handle_ride_keys(edit app)
      handle_choosing_keys(edit app)
    }
    :help => {
      handle_help_keys(edit app)
      handle_choosing_keys(edit app)
    }
    :ride_question(_) => {
      animate(edit app)
      handle_ride_question_keys(edit app)
    }
  }
}

// There's no room to ask first.
pub fn handle_small_window() {
  if is_typed('q') { ui.quit() }
}

fn animate(edit app: App) {
  if app.is_animating() and ui.every("turn", frame_time) { app.next_frame() }
}

// Keys never wait for the rings to settle.
fn handle_ride_keys(edit app: App) {
  if ui.is_pressed(:up) or is_typed('w') { app.play(:step(:inward)) }
  if ui.is_pressed(:down) or is_typed('s') { app.play(:step(:outward)) }
  if ui.is_pressed(:left) or is_typed('a') { app.play(:step(:backward)) }
  if ui.is_pressed(:right) or is_typed('d') { app.play(:step(:forward)) }
  if is_typed(' ') { app.play(:wait) }
  if ui.is_pressed(:enter) { app.play(:pull) }
  if is_typed('u') { app.undo(:run_of_waits) }
  if is_backspace_pressed() { app.undo(:one_wait) }
  if is_typed('h') { app.ask_for_hint() }
  if is_typed('r') { app.restart() }
  if is_typed('?') { app.open_help() }
}

fn handle_help_keys(edit app: App) {
  if is_typed(' ') or is_typed('?') or ui.is_pressed(:enter) or ui.is_pressed(:escape) {
    app.return_to_ride()
  }
}

fn handle_choosing_keys(edit app: App) {
  for index in 0..named.count {
    if is_typed(Char('1' + u8(index))) { app.board(index) }
  }

  if is_typed('n') { app.board_next() }
  if is_typed('p') { app.board_previous() }
  if is_typed('g') { app.ask_for_ride() }
}

fn handle_ride_question_keys(edit app: App) {
  for digit in 0..=9 {
    if is_typed(Char('0' + u8(digit))) { app.type_digit(digit) }
  }

  if is_backspace_pressed() { app.erase_digit() }
  if ui.is_pressed(:enter) { app.answer_ride_question() }
  if ui.is_pressed(:escape) { app.return_to_ride() }
}

fn handle_quit_question_keys(edit app: App) {
  if is_typed('y') { ui.quit() }
  if is_typed('n') or ui.is_pressed(:escape) { app.stay() }
}

// A letter counts in either case, since Caps Lock may be on.
pub fn is_typed(char: Char) -> Bool {
  ui.is_pressed(:char(char)) or (char is 'a'..='z' and ui.is_pressed(:char(char.upper_ascii())))
}

// Some terminals send Backspace as Ctrl-H.
fn is_backspace_pressed() -> Bool {
  ui.is_pressed(:backspace) or ui.is_pressed(:char('h'), mods: :ctrl)
}
