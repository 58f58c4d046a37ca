// What the screen shows, and what each key does.
import extra/term_ui as ui
import extra/tui { Run, Style }
import ./app { App }
import ./arrows
import ./help
import ./layout
import ./look
import ./rides { named_count }
import ./side_panel
import ./strip
import ./wheel
import ./words

const frame_time = 30ms

const playing_keys: List<(Text, Text)> = [
  ("arrows", "step"),
  ("space", "wait"),
  ("enter", "pull"),
  ("u", "undo"),
  ("h", "hint"),
  ("1-7", "ride"),
]

// This runs again after every key or timer, so change the state only inside a handler.
pub fn show(edit app: App, is_shaded: Bool) {
  claim never uses ui.quit except [show_in_window]

  arrows.drop_slow_ones()
  ui.with_size((columns, rows) => show_in_window(edit app, columns, rows, is_shaded))
}

fn show_in_window(edit app: App, columns: Size, rows: Size, is_shaded: Bool) {
  // No key changes a ride while the window is too small to show it.
  claim if columns < 40 or rows < 14 { app == old app }

  // Nothing that's pressed while choosing a ride changes any ride.
  claim if old app.question is not none { app.has_same_rides(old app) }

  // While the window can show a ride, a quit that loses anything needs a y to the question.
  claim before ui.quit() {
    if columns >= 40 and rows >= 14 and old app.has_something_to_lose() {
      old app.is_asking_to_quit and is_typed('y') returned true
    }
  }

  // Nothing changes behind that question, so choosing to stay brings back just what was there.
  claim if old app.is_asking_to_quit or app.is_asking_to_quit {
    app.is_same_but_for_asking(old app)
  }

  if columns < layout.min_columns or rows < layout.min_rows {
    ask_for_room()
    return
  }

  if app.is_asking_to_quit {
    ask_to_quit(edit app)
    return
  }

  if is_typed('q') {
    if app.has_something_to_lose() { app.is_asking_to_quit = true } else { ui.quit() }
    return
  }

  if app.question is not none {
    show_ride(edit app, columns, is_shaded)
    handle_ride_question_keys(edit app)
    return
  }

  if app.is_help_up {
    show_help(edit app)
  } else {
    show_ride(edit app, columns, is_shaded)
    handle_ride_keys(edit app)
  }

  for index in 0..named_count {
    if is_typed(Char('1' + u8(index))) { app.board(index) }
  }

  if is_typed('n') { app.board_next() }
  if is_typed('p') { app.board_previous() }
  if is_typed('g') { app.ask_for_ride() }
  if is_typed('?') { app.is_help_up = not app.is_help_up }
}

fn ask_for_room() {
  show_only(
    "Make the window at least {layout.min_columns} by {layout.min_rows}, or press q to quit."
  )
  if is_typed('q') { ui.quit() }
}

fn ask_to_quit(edit app: App) {
  show_only("Quit and lose every ride's moves and stars? Press y to quit, or n to stay.")
  if is_typed('y') { ui.quit() }
  if is_typed('n') or ui.is_pressed(:escape) { app.is_asking_to_quit = false }
}

// A canvas just cuts off what doesn't fit, where a paragraph would end in an ellipsis.
fn show_only(text: Str) {
  ui.column(height: :fill, style: look.plain, () => ui.canvas((edit frame) => {
    for row, runs in tui.wrap([Run { text, style: look.plain }], frame.columns) {
      frame.put_row(0, row, runs)
    }
  }))
}

fn show_help(edit app: App) {
  ui.column(height: :fill, style: look.plain, help.show)
  if is_typed(' ') or ui.is_pressed(:enter) or ui.is_pressed(:escape) { app.is_help_up = false }
}

fn show_ride(edit app: App, columns: Size, is_shaded: Bool) {
  ui.column(height: :fill, style: look.plain, () => {
    ui.with_size((_, upper_rows) => ui.row(height: :fill, gap: 1, () => {
      // A small terminal has only the unrolled map, which is enough to play by.
      if columns > wheel.min_columns + strip.width and upper_rows >= wheel.min_rows {
        ui.canvas((edit frame) => wheel.draw(edit frame, app.scene(), is_shaded))
      }

      side_panel.show(app, upper_rows)
    }))

    message_lines(app, layout.message_rows(columns))
    key_line(columns)
  })

  if app.is_animating() and ui.every("turn", frame_time) { app.next_frame() }
}

// Keys never wait for the rings to settle.
fn handle_ride_keys(edit app: App) {
  if ui.is_pressed(:up) or is_typed('w') { app.play(:step(:inward)) }
  if ui.is_pressed(:down) or is_typed('s') { app.play(:step(:outward)) }
  if ui.is_pressed(:left) or is_typed('a') { app.play(:step(:backward)) }
  if ui.is_pressed(:right) or is_typed('d') { app.play(:step(:forward)) }
  if is_typed(' ') { app.play(:wait) }
  if ui.is_pressed(:enter) { app.play(:pull) }
  if is_typed('u') { app.undo(:run_of_waits) }
  if is_backspace_pressed() { app.undo(:one_wait) }
  if is_typed('h') { app.ask_for_hint() }
  if is_typed('r') { app.restart() }
}

fn handle_ride_question_keys(edit app: App) {
  for digit in 0..=9 {
    if is_typed(Char('0' + u8(digit))) { app.type_digit(digit) }
  }

  if is_backspace_pressed() { app.erase_digit() }
  if ui.is_pressed(:enter) { app.answer_ride_question() }
  if ui.is_pressed(:escape) { app.cancel_ride_question() }
}

// A letter counts in either case, since Caps Lock may be on.
fn is_typed(char: Char) -> Bool {
  ui.is_pressed(:char(char)) or (char is 'a'..='z' and ui.is_pressed(:char(char.upper_ascii())))
}

// Some terminals send Backspace as Ctrl-H.
fn is_backspace_pressed() -> Bool {
  ui.is_pressed(:backspace) or ui.is_pressed(:char('h'), mods: :ctrl)
}

fn message_lines(app: App, rows: Size) {
  style = if app.question is not none {
    look.plain
  } else if app.game().outcome() is :won {
    look.golden
  } else if app.notice() is :refused(_) or app.game().outcome() is :lost {
    look.alarmed
  } else {
    look.plain
  }

  ui.column(height: :fixed(rows), () => ui.text(words.message(app), style: style))
}

// Names as many keys as there's room for, and always the ways to get help and to quit.
fn key_line(columns: Size) {
  ending = key_runs("?", "help  ") + key_runs("q", "quit")
  var runs = List<Run>()
  for (key, action) in playing_keys {
    entry = key_runs(key, "{action}  ")
    if tui.row_width(runs) + tui.row_width(entry) + tui.row_width(ending) > columns { break }
    runs.append(entry)
  }

  ui.styled_text(runs + ending, wraps: false)
}

fn key_runs(key: Str, action: Str) -> List<Run> {
  [
    Run { text: key, style: Style { ..look.plain, bold: true } },
    Run { text: " {action}", style: look.muted },
  ]
}
