// What each screen shows. controls.stet says what its keys do.
import extra/term_ui as ui
import extra/tui { Run, Style }
import ./app { App }
import ./arrows
import ./controls
import ./help
import ./layout
import ./look
import ./side_panel
import ./strip
import ./wheel
import ./words

const playing_keys: List<(Text, Text)> = [
  ("arrows", "step"),
  ("space", "wait"),
  ("enter", "pull"),
  ("u", "undo"),
  ("h", "hint"),
  ("1-7", "ride"),
]

// This runs again after every key or timer, so change the state only inside a handler.
pub fn show(edit app: App, is_shaded: Bool) {
  claim never uses ui.quit except [show_in_window]

  arrows.drop_slow_ones()
  ui.with_size((columns, rows) => show_in_window(edit app, columns, rows, is_shaded))
}

fn show_in_window(edit app: App, columns: Size, rows: Size, is_shaded: Bool) {
  // No key changes a ride while the window is too small to show it.
  claim if columns < 40 or rows < 14 { app == old app }

  // Nothing that's pressed while choosing a ride changes any ride.
  claim if old app.screen is :ride_question(_) { app.has_same_rides(old app) }

  // While the window can show a ride, a quit that loses anything needs a y to the question.
  claim before ui.quit() {
    if columns >= 40 and rows >= 14 and old app.has_something_to_lose() {
      old app.screen is :quit_question(_) and controls.is_typed('y') returned true
    }
  }

  // Nothing changes behind that question, so choosing to stay brings back just what was there.
  claim if old app.screen is :quit_question(_) or app.screen is :quit_question(_) {
    app.is_same_but_for_asking(old app)
  }

  if columns < layout.min_columns or rows < layout.min_rows {
    show_only(
      "Make the window at least {layout.min_columns} by {layout.min_rows}, or press q to quit."
    )
    controls.handle_small_window()
  } else if not controls.handle_quit_key(edit app) {
    show_screen(app, columns, is_shaded)
    controls.handle_screen(edit app)
  }
}

fn show_screen(app: App, columns: Size, is_shaded: Bool) {
  match app.screen {
    :ride | :ride_question(_) => show_ride(app, columns, is_shaded)
    :help => ui.column(height: :fill, style: look.plain, help.show)
    :quit_question(_) =>
      show_only("Quit and lose every ride's moves and stars? Press y to quit, or n to stay.")
  }
}

// A canvas just cuts off what doesn't fit, where a paragraph would end in an ellipsis.
fn show_only(text: Str) {
  ui.column(height: :fill, style: look.plain, () => ui.canvas((edit frame) => {
    for row, runs in tui.wrap([Run { text, style: look.plain }], frame.columns) {
      frame.put_row(0, row, runs)
    }
  }))
}

fn show_ride(app: App, columns: Size, is_shaded: Bool) {
  ui.column(height: :fill, style: look.plain, () => {
    ui.with_size((_, upper_rows) => ui.row(height: :fill, gap: 1, () => {
      // A small terminal has only the unrolled map, which is enough to play by.
      if columns > wheel.min_columns + strip.width and upper_rows >= wheel.min_rows {
        ui.canvas((edit frame) => wheel.draw(edit frame, app.scene(), is_shaded))
      }

      side_panel.show(app, upper_rows)
    }))

    message_lines(app, layout.message_rows(columns))
    key_line(columns)
  })
}

fn message_lines(app: App, rows: Size) {
  style = if app.screen is :ride_question(_) {
    look.plain
  } else if app.game().outcome() is :won {
    look.golden
  } else if app.notice() is :refused(_) or app.game().outcome() is :lost {
    look.alarmed
  } else {
    look.plain
  }

  ui.column(height: :fixed(rows), () => ui.text(words.message(app), style: style))
}

// Names as many keys as there's room for, and always the ways to get help and to quit.
fn key_line(columns: Size) {
  ending = key_runs("?", "help  ") + key_runs("q", "quit")
  var runs = List<Run>()
  for (key, action) in playing_keys {
    entry = key_runs(key, "{action}  ")
    if tui.row_width(runs) + tui.row_width(entry) + tui.row_width(ending) > columns { break }
    runs.append(entry)
  }

  ui.styled_text(runs + ending, wraps: false)
}

fn key_runs(key: Str, action: Str) -> List<Run> {
  [
    Run { text: key, style: Style { ..look.plain, bold: true } },
    Run { text: " {action}", style: look.muted },
  ]
}
