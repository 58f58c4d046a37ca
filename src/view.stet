// What the screen shows, and what each key does.
import extra/term_ui as ui
import extra/tui { Run, Style }
import ./app { App }
import ./arrows
import ./carousel { Plume }
import ./layout { Panel }
import ./look
import ./help
import ./rides { named_count }
import ./strip
import ./wheel
import ./words
import ./gears

const frame_time = 30ms

const note_glyphs: [Text; 8] = ["▁", "▂", "▃", "▄", "▅", "▆", "▇", "█"]

const playing_keys: List<(Text, Text)> = [
  ("arrows", "step"),
  ("space", "wait"),
  ("enter", "pull"),
  ("u", "undo"),
  ("h", "hint"),
  ("1-7", "ride"),
]

// This runs again after every key or timer, so change the state only inside a handler.
pub fn show(edit app: App, is_shaded: Bool) {
  claim never uses ui.quit except [show_in_window]

  arrows.drop_slow_ones()
  ui.with_size((columns, rows) => show_in_window(edit app, columns, rows, is_shaded))
}

fn show_in_window(edit app: App, columns: Size, rows: Size, is_shaded: Bool) {
  // No key changes a ride while the window is too small to show it.
  claim if columns < 40 or rows < 14 { app == old app }

  // Nothing that's pressed while choosing a ride changes any ride.
  claim if old app.question is not none { app.has_same_rides(old app) }

  // While the window can show a ride, a quit that loses anything needs a y to the question.
  claim before ui.quit() {
    if columns >= 40 and rows >= 14 and old app.has_something_to_lose() {
      old app.is_asking_to_quit and is_typed('y') returned true
    }
  }

  // Nothing changes behind that question, so choosing to stay brings back just what was there.
  claim if old app.is_asking_to_quit or app.is_asking_to_quit {
    app.is_same_but_for_asking(old app)
  }

  if columns < layout.min_columns or rows < layout.min_rows {
    ask_for_room()
    return
  }

  if app.is_asking_to_quit {
    ask_to_quit(edit app)
    return
  }

  if is_typed('q') {
    if app.has_something_to_lose() { app.is_asking_to_quit = true } else { ui.quit() }
    return
  }

  if app.question is not none {
    show_ride(edit app, columns, is_shaded)
    handle_ride_question_keys(edit app)
    return
  }

  if app.is_help_up {
    show_help(edit app)
  } else {
    show_ride(edit app, columns, is_shaded)
    handle_ride_keys(edit app)
  }

  for index in 0..named_count {
    if is_typed(Char('1' + u8(index))) { app.board(index) }
  }

  if is_typed('n') { app.board_next() }
  if is_typed('p') { app.board_previous() }
  if is_typed('g') { app.ask_for_ride() }
  if is_typed('?') { app.is_help_up = not app.is_help_up }
}

fn ask_for_room() {
  show_only(
    "Make the window at least {layout.min_columns} by {layout.min_rows}, or press q to quit."
  )
  if is_typed('q') { ui.quit() }
}

fn ask_to_quit(edit app: App) {
  show_only("Quit and lose every ride's moves and stars? Press y to quit, or n to stay.")
  if is_typed('y') { ui.quit() }
  if is_typed('n') or ui.is_pressed(:escape) { app.is_asking_to_quit = false }
}

// A canvas just cuts off what doesn't fit, where a paragraph would end in an ellipsis.
fn show_only(text: Str) {
  ui.column(height: :fill, style: look.plain, () => ui.canvas((edit frame) => {
    for row, runs in tui.wrap([Run { text, style: look.plain }], frame.columns) {
      frame.put_row(0, row, runs)
    }
  }))
}

fn show_help(edit app: App) {
  ui.column(height: :fill, style: look.plain, help.show)
  if is_typed(' ') or ui.is_pressed(:enter) or ui.is_pressed(:escape) { app.is_help_up = false }
}

fn show_ride(edit app: App, columns: Size, is_shaded: Bool) {
  ui.column(height: :fill, style: look.plain, () => {
    ui.with_size((_, upper_rows) => ui.row(height: :fill, gap: 1, () => {
      // A small terminal has only the unrolled map, which is enough to play by.
      if columns > wheel.min_columns + strip.width and upper_rows >= wheel.min_rows {
        ui.canvas((edit frame) => wheel.draw(edit frame, app.scene(), is_shaded))
      }

      side_panel(app, Panel.new(upper_rows, app.game().gearbox.levers.size))
    }))

    message_lines(app, layout.message_rows(columns))
    key_line(columns)
  })

  if app.is_animating() and ui.every("turn", frame_time) { app.next_frame() }
}

// Keys never wait for the rings to settle.
fn handle_ride_keys(edit app: App) {
  if ui.is_pressed(:up) or is_typed('w') { app.play(:step(:inward)) }
  if ui.is_pressed(:down) or is_typed('s') { app.play(:step(:outward)) }
  if ui.is_pressed(:left) or is_typed('a') { app.play(:step(:backward)) }
  if ui.is_pressed(:right) or is_typed('d') { app.play(:step(:forward)) }
  if is_typed(' ') { app.play(:wait) }
  if ui.is_pressed(:enter) { app.play(:pull) }
  if is_typed('u') { app.undo(:run_of_waits) }
  if is_backspace_pressed() { app.undo(:one_wait) }
  if is_typed('h') { app.ask_for_hint() }
  if is_typed('r') { app.restart() }
}

fn handle_ride_question_keys(edit app: App) {
  for digit in 0..=9 {
    if is_typed(Char('0' + u8(digit))) { app.type_digit(digit) }
  }

  if is_backspace_pressed() { app.erase_digit() }
  if ui.is_pressed(:enter) { app.answer_ride_question() }
  if ui.is_pressed(:escape) { app.cancel_ride_question() }
}

// A letter counts in either case, since Caps Lock may be on.
fn is_typed(char: Char) -> Bool {
  ui.is_pressed(:char(char)) or (char is 'a'..='z' and ui.is_pressed(:char(char.upper_ascii())))
}

// Some terminals send Backspace as Ctrl-H.
fn is_backspace_pressed() -> Bool {
  ui.is_pressed(:backspace) or ui.is_pressed(:char('h'), mods: :ctrl)
}

fn side_panel(app: App, panel: Panel) {
  ui.column(width: :fixed(strip.width), height: :fill, () => {
    if panel.has_full_header {
      title_line(app)
      tune_line(app)
      line([Run { text: "Plumes", style: look.muted }] + plume_marks(app))
    } else {
      short_header(app)
    }

    if panel.has_map_heading { ui.label(strip.heading, style: look.muted) }
    ui.canvas(height: :fixed(strip.height), (edit frame) => strip.draw(edit frame, app.scene()))

    if panel.has_spacing { ui.label("") }
    if panel.has_row_per_lever {
      for index in 0..app.game().gearbox.levers.size { lever_line(app, index) }
    } else {
      shared_lever_line(app)
    }

    if panel.has_spacing { ui.label("") }
    if panel.has_legend { legend() }
  })
}

// A named ride has no room here for its number, and doesn't need it.
fn short_header(app: App) {
  name = if rides.is_named(app.ride_index) { app.ride().name } else { title(app) }
  ui.row(() => {
    ui.label(name, style: look.golden)
    line(plume_marks(app))
    ui.spacer()
    ui.label("{app.game().beats_left} left")
  })
}

fn title(app: App) -> Text { "{rides.number_of(app.ride_index)}. {app.ride().name}" }

// The named rides show all seven of their stars, and any other just its own.
fn title_line(app: App) {
  index = app.ride_index
  stars = if rides.is_named(index) {
    app.has_won[..named_count]
  } else {
    app.has_won[index..index + 1]
  }

  ui.row(() => {
    ui.label(title(app), style: look.golden)
    ui.spacer()
    ui.label(stars.map(is_won => if is_won { "★" } else { "☆" }).join(""), style: look.golden)
  })
}

// The notes that have been played are dimmed.
fn tune_line(app: App) {
  notes = app.ride().tune.bytes.map(note => note_glyphs[note - '1'])
  played = notes.size - app.game().beats_left
  ui.row(() => {
    line([
      Run { text: notes[..played].join(""), style: Style { color: :rgb(70, 64, 84), dim: true } },
      Run { text: notes[played..].join(""), style: Style { color: :rgb(240, 150, 180) } },
    ])
    ui.spacer()
    ui.label("{app.game().beats_left} left")
  })
}

fn plume_marks(app: App) -> List<Run> {
  var runs = List<Run>()
  for plume in Plume.all {
    if not app.game().carousel.has(:plume(plume)) { continue }
    glyph = if app.game().missing.has(plume) { "○" } else { "§" }
    runs.push(Run { text: " {glyph}", style: look.tile_cell(:plume(plume)).style })
  }

  runs
}

// After a refusal, the two gears that disagree show what each of them asks.
fn lever_line(app: App, index: Size) {
  lever = app.game().gearbox.levers[index]
  state = if lever.is_engaged { "● on " } else { "○ off" }
  text = "{look.lever_name(index)} {state} {words.gear_text(lever.gear)}"
  if blamed_amount(app, index) is some(amount) {
    ui.row(style: look.alarmed, () => {
      ui.label(text)
      ui.spacer()
      ui.label("✗ {words.signed(amount)}")
    })
  } else {
    ui.label(text, style: if lever.is_engaged { look.plain } else { look.muted })
  }
}

// This leaves out what each gear does, which the message says when she stands on its lever.
fn shared_lever_line(app: App) {
  ui.row(
    gap: 2,
    () => for index, lever in app.game().gearbox.levers {
      text = "{look.lever_name(index)} {if lever.is_engaged { "●" } else { "○" }}"
      if blamed_amount(app, index) is some(amount) {
        ui.label("{text} ✗ {words.signed(amount)}", style: look.alarmed)
      } else {
        ui.label(text, style: if lever.is_engaged { look.plain } else { look.muted })
      }
    },
  )
}

// What this lever's gear asked for, if it's one of two that have just refused a pull.
fn blamed_amount(app: App, lever: Size) -> gears.Amount? {
  :refused(:jammed(clash)) = app.notice() else return none
  [clash.first, clash.second].first_where(demand => demand.lever == lever)?.amount
}

fn legend() {
  legend_line([
    (look.ostrich, "you"),
    (look.tile_cell(:lead_horse), "lead horse"),
    (look.tile_cell(:horse), "horse"),
  ])
  legend_line([
    (look.tile_cell(:plume(:crimson)), "plume"),
    (look.tile_cell(:bench), "bench"),
    (look.tile_cell(:pole), "brass pole"),
  ])
  legend_line([(look.winning_floor, "gold: passes on the last beat")])
}

fn legend_line(entries: [(look.Cell, Str)]) {
  var runs = List<Run>()
  for (cell, meaning) in entries {
    runs.push(Run { text: cell.glyph, style: cell.style })
    runs.push(Run { text: " {meaning}  ", style: look.muted })
  }

  line(runs)
}

fn message_lines(app: App, rows: Size) {
  style = if app.question is not none {
    look.plain
  } else if app.game().outcome() is :won {
    look.golden
  } else if app.notice() is :refused(_) or app.game().outcome() is :lost {
    look.alarmed
  } else {
    look.plain
  }

  ui.column(height: :fixed(rows), () => ui.text(words.message(app), style: style))
}

// Names as many keys as there's room for, and always the ways to get help and to quit.
fn key_line(columns: Size) {
  ending = key_runs("?", "help  ") + key_runs("q", "quit")
  var runs = List<Run>()
  for (key, action) in playing_keys {
    entry = key_runs(key, "{action}  ")
    if tui.row_width(runs) + tui.row_width(entry) + tui.row_width(ending) > columns { break }
    runs.append(entry)
  }

  line(runs + ending)
}

fn key_runs(key: Str, action: Str) -> List<Run> {
  [
    Run { text: key, style: Style { ..look.plain, bold: true } },
    Run { text: " {action}", style: look.muted },
  ]
}

fn line(take runs: List<Run>) { ui.styled_text(runs, wraps: false) }
