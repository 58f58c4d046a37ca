// What the screen shows, and what each key does.
import extra/term_ui as ui
import extra/tui { Run, Style }
import ./app { App }
import ./carousel { Plume }
import ./look
import ./rides { ride_count }
import ./strip

const note_glyphs: [Text; 8] = ["▁", "▂", "▃", "▄", "▅", "▆", "▇", "█"]

// This runs again after every key or timer, so change the state only inside a handler.
pub fn show(edit app: App) {
  ui.column(height: :fill, style: look.plain, () => {
    side_panel(app)
    key_line([
      ("arrows", "step"),
      ("space", "wait"),
      ("enter", "pull"),
      ("u", "undo"),
      ("1-7", "ride"),
      ("q", "quit"),
    ])
  })

  handle_keys(edit app)
}

fn handle_keys(edit app: App) {
  if ui.is_pressed(:up) or is_typed('w') { app.play(:step(:inward)) }
  if ui.is_pressed(:down) or is_typed('s') { app.play(:step(:outward)) }
  if ui.is_pressed(:left) or is_typed('a') { app.play(:step(:backward)) }
  if ui.is_pressed(:right) or is_typed('d') { app.play(:step(:forward)) }
  if is_typed(' ') { app.play(:wait) }
  if ui.is_pressed(:enter) { app.play(:pull) }
  if is_typed('u') or ui.is_pressed(:backspace) { app.undo() }
  if is_typed('r') { app.board(app.ride_index) }
  for index in 0..ride_count {
    if is_typed(Char('1' + u8(index))) { app.board(index) }
  }

  if is_typed('q') { ui.quit() }
}

fn is_typed(char: Char) -> Bool { ui.is_pressed(:char(char)) }

fn side_panel(app: App) {
  ui.column(width: :fixed(strip.width), height: :fill, () => {
    title_line(app)
    tune_line(app)
    plume_line(app)
    ui.canvas(height: :fixed(strip.height), (edit frame) => strip.draw(edit frame, app.game))
  })
}

// The ride's name, and a star for each ride that has been won.
fn title_line(app: App) {
  ui.row(() => {
    ui.label("{app.ride_index + 1}. {app.ride().name}", style: look.golden)
    ui.spacer()
    ui.label(app.has_won.map(is_won => if is_won { "★" } else { "☆" }).join(""), style: look.golden)
  })
}

// The notes that have been played are dimmed.
fn tune_line(app: App) {
  notes = app.ride().tune.bytes.map(note => note_glyphs[note - '1'])
  played = notes.size - app.game.beats_left
  ui.row(() => {
    line([
      Run { text: notes[..played].join(""), style: Style { color: :rgb(70, 64, 84), dim: true } },
      Run { text: notes[played..].join(""), style: Style { color: :rgb(240, 150, 180) } },
    ])
    ui.spacer()
    ui.label("{app.game.beats_left} left")
  })
}

fn plume_line(app: App) {
  var runs: List<Run> = [Run { text: "Plumes", style: look.muted }]
  for plume in Plume.all {
    if not app.game.carousel.has(:plume(plume)) { continue }
    glyph = if app.game.missing.has(plume) { "○" } else { "§" }
    runs.push(Run { text: " {glyph}", style: look.tile_cell(:plume(plume)).style })
  }

  line(runs)
}

fn key_line(keys: [(Str, Str)]) {
  var runs = List<Run>()
  for (key, action) in keys {
    runs.push(Run { text: key, style: Style { ..look.plain, bold: true } })
    runs.push(Run { text: " {action}  ", style: look.muted })
  }

  line(runs)
}

fn line(take runs: List<Run>) { ui.styled_text(runs, wraps: false) }
