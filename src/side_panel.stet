// The panel beside the wheel: the ride's title, tune and plumes, the map, the levers and the
// legend.
import extra/term_ui as ui
import extra/tui { Run, Style }
import ./app { App }
import ./carousel { Plume }
import ./gears
import ./layout { Panel }
import ./look
import ./named
import ./rides
import ./strip
import ./words

const note_glyphs: [Text; 8] = ["▁", "▂", "▃", "▄", "▅", "▆", "▇", "█"]

pub fn show(app: App, rows: Size) {
  panel = Panel.new(rows, app.game().gearbox.levers.size)
  ui.column(width: :fixed(strip.width), height: :fill, () => {
    if panel.has_full_header {
      title_line(app)
      tune_line(app)
      line([Run { text: "Plumes", style: look.muted }] + plume_marks(app))
    } else {
      short_header(app)
    }

    if panel.has_map_heading { ui.label(strip.heading, style: look.muted) }
    ui.canvas(height: :fixed(strip.height), (edit frame) => strip.draw(edit frame, app.scene()))

    if panel.has_spacing { ui.label("") }
    if panel.has_row_per_lever {
      for index in 0..app.game().gearbox.levers.size { lever_line(app, index) }
    } else {
      shared_lever_line(app)
    }

    if panel.has_spacing { ui.label("") }
    if panel.has_legend { legend() }
  })
}

// A named ride has no room here for its number, and doesn't need it.
fn short_header(app: App) {
  name = if rides.is_named(app.ride_index) { app.ride().name } else { title(app) }
  ui.row(() => {
    ui.label(name, style: look.golden)
    line(plume_marks(app))
    ui.spacer()
    ui.label("{app.game().beats_left} left")
  })
}

fn title(app: App) -> Text { "{rides.number_of(app.ride_index)}. {app.ride().name}" }

// The named rides show all seven of their stars, and any other just its own.
fn title_line(app: App) {
  index = app.ride_index
  stars = if rides.is_named(index) {
    app.has_won[..named.count]
  } else {
    app.has_won[index..index + 1]
  }

  ui.row(() => {
    ui.label(title(app), style: look.golden)
    ui.spacer()
    ui.label(stars.map(is_won => if is_won { "★" } else { "☆" }).join(""), style: look.golden)
  })
}

// The notes that have been played are dimmed.
fn tune_line(app: App) {
  notes = app.ride().design.tune.bytes.map(note => note_glyphs[note - '1'])
  played = notes.size - app.game().beats_left
  ui.row(() => {
    line([
      Run { text: notes[..played].join(""), style: Style { color: :rgb(70, 64, 84), dim: true } },
      Run { text: notes[played..].join(""), style: Style { color: :rgb(240, 150, 180) } },
    ])
    ui.spacer()
    ui.label("{app.game().beats_left} left")
  })
}

fn plume_marks(app: App) -> List<Run> {
  var runs = List<Run>()
  for plume in Plume.all {
    if not app.game().carousel.has(:plume(plume)) { continue }
    glyph = if app.game().missing.has(plume) { "○" } else { "§" }
    runs.push(Run { text: " {glyph}", style: look.tile_cell(:plume(plume)).style })
  }

  runs
}

// After a refusal, the two gears that disagree show what each of them asks.
fn lever_line(app: App, index: Size) {
  lever = app.game().gearbox.levers[index]
  state = if lever.is_engaged { "● on " } else { "○ off" }
  text = "{look.lever_name(index)} {state} {words.gear_text(lever.gear)}"
  if blamed_amount(app, index) is some(amount) {
    ui.row(style: look.alarmed, () => {
      ui.label(text)
      ui.spacer()
      ui.label("✗ {words.signed(amount)}")
    })
  } else {
    ui.label(text, style: if lever.is_engaged { look.plain } else { look.muted })
  }
}

// This leaves out what each gear does, which the message says when she stands on its lever.
fn shared_lever_line(app: App) {
  ui.row(
    gap: 2,
    () => for index, lever in app.game().gearbox.levers {
      text = "{look.lever_name(index)} {if lever.is_engaged { "●" } else { "○" }}"
      if blamed_amount(app, index) is some(amount) {
        ui.label("{text} ✗ {words.signed(amount)}", style: look.alarmed)
      } else {
        ui.label(text, style: if lever.is_engaged { look.plain } else { look.muted })
      }
    },
  )
}

// What this lever's gear asked for, if it's one of two that have just refused a pull.
fn blamed_amount(app: App, lever: Size) -> gears.Amount? {
  :refused(:jammed(clash)) = app.notice() else return none
  [clash.first, clash.second].first_where(demand => demand.lever == lever)?.amount
}

fn legend() {
  legend_line([
    (look.ostrich, "you"),
    (look.tile_cell(:lead_horse), "lead horse"),
    (look.tile_cell(:horse), "horse"),
  ])
  legend_line([
    (look.tile_cell(:plume(:crimson)), "plume"),
    (look.tile_cell(:bench), "bench"),
    (look.tile_cell(:pole), "brass pole"),
  ])
  legend_line([(look.gold_floor, "gold: passes on the last beat")])
}

fn legend_line(entries: [(look.Cell, Str)]) {
  var runs = List<Run>()
  for (cell, meaning) in entries {
    runs.push(Run { text: cell.glyph, style: cell.style })
    runs.push(Run { text: " {meaning}  ", style: look.muted })
  }

  line(runs)
}

fn line(take runs: List<Run>) { ui.styled_text(runs, wraps: false) }
