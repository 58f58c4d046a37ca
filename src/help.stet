// The help, which is also the screen that the game opens on.
import extra/term_ui as ui
import extra/tui { Frame, Style }
import ./carousel { Plume }
import ./look

const portrait = """
                  .-.
                 ( o >
                  | /
                  | |
                  | |
       _.---._    | |
     .'       `._/ /
    (   \\\\\\       /
     `.  `--'    .'
       `-.___..-'
         /  \\
        /    \\
       <      |
        \\     |
         \\_   |__
  """

const portrait_width = 24

const rules = """
  A wooden ostrich has come loose on a carousel of seven rings. Gather her plumes, and pass the lead horse on the tune's last beat, from a ring beside his. The gold places show where that will happen.

  After each move, every ring turns by its own amount. She swings past poles, and leaps gaps from a bench. Levers reverse or link the rings.
  """

const short_rules = """
  Gather her plumes, then pass the lead horse on the last beat, from a gold place. Each move turns every ring. She swings past poles, and leaps gaps from a bench. Levers reverse or link rings.
  """

// At 40 by 14 there's no room for another row, or for a longer one.
const keys: List<(Text, Text)> = [
  ("↑ ↓  w s", "step inward or outward"),
  ("← →  a d", "step back or forward"),
  ("space  enter", "wait a beat, pull a lever"),
  ("u", "undo (all waits in a row)"),
  ("backspace", "undo (one wait at a time)"),
  ("n  p  g 1-7", "next, previous, pick ride"),
  ("r  h  ?  q", "restart, hint, help, quit"),
]

// A smaller screen gets the short rules, and no blank rows.
const full_columns = 60
const full_rows = 23

pub fn show() {
  ui.with_size((columns, rows) => {
    is_full = columns >= full_columns and rows >= full_rows
    spacing: Size = if is_full { 1 } else { 0 }

    // Beside the portrait, the full rules and the keys can need all but one of `full_rows`.
    margin: Size = if rows > full_rows { spacing } else { 0 }
    ui.row(height: :fill, gap: 2, padding: (1, margin), () => {
      if is_full and columns >= 3 * portrait_width {
        ui.canvas(width: :fixed(portrait_width), (edit frame) => draw_portrait(edit frame))
      }

      ui.column(width: :at_most(64), gap: spacing, () => {
        ui.label("THE OSTRICH OVERTAKES", style: look.golden)
        ui.text(if is_full { rules } else { short_rules })
        ui.column(() => for (key, action) in keys { key_row(key, action) })
        ui.label("Press space to ride.", style: look.golden)
      })
    })
  })
}

fn key_row(key: Str, action: Str) {
  ui.row(() => {
    ui.label(key, style: Style { bold: true }, width: :fixed(13))
    ui.label(action, style: look.muted)
  })
}

fn draw_portrait(edit frame: Frame) {
  for row, line in portrait.lines() { frame.put(1, row + 2, line, look.plain) }
  for index, plume in Plume.all {
    frame.put(index, 9 - index, "§§§", look.tile_cell(:plume(plume)).style)
  }
}
