// How the screen's rows are shared out. On a short terminal, parts are shortened or left out whole,
// since one that overflowed would lose its last character to an ellipsis.
import ./gears { ring_count }

// The smallest window that shows a whole ride.
pub const min_columns = 40
pub const min_rows = 14

const legend_rows = 3

// The rings, and a row each for the header and the levers.
const min_panel_rows = ring_count + 2

// Which of its optional parts the panel beside the wheel has room for.
pub data Panel {
  has_row_per_lever: Bool,  // If not, the levers share one row.
  has_full_header: Bool,    // If not, the ride's name, its plumes and its beats share one row.
  has_map_heading: Bool,
  has_legend: Bool,
  has_spacing: Bool,  // A blank row above the levers, and another below them.
}

// Hands out the rows, to what the player needs most first.
pub fn Panel.new(rows: Size, lever_count: Size) -> Panel {
  claim if rows >= min_panel_rows { height_of(result, lever_count) <= rows }

  var spare: Int = rows - ring_count - 1 - min(lever_count, 1)
  has_row_per_lever = spend(edit spare, max(lever_count - 1, 0))
  has_full_header = spend(edit spare, 2)
  has_map_heading = spend(edit spare, 1)
  has_legend = spend(edit spare, legend_rows)
  Panel { has_row_per_lever, has_full_header, has_map_heading, has_legend, has_spacing: spare >= 2 }
}

// Takes these rows if there are enough to spare.
fn spend(edit spare: Int, rows: Size) -> Bool {
  if rows > spare { return false }
  spare -= rows
  true
}

spec fn height_of(panel: Panel, lever_count: Int) -> Int {
  ring_count
    + (if panel.has_full_header { 3 } else { 1 })
    + (if panel.has_map_heading { 1 } else { 0 })
    + (if panel.has_row_per_lever { lever_count } else { min(lever_count, 1) })
    + (if panel.has_spacing { 2 } else { 0 })
    + (if panel.has_legend { legend_rows } else { 0 })
}

// Room for the longest message, whatever the current one is, so that the map stays still.
pub fn message_rows(columns: Size) -> Size {
  // The smallest window still has room for the smallest panel, and the row of keys.
  claim min_panel_rows + result + 1 <= min_rows

  match columns {
    0..=59 => 4
    60..=79 => 3
    else => 2
  }
}
