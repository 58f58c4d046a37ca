// The carousel unrolled, as the ostrich sees it: the hub is up, forward is right, and she stays in
// the middle. The arrow keys move her as this picture suggests.
import extra/tui { Frame }
import ./carousel { Spot, place_count }
import ./game { Game }
import ./gears { ring_count }
import ./look
import ./words { signed }

const margin = 2
const place_width = 2
const track_width = place_count * place_width

pub const width = track_width + 2 * margin
pub const height = ring_count + 1

pub fn draw(edit frame: Frame, game: Game) {
  frame.put(0, 0, "ring    ‹ back    forward ›    turns", look.muted)
  for ring in 0..ring_count {
    row = ring + 1
    style = if ring == game.ostrich.ring { look.golden } else { look.muted }
    frame.put(0, row, "{ring + 1}", style)
    frame.put(margin + track_width, row, signed(game.gearbox.amounts[ring]), style)

    for place in 0..place_count {
      cell = look.cell_at(game, Spot { ring, place })
      column = ((place - game.ostrich.place) * place_width + track_width / 2).floor_mod(track_width)
      frame.put(margin + column, row, "{cell.glyph} ", cell.style)
    }
  }
}
