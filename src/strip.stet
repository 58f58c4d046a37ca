// The carousel unrolled, as the ostrich sees it: the hub is up, forward is right, and she stays in
// the middle. The arrow keys move her as this picture suggests.
import extra/tui { Frame }
import ./carousel { Spot, place_count }
import ./gears { ring_count }
import ./look
import ./scene { Scene, nearest }
import ./words { signed }

const margin = 2
const place_width = 2
const track_width = place_count * place_width

pub const width = track_width + 2 * margin
pub const height = ring_count

pub const heading = "ring    ‹ back    forward ›    turns"

pub fn draw(edit frame: Frame, scene: Scene) {
  game = scene.game
  for ring in 0..ring_count {
    style = if ring == game.ostrich.ring { look.golden } else { look.muted }
    frame.put(0, ring, "{ring + 1}", style)
    frame.put(margin + track_width, ring, signed(game.gearbox.amounts[ring]), style)

    lag = nearest((scene.lag(ring) - scene.lag(game.ostrich.ring)) * F64(place_width))
    for place in 0..place_count {
      cell = look.cell_at(game, Spot { ring, place })
      column = track_width / 2 + (place - game.ostrich.place) * place_width - lag
      frame.put(margin + column.floor_mod(track_width), ring, cell.glyph, cell.style)
      frame.put(margin + (column + 1).floor_mod(track_width), ring, " ", cell.style)
    }
  }
}
