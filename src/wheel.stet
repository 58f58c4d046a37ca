// The carousel from above, as large as its frame allows. Place 0 begins at the bottom, and forward
// is counterclockwise.
import math { tau }
import extra/tui { Color, Frame, Style }
import ./carousel { Plume, Spot, place_count }
import ./gears { ring_count }
import ./look
import ./scene { Scene, nearest }

// Any smaller, and two places would share a cell.
pub const min_columns = 43
pub const min_rows = 21

// Distances from the center are measured in the width of a ring.
const hub_radius = 3.5
const rim_radius = hub_radius + F64(ring_count)

// A terminal's cell is about twice as tall as it's wide.
const columns_per_row = 2.0

const confetti_count = 90
const golden_angle = 2.39996

data Layout { center_column: Int, center_row: Int, rows_per_ring: F64 }

fn Layout.new(columns: Size, rows: Size) -> Layout {
  diameter = min(F64(rows), F64(columns) / columns_per_row)
  Layout {
    center_column: columns / 2,
    center_row: (rows - 1) / 2,
    rows_per_ring: diameter / 2.0 / rim_radius,
  }
}

// The column and row of a spot's middle, when its ring lags by that many places.
fn Layout.cell_of(self, spot: Spot, lag: F64 = 0.0) -> (Int, Int) {
  radius = (hub_radius + F64(spot.ring) + 0.5) * @rows_per_ring
  angle = (F64(spot.place) + 0.5 - lag) / F64(place_count) * tau
  (
    @center_column + nearest(radius * angle.sin() * columns_per_row),
    @center_row + nearest(radius * angle.cos()),
  )
}

// Without shading, only the glyphs are drawn.
pub fn draw(edit frame: Frame, scene: Scene, is_shaded: Bool) {
  layout = Layout.new(frame.columns, frame.rows)
  if is_shaded { shade(edit frame, layout, scene) }

  for ring in 0..ring_count {
    for place in 0..place_count {
      spot = Spot { ring, place }
      cell = look.cell_at(scene.game, spot)
      (column, row) = layout.cell_of(spot, scene.lag(ring))
      if cell.glyph != " " { frame.put(column, row, cell.glyph, cell.style) }
    }
  }

  sign = if scene.game.outcome() is :won { "★ ★" } else { "♪{scene.game.beats_left.zero_pad(2)}" }
  frame.put(layout.center_column - 2, layout.center_row, " {sign} ", look.golden)
  if scene.cheer is some(progress) { throw_confetti(edit frame, layout, progress) }
}

// Confetti bursts from the hub, slows down and drifts off the bottom. The golden angle spreads it
// evenly, with no need for random numbers.
fn throw_confetti(edit frame: Frame, layout: Layout, progress: F64) {
  reach = rim_radius * layout.rows_per_ring
  fall = 2.2 * reach * progress.powi(3)
  for piece in 0..confetti_count {
    angle = F64(piece) * golden_angle
    distance =
      reach * (F64(piece + 1) / F64(confetti_count)).sqrt() * (1.0 - (1.0 - progress).powi(5))
    frame.put(
      layout.center_column + nearest(distance * angle.sin() * columns_per_row),
      layout.center_row + nearest(distance * angle.cos() + fall),
      if piece % 3 == 0 { "♪" } else { "*" },
      look.tile_cell(:plume(Plume.all[piece % Plume.all.size])).style,
    )
  }
}

// Each cell holds two pixels, one above the other.
fn shade(edit frame: Frame, layout: Layout, scene: Scene) {
  for row in 0..frame.rows {
    for column in 0..frame.columns {
      right = F64(column - layout.center_column) / columns_per_row
      down = F64(row - layout.center_row)
      upper = color_at(scene, right / layout.rows_per_ring, (down - 0.25) / layout.rows_per_ring)
      lower = color_at(scene, right / layout.rows_per_ring, (down + 0.25) / layout.rows_per_ring)
      glyph = if upper == lower { " " } else { "▀" }
      frame.put(column, row, glyph, Style { color: upper, background: lower })
    }
  }
}

fn color_at(scene: Scene, right: F64, down: F64) -> Color {
  radius = (right * right + down * down).sqrt()
  places = right.atan2(down) / tau * F64(place_count) - 0.5
  if radius < hub_radius {
    return hub_color(radius, places + F64(scene.game.beats_left) + scene.remaining)
  }

  ring = gears.Ring.of(nearest(radius - hub_radius - 0.5)) else return look.night
  place = nearest(places + scene.lag(ring)).floor_mod(place_count)
  look.floor_color(scene.game, Spot { ring, place })
}

// The hub wears a striped canopy, which turns one place on each beat.
fn hub_color(radius: F64, places: F64) -> Color {
  if radius < 1.3 or radius > hub_radius - 0.6 { return look.night }
  if nearest(places / 2.0) % 2 == 0 { :rgb(175, 30, 30) } else { :rgb(212, 205, 175) }
}
