// The glyph and colors of everything on the carousel. Each glyph can be told apart with no color.
import extra/tui { Color, Style }
import ./carousel { Plume, Spot, Tile }
import ./game { Game }
import ./gears { Ring, ring_count }

pub const night: Color = :rgb(16, 14, 24)
pub const cream: Color = :rgb(245, 235, 215)
pub const gold: Color = :rgb(255, 205, 70)
const old_gold: Color = :rgb(200, 135, 0)
const dust: Color = :rgb(160, 152, 165)

pub const plain = Style { color: cream, background: night }
pub const muted = Style { ..plain, color: dust }
pub const golden = Style { ..plain, color: gold, bold: true }
pub const alarmed = Style { ..plain, color: :rgb(255, 110, 100), bold: true }

// Each is near one of the 256 standard colors, or a terminal with only those would draw it gray.
const ring_paint: [(u8, u8, u8); ring_count] = [
  (105, 22, 105),
  (16, 96, 150),
  (16, 105, 30),
  (140, 26, 28),
  (92, 28, 152),
  (10, 105, 108),
  (100, 100, 20),
]

pub data Cell { glyph: Text, style: Style }

pub table plume_color(plume: Plume) -> Color {
  :crimson => :rgb(255, 120, 130)
  :ivory   => :rgb(255, 250, 225)
  :jade    => :rgb(110, 255, 170)
  :azure   => :rgb(120, 210, 255)
}

pub fn lever_name(lever: Size) -> Text { "ABCDE"[lever..lever + 1] }

pub const ostrich = Cell {
  glyph: "@",
  style: Style { color: :rgb(255, 245, 250), background: :rgb(215, 30, 120), bold: true },
}

// The boards are painted in two shades, which turn with their ring. A gap keeps a trace of the
// paint, so that the eye can follow a ring across it.
pub fn floor_color(game: Game, spot: Spot) -> Color {
  tile = game.carousel.tile_at(spot)
  if spot == game.ostrich { return ostrich.style.background }
  if tile is :lead_horse { return cream }
  if tile is :gap { return paint(spot.ring, 24) }
  if game.is_gold_place(spot) { return old_gold }

  is_dark = (spot.place + game.carousel.offsets[spot.ring]) % 2 == 1
  paint(spot.ring, if is_dark { 88 } else { 100 })
}

fn paint(ring: Ring, percent: Int) -> Color {
  (red, green, blue) = ring_paint[ring]
  :rgb(u8(Int(red) * percent / 100), u8(Int(green) * percent / 100), u8(Int(blue) * percent / 100))
}

pub fn cell_at(game: Game, spot: Spot) -> Cell {
  is_gold = game.is_gold_place(spot)
  if spot == game.ostrich {
    return Cell { ..ostrich, style: Style { ..ostrich.style, underline: is_gold } }
  }

  tile = match game.carousel.tile_at(spot) {
    :plume(plume) if not game.missing.has(plume) => Tile.floor
    other => other
  }

  var cell = match tile {
    :floor if is_gold => gold_floor
    :gap if is_gold => Cell { glyph: "◇", style: golden }
    else => tile_cell(tile)
  }

  cell.style.background = floor_color(game, spot)
  cell.style.underline = is_gold and tile is not :floor | :gap
  cell
}

pub const gold_floor = Cell { glyph: "◆", style: Style { color: cream, background: old_gold } }

pub fn tile_cell(tile: Tile) -> Cell {
  (glyph, color): (Text, Color) = match tile {
    :floor => ("·", dust)
    :gap => (" ", night)
    :bench => ("Π", :rgb(235, 180, 130))
    :pole => ("║", :rgb(225, 190, 110))
    :horse => ("♘", cream)
    :lead_horse => ("♞", night)
    :plume(plume) => ("§", plume_color(plume))
    :lever(lever) => (lever_name(lever), cream)
  }

  background = if tile is :lead_horse { cream } else { night }
  Cell { glyph, style: Style { color, background, bold: tile is :horse | :plume(_) | :lever(_) } }
}
