// What the map and the wheel should show for a position, worked out from README.md's table of
// marks. It shares no code with the drawing, or with the game's rule for gold places.
import math { tau }
import extra/tui { Frame, Style }
import ./carousel { Spot, place_count }
import ./game { Game }
import ./gears { ring_count }

pub const all_spots: List<Spot> = List.filled_by(ring_count * place_count, index => {
  Spot { ring: index / place_count, place: index % place_count }
})

// Plays out the tune. On the last beat a rider creeps up on the horse a place at a time, and passes
// if she moves on from being level with him.
pub fn is_gold(position: Game, spot: Spot) -> Bool {
  horse = position.lead_horse
  if position.beats_left == 0 or (spot.ring - horse.ring).abs() != 1 { return false }

  gain = position.gearbox.amounts[spot.ring] - position.gearbox.amounts[horse.ring]
  var lead = spot.place - horse.place
  for _ in 1..position.beats_left { lead += gain }
  for _ in 0..max(gain, 0) {
    if lead % place_count == 0 { return true }
    lead += 1
  }

  false
}

pub fn mark_at(position: Game, spot: Spot) -> Text {
  if spot == position.ostrich { return "@" }
  match position.carousel.tile_at(spot) {
    :plume(plume) if position.missing.has(plume) => "§"
    :floor | :plume(_) => if is_gold(position, spot) { "◆" } else { "·" }
    :gap => if is_gold(position, spot) { "◇" } else { " " }
    :bench => "Π"
    :pole => "║"
    :horse => "♘"
    :lead_horse => "♞"
    :lever(index) => "{Char('A' + u8(index))}"
  }
}

// A row for each ring, with its number, its places and its amount. She's at the ninth place.
pub fn map_rows(position: Game) -> List<Text> {
  List.filled_by(ring_count, ring => {
    marks = List.filled_by(place_count, index => {
      mark_at(position, Spot { ring, place: (position.ostrich.place + 8 + index) % place_count })
    })

    amount = position.gearbox.amounts[ring]
    "{ring + 1} {marks.join(" ")} {if amount < 0 { "-" } else { "+" }}{amount.abs()}"
  })
}

// Where a spot is in its row of the map.
pub fn map_column(position: Game, spot: Spot) -> Int {
  2 + 2 * (spot.place - position.ostrich.place + 8).floor_mod(place_count)
}

// The wheel of an 80 by 24 screen.
pub fn wheel_rows(position: Game) -> List<Text> {
  var frame = Frame.new((43, 21))
  for spot in all_spots {
    (column, row) = wheel_cell(spot)
    frame.put(column, row, mark_at(position, spot), Style {})
  }

  sign = if position.outcome() is :won { "★ ★" } else { "♪{position.beats_left.zero_pad(2)}" }
  frame.put(20, 10, sign, Style {})
  cut_out(frame, (0, 0), (43, 21))
}

// The column and row of a spot on that wheel, whose rings are 4 to 10 rows from its center.
pub fn wheel_cell(spot: Spot) -> (Int, Int) {
  radius = F64(4 + spot.ring)
  angle = tau * F64(2 * spot.place + 1) / 32.0
  (
    (21.0 + 2.0 * radius * angle.sin()).round().to_int() else panic("it's off the wheel"),
    (10.0 + radius * angle.cos()).round().to_int() else panic("it's off the wheel"),
  )
}

// The text in a rectangle of a frame.
pub fn cut_out(frame: Frame, corner: (Int, Int), size: (Int, Int)) -> List<Text> {
  text = frame.text()
  lines = text.lines()
  List.filled_by(size.1, row => {
    chars = (lines.get(corner.1 + row) else "").char_list()
    List.filled_by(size.0, column => "{chars.get(corner.0 + column) else ' '}").join("")
  })
}

// The style of each cell, by row and then column.
pub fn styles_of(frame: Frame) -> List<List<Style>> {
  frame.runs().map(row => row.flat_map(run => List.filled(run.text.char_count(), run.style)))
}
