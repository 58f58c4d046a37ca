import ./named
import ./sketch

test "every place has a cell of its own, inside the frame" (extra_columns: u8, extra_rows: u8) {
  (columns, rows) = (min_columns + Int(extra_columns), min_rows + Int(extra_rows))
  layout = Layout.new(columns, rows)
  var cells = Set<(Int, Int)>()
  for ring in 0..ring_count {
    for place in 0..place_count {
      (column, row) = layout.cell_of(Spot { ring, place })
      expect 0 <= column < columns and 0 <= row < rows
      cells.add((column, row))
    }
  }

  expect cells.size == ring_count * place_count
}

test "place 0 begins at the bottom, and forward from there is to the right" {
  layout = Layout.new(43, 21)
  expect layout.cell_of(Spot { ring: 6, place: 0 }) == (25, 20)
  expect layout.cell_of(Spot { ring: 0, place: 4 }) == (29, 9)
}

test "the paint around each mark is that place's own, even while the rings glide" {
  position = named.all[each(0, 6)].start()
  shown = Scene { game: position, remaining: each(0.0, 0.3, 1.0), cheer: none }
  var frame = Frame.new((170, 84))
  draw(edit frame, shown, true)

  styles = sketch.styles_of(frame)
  rows = sketch.cut_out(frame, (0, 0), (170, 84)).map(row => row.char_list())
  for spot in sketch.all_spots {
    (column, row) = Layout.new(170, 84).cell_of(spot, shown.lag(spot.ring))
    expect "{rows[row][column]}" == sketch.mark_at(position, spot)
    for near in column - 1..=column + 1 {
      expect styles[row][near].background == look.floor_color(position, spot)
    }
  }
}
