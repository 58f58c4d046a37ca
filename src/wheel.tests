test "every place has a cell of its own, inside the frame" (extra_columns: u8, extra_rows: u8) {
  (columns, rows) = (min_columns + Int(extra_columns), min_rows + Int(extra_rows))
  layout = Layout.new(columns, rows)
  var cells = Set<(Int, Int)>()
  for ring in 0..ring_count {
    for place in 0..place_count {
      (column, row) = layout.cell_of(Spot { ring, place })
      expect 0 <= column < columns and 0 <= row < rows
      cells.add((column, row))
    }
  }

  expect cells.size == ring_count * place_count
}

test "place 0 begins at the bottom, and forward from there is to the right" {
  layout = Layout.new(43, 21)
  expect layout.cell_of(Spot { ring: 6, place: 0 }) == (25, 20)
  expect layout.cell_of(Spot { ring: 0, place: 4 }) == (29, 9)
}
