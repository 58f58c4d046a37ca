import ./named

test "positions come back in order, however many batches they fill" {
  ride = named.all[0]
  positions = List.filled_by(5 * batch_size, beats => {
    Position { game: Game.new(ride.design.plan, ride.design.paces, [], beats), score: beats }
  })

  var history = History.new()
  for position in positions {
    history.push(position)
    expect history.recent.size < 2 * batch_size
  }

  expect history.list() == positions
  for position in reverse positions { expect history.pop() == position }
  expect history.pop() is none
}
