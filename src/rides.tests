import ./hint

fn marks_in(ride: Ride, mark: u8) -> Int {
  ride.plan.sum(line => line.bytes.count(each => each == mark))
}

test "a plan has one ostrich, one lead horse, a place for each lever and no plume twice" {
  ride = all[each(0..ride_count)]
  expect marks_in(ride, '@') == 1 and marks_in(ride, 'H') == 1
  for index, mark in "ABCDE".bytes {
    expect marks_in(ride, mark) == if index < ride.levers.size { 1 } else { 0 }
  }

  for mark in "1234".bytes { expect marks_in(ride, mark) <= 1 }
  expect ride.start().missing.size == "1234".bytes.sum(mark => marks_in(ride, mark))
}

test "every ride is won by following the hints" {
  set_time_limit(120s)
  var position = all[each(0..ride_count)].start()
  while hint.find([], position) is some(:play(move)) { expect position.play(move) is none }
  expect position.outcome() == :won
}

test "a ride that has levers can't be won without them" {
  var ride = copy all[each(2..ride_count)]
  for edit line in ride.plan {
    for mark in ["A", "B", "C", "D", "E"] { line = line.replace(mark, ".") }
  }

  expect hint.find([], ride.start()) is none
}
