const test_paces: Paces = [1, 2, 3, 1, 2, 3, 4]

fn gearbox_with(gears: [Gear]) -> Gearbox {
  Gearbox.new(test_paces, gears.map(gear => Lever { gear }))
}

test "with no gear engaged, each ring keeps its own pace" {
  expect gearbox_with([Gear { ring: 2, drive: :reversed }]).amounts == [1, 2, 3, 1, 2, 3, 4]
}

test "a reversal is passed down a chain of gears, whatever order the levers are in" {
  var gearbox = gearbox_with([
    Gear { ring: 6, drive: :against(4) },
    Gear { ring: 4, drive: :along(2) },
    Gear { ring: 2, drive: :reversed },
  ])
  for lever in 0..3 { expect gearbox.pull(lever) is none }
  expect gearbox.amounts == [1, 2, -3, 1, -3, 3, 3]

  expect gearbox.pull(2) is none
  expect gearbox.amounts == [1, 2, 3, 1, 3, 3, -3]
}

test "a lever that would contradict another refuses, and says what each gear asks" {
  var gearbox =
    gearbox_with([Gear { ring: 4, drive: :reversed }, Gear { ring: 4, drive: :along(2) }])
  expect gearbox.pull(0) is none
  before = gearbox
  expect gearbox.pull(1) == Clash {
    ring: 4,
    first: Demand { lever: 0, amount: -2 },
    second: Demand { lever: 1, amount: 3 },
  }

  expect gearbox == before
}

test "two gears that agree may hold one ring, and then what they rely on can't be released" {
  var gearbox = gearbox_with([
    Gear { ring: 1, drive: :reversed },
    Gear { ring: 4, drive: :along(1) },
    Gear { ring: 4, drive: :reversed },
  ])
  for lever in 0..3 { expect gearbox.pull(lever) is none }
  expect gearbox.pull(0) == Clash {
    ring: 4,
    first: Demand { lever: 1, amount: 2 },
    second: Demand { lever: 2, amount: -2 },
  }
}

test "a gearbox can't start jammed" {
  expect Gearbox.new(test_paces, [
    Lever { gear: Gear { ring: 3, drive: :along(0) }, is_engaged: true },
    Lever { gear: Gear { ring: 3, drive: :against(0) }, is_engaged: true },
  ]) fails Clash { ring: 3, .. }
}

test "a lever that has moved can always be moved back" (gears: [Gear; 5], pulls: List<u8>) {
  var gearbox = gearbox_with(gears)
  for pull in pulls {
    before = gearbox
    if gearbox.pull(pull % 5) is none {
      var restored = copy gearbox
      expect restored.pull(pull % 5) is none and restored == before
    }
  }
}
