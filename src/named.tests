import ./carousel
import ./explore
import ./game { Game }
import ./hint

fn marks_in(ride: Ride, mark: u8) -> Int {
  ride.design.plan.sum(line => line.bytes.count(each => each == mark))
}

test "a plan has one ostrich, one lead horse, a place for each lever and no plume twice" {
  ride = all[each(0..count)]
  expect marks_in(ride, '@') == 1 and marks_in(ride, 'H') == 1
  for index, mark in "ABCDE".bytes {
    expect marks_in(ride, mark) == if index < ride.design.levers.size { 1 } else { 0 }
  }

  for mark in "1234".bytes { expect marks_in(ride, mark) <= 1 }
  expect ride.start().missing.size == "1234".bytes.sum(mark => marks_in(ride, mark))
}

test "a ride that has levers can't be won without them" {
  var ride = copy all[each(2..count)]
  for edit line in ride.design.plan {
    for mark in ["A", "B", "C", "D", "E"] { line = line.replace(mark, ".") }
  }

  expect hint.hint_at(ride.start()) is none
}

type Feat = swing | leap | pull | jam | shared_ring | win_inside | win_outside

// The words in which advice tells the player that something can happen.
const promises: List<(Text, Feat)> = [
  ("swings", :swing),
  ("leaps", :leap),
  ("lever", :pull),
  ("would let it", :jam),
  ("won't move", :jam),
  ("agree", :shared_ring),
  ("either side", :win_inside),
  ("either side", :win_outside),
]

fn happens_at(position: Game, feat: Feat) -> Bool {
  var next = copy position
  spot = position.ostrich
  engaged = position.gearbox.levers.filter(lever => lever.is_engaged)
  match feat {
    :swing => steps_over(position, :pole)
    :leap => steps_over(position, :gap)
    :pull => next.play(:pull) is none
    :jam => next.play(:pull) is some(:jammed(_))
    :shared_ring => Set.of(engaged.map(lever => lever.gear.ring)).size < engaged.size
    :win_inside => position.outcome() is :won and spot.ring < position.lead_horse.ring
    :win_outside => position.outcome() is :won and spot.ring > position.lead_horse.ring
  }
}

fn steps_over(position: Game, tile: carousel.Tile) -> Bool {
  var next = copy position
  position.carousel.tile_at(position.ostrich.shifted(1)) == tile
    and next.play(:step(:forward)) is none
}

test "what a ride's advice says can happen does, in some position that she can reach" {
  set_time_limit(120s)
  index = each(0..count)
  positions = explore.reachable(all[index].start())
  broken = promises.filter(((phrase, feat)) => {
    all[index].advice.lower_ascii().contains(phrase)
      and not positions.any(position => happens_at(position, feat))
  })

  expect broken == []
}
