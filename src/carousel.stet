// The seven rings, what stands on them, and how far round each has turned.
import ./gears { Amounts, Ring, ring_count }

pub const place_count = 16

// Places are marked on the ground, and count forward, the way that the carousel usually turns.
pub type Place = Int where 0 <= it < place_count

pub data Spot { ring: Ring, place: Place }

pub type Plume = crimson | ivory | jade | azure

pub type Tile = floor | gap | bench | pole | horse | lead_horse | plume(Plume) | lever(Size)

pub type Direction = inward | outward | forward | backward
pub type Obstacle = hub | rim | gap | horse
pub type Landing = lands(Spot) | blocked(Obstacle)

pub type Tiles = [[Tile; place_count]; ring_count]

// `tiles` has each ring as it stood at the start, and `offsets` says how far it has turned since.
pub type Carousel { tiles: Frozen<Tiles>, pub readonly offsets: [Place; ring_count] }

pub fn Carousel.new(tiles: Tiles) -> Carousel {
  claim every spot: Spot { result.tile_at(spot) == tiles[spot.ring][spot.place] }

  Carousel { tiles: Frozen.of(tiles), offsets: [0; ring_count] }
}

pub fn Carousel.tile_at(self, spot: Spot) -> Tile {
  @tiles.value[spot.ring][(spot.place - @offsets[spot.ring]).floor_mod(place_count)]
}

pub fn Carousel.has(self, tile: Tile) -> Bool {
  claim result == any spot: Spot { is_at(self, tile, spot) }

  for ring, tiles in @tiles.value {
    if tiles.find(tile) is some(place) {
      prove is_at(self, tile, Spot { ring, place }.shifted(@offsets[ring]))
      return true
    }
  }

  false
}

spec fn is_at(rings: Carousel, tile: Tile, spot: Spot) -> Bool { rings.tile_at(spot) == tile }

pub fn Carousel.turn(edit self, amounts: Amounts) {
  claim is_turned(old self, self, amounts)

  for ring in 0..ring_count {
    @offsets[ring] = (@offsets[ring] + amounts[ring]).floor_mod(place_count)
  }
}

// Everything is still on its ring, and has moved by that ring's amount.
pub spec fn is_turned(before: Carousel, after: Carousel, amounts: Amounts) -> Bool {
  every spot: Spot { after.tile_at(spot.carried(amounts)) == before.tile_at(spot) }
}

// Where one beat's turn takes whatever is here.
pub fn Spot.carried(self, amounts: Amounts) -> Spot {
  claim result.ring == @ring and (result.place - @place - amounts[@ring]) % place_count == 0

  @shifted(amounts[@ring])
}

pub fn Spot.shifted(self, places: Int) -> Spot {
  Spot { ring: @ring, place: (@place + places).floor_mod(place_count) }
}

// How many places forward of this spot the other is, on whichever ring.
pub fn Spot.places_to(self, other: Spot) -> Place { (other.place - @place).floor_mod(place_count) }

// Going forward from any figure, the others on its ring are met in the same order after a turn.
pub proof fn turning_keeps_order(a: Spot, b: Spot, c: Spot, amounts: Amounts) {
  require a.ring == b.ring and b.ring == c.ring

  claim (a.places_to(b) < a.places_to(c))
    == (a.carried(amounts).places_to(b.carried(amounts))
      < a.carried(amounts).places_to(c.carried(amounts)))
}

pub fn Tile.is_footing(self) -> Bool {
  claim result == (self is not :gap | :pole | :horse | :lead_horse)

  self is :floor | :bench | :plume(_) | :lever(_)
}

// Where a step ends. It swings past poles, and from a bench it clears gaps too.
pub fn Carousel.landing(self, from: Spot, direction: Direction) -> Landing {
  // This also ends the loop, since a step that goes all the way round comes back to `from`.
  require @tile_at(from).is_footing()

  claim if result is :lands(end) { @tile_at(end).is_footing() }

  // She goes straight on, and the first thing that she can't clear decides how the step ends.
  claim any distance in 1..=place_count {
    is_clear(self, from, direction, distance - 1)
      and ending_at(self, from, direction, distance) == some(result)
  }

  // She never jumps a horse, or overshoots a place where she could have stood.
  claim if result is :lands(end) {
    every crossed: Spot {
      if lies_between(crossed, from, end, direction) { @tile_at(crossed) is :pole | :gap }
    }
  }

  claim terminates
  claim never panics

  is_leaping = @tile_at(from) is :bench
  var spot = from
  spec var cleared = 0
  loop {
    invariant 0 <= cleared < place_count and straight_on(from, direction, cleared) == some(spot)
    invariant is_clear(self, from, direction, cleared)
    decreases place_count - cleared

    spec cleared += 1
    match direction {
      :inward if spot.ring == 0 => return :blocked(:hub)
      :outward if spot.ring == ring_count - 1 => return :blocked(:rim)
      :inward => spot.ring -= 1
      :outward => spot.ring += 1
      :forward => spot = spot.shifted(1)
      :backward => spot = spot.shifted(-1)
    }

    match @tile_at(spot) {
      :pole => {}
      :gap => if not is_leaping { return :blocked(:gap) }
      :horse | :lead_horse => return :blocked(:horse)
      :floor | :bench | :plume(_) | :lever(_) => return :lands(spot)
    }
  }
}

// The spot at this distance in one direction, or none if that's off the rings.
spec fn straight_on(from: Spot, direction: Direction, distance: Int) -> Spot? {
  (ring, place): (Int, Int) = match direction {
    :inward => (from.ring - distance, from.place)
    :outward => (from.ring + distance, from.place)
    :forward => (from.ring, from.place + distance)
    :backward => (from.ring, from.place - distance)
  }

  if 0 <= ring < ring_count { Spot { ring, place: place.floor_mod(place_count) } } else { none }
}

// How a step that has come this far ends, or none if it goes on.
spec fn ending_at(rings: Carousel, from: Spot, direction: Direction, distance: Int) -> Landing? {
  spot = straight_on(from, direction, distance)
    else return :blocked(if direction is :inward { :hub } else { :rim })

  match (rings.tile_at(from), rings.tile_at(spot)) {
    (_, :pole) | (:bench, :gap) => none
    (_, :gap) => :blocked(:gap)
    (_, :horse | :lead_horse) => :blocked(:horse)
    else => :lands(spot)
  }
}

// Nothing within this distance ends the step.
spec fn is_clear(rings: Carousel, from: Spot, direction: Direction, distance: Int) -> Bool {
  every nearer in 1..=distance { ending_at(rings, from, direction, nearer) is none }
}

spec fn lies_between(spot: Spot, from: Spot, end: Spot, direction: Direction) -> Bool {
  match direction {
    :inward => spot.place == from.place and end.ring < spot.ring < from.ring
    :outward => spot.place == from.place and from.ring < spot.ring < end.ring
    :forward => spot.ring == from.ring and 0 < from.places_to(spot) < from.places_to(end)
    :backward => spot.ring == from.ring and 0 < spot.places_to(from) < end.places_to(from)
  }
}

// A plan has a line for each ring, from the hub outward, and one of these marks for each place.
pub type Plan = [Text; ring_count]

table tile_for(mark: u8) -> Tile? {
  '.' or '@' => :floor
  '_'        => :gap
  'n'        => :bench
  '|'        => :pole
  'h'        => :horse
  'H'        => :lead_horse
  '1'..='4'  => :plume(Plume.all[mark - '1'])
  'A'..='E'  => :lever(mark - 'A')
  else       => none
}

// Plans are part of the program, so a mistake in one is a bug.
pub fn Carousel.from_plan(plan: Plan) -> Carousel {
  var tiles: Tiles = [[:floor; place_count]; ring_count]
  for ring, line in plan {
    if line.size != place_count { panic("a ring needs a mark for each place") }
    for place, mark in line.bytes {
      tiles[ring][place] = tile_for(mark) else panic("a plan has an unknown mark")
    }
  }

  Carousel.new(tiles)
}

// The first spot in the plan that has this mark.
pub fn find_mark(plan: Plan, mark: u8) -> Spot? {
  for ring, line in plan {
    if line.bytes.find(mark) is some(place) { return Spot { ring, place } }
  }

  none
}
