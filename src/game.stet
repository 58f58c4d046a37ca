// One ride on the carousel: what each move does, and how the ride is won.
part game_proofs

import ./carousel {
  Carousel, Direction, Obstacle, Plan, Plume, Spot, find_mark, is_turned, place_count,
}
import ./gears { Amounts, Clash, Gearbox, Lever, Paces, is_real_clash, obeys, ring_count, thrown }

pub type Move = step(Direction) | wait | pull

pub type Refusal = blocked(Direction, Obstacle) | jammed(Clash) | no_lever | tune_over

pub type Outcome = playing | won | lost

pub type Game {
  pub readonly carousel: Carousel,
  pub readonly gearbox: Gearbox,
  pub readonly ostrich: Spot,
  pub readonly lead_horse: Spot,
  pub readonly missing: List<Plume>,
  pub readonly beats_left: Size,
  // Whether the latest turn carried her past the lead horse.
  pub readonly has_just_passed: Bool = false,
}
  // She's never in a gap, a pole or a horse.
  claim @carousel.tile_at(@ostrich).is_footing()
  // The horse that she has to pass is the one that's drawn.
  claim @carousel.tile_at(@lead_horse) == :lead_horse

// The ostrich starts at the plan's @, and she has to gather every plume that's on it.
pub fn Game.new(plan: Plan, paces: Paces, take levers: List<Lever>, beats: Size) -> Game {
  claim result.beats_left == beats
  claim result.gearbox.paces == paces and result.gearbox.levers == old levers
  claim every plume: Plume {
    result.missing.has(plume) == result.carousel.has(:plume(plume))
  }

  rings = Carousel.from_plan(plan)
  ostrich = find_mark(plan, '@') else panic("the plan has no ostrich")
  lead_horse = find_mark(plan, 'H') else panic("the plan has no lead horse")
  if not rings.tile_at(ostrich).is_footing() or rings.tile_at(lead_horse) != :lead_horse {
    panic("the plan was misread")
  }

  Game {
    carousel: rings,
    gearbox: Gearbox.new(paces, levers) catch _ { panic("the gears start jammed") },
    ostrich,
    lead_horse,
    missing: Plume.all.filter(plume => rings.has(:plume(plume))),
    beats_left: beats,
  }
}

pub fn Game.outcome(self) -> Outcome {
  claim (result == :playing) == (@beats_left > 0)

  if @beats_left > 0 {
    :playing
  } else if @has_just_passed and @missing.is_empty() {
    :won
  } else {
    :lost
  }
}

// Makes a move, after which every ring turns and a beat of the tune is gone.
pub fn Game.play(edit self, move: Move) -> Refusal? {
  // A move that's refused costs nothing, and she can always wait while the tune plays.
  claim if result is not none { self == old self }
  claim if move is :wait { (result is none) == (old @beats_left > 0) }

  // Any other takes one beat, and turns each ring as the gears say, with everything aboard.
  claim if result is none {
    @beats_left == old @beats_left - 1
      and is_turned(old @carousel, @carousel, @gearbox.amounts)
      and @lead_horse == (old @lead_horse).carried(@gearbox.amounts)
  }

  claim @gearbox.paces == old @gearbox.paces
  claim if move is not :pull { @gearbox == old @gearbox }
  claim if result is none and move is not :step(_) {
    @ostrich == (old @ostrich).carried(@gearbox.amounts)
  }

  // A step goes where the carousel says it lands, and is refused only if that's nowhere.
  claim if move is :step(direction) and old @beats_left > 0 {
    match (old @carousel).landing(old @ostrich, direction) {
      :lands(spot) => result is none and @ostrich == spot.carried(@gearbox.amounts)
      :blocked(obstacle) => result == some(:blocked(direction, obstacle))
    }
  }

  // The lever under her feet moves, unless the rings would then have no way to turn.
  claim if move is :pull and old @beats_left > 0 {
    if (old @carousel).tile_at(old @ostrich) is :lever(lever) {
      match result {
        none => @gearbox.levers == thrown(old @gearbox.levers, lever)
        some(:jammed(clash)) => is_real_clash(clash, @gearbox.paces, thrown(@gearbox.levers, lever))
          and every amounts: Amounts {
            not obeys(amounts, @gearbox.paces, thrown(@gearbox.levers, lever))
          }
        else => false
      }
    } else {
      result == some(:no_lever)
    }
  }

  // She gathers the plume that she lands on and no other, and never drops one.
  claim if result is none {
    every plume: Plume {
      @missing.has(plume)
        == ((old @missing).has(plume) and @carousel.tile_at(@ostrich) != :plume(plume))
    }
  }

  claim if result is none {
    (@outcome() == :won)
      == (@beats_left == 0
        and @missing.is_empty()
        and has_overtaken(@ostrich, @lead_horse, @gearbox.amounts))
  }

  // The gold rides on its ring, and only a lever moves it to other places.
  claim if result is none and move is not :pull and @beats_left > 0 {
    every spot: Spot {
      is_gold(self, spot.carried(@gearbox.amounts)) == is_gold(old self, spot)
    }
  }

  if @beats_left == 0 { return :tune_over }

  var footing = @ostrich
  match move {
    :step(direction) => match @carousel.landing(@ostrich, direction) {
      :lands(spot) => footing = spot
      :blocked(obstacle) => return :blocked(direction, obstacle)
    }
    :pull => {
      :lever(lever) = @carousel.tile_at(@ostrich) else return :no_lever
      if @gearbox.pull(lever) is some(clash) { return :jammed(clash) }
    }
    :wait => {}
  }

  if @carousel.tile_at(footing) is :plume(found) { @missing.retain(plume => plume != found) }

  amounts = @gearbox.amounts
  @has_just_passed = passes(footing, @lead_horse, amounts)
  @carousel.turn(amounts)
  @ostrich = footing.carried(amounts)
  @lead_horse = @lead_horse.carried(amounts)
  @beats_left -= 1
  none
}

// Whether one turn carries a rider past a horse on the ring beside hers.
fn passes(rider: Spot, horse: Spot, amounts: Amounts) -> Bool {
  gain = amounts[rider.ring] - amounts[horse.ring]
  (rider.ring - horse.ring).abs() == 1 and gain > rider.places_to(horse)
}

// Whether she could take this step after one wait or more. The step needs a beat of its own.
pub fn Game.can_step_after_waiting(self, direction: Direction) -> Bool {
  claim result == any waits in 1..@beats_left { allows_step(after_waits(self, waits), direction) }

  var later = copy self
  for waits in 1..@beats_left {
    invariant later == after_waits(self, waits - 1) and later.beats_left == @beats_left - waits + 1
    invariant every fewer in 1..waits { not allows_step(after_waits(self, fewer), direction) }

    _ = later.play(:wait)
    prove allows_step(later, direction) == allows_step(after_waits(self, waits), direction)
    if later.carousel.landing(later.ostrich, direction) is :lands(_) { return true }
  }

  false
}

// A place is gold if a rider who stays on it will pass the lead horse on the last beat, so long as
// no lever is pulled.
pub fn Game.is_gold_place(self, spot: Spot) -> Bool {
  claim result == is_gold(self, spot)

  if @beats_left == 0 { return false }
  amounts = @gearbox.amounts
  turns = @beats_left - 1
  passes(
    spot.shifted(turns * amounts[spot.ring]),
    @lead_horse.shifted(turns * amounts[@lead_horse.ring]),
    amounts,
  )
}

// Whether any gold place can be stood on.
pub fn Game.has_gold_footing(self) -> Bool {
  claim result == any spot: Spot { is_gold_footing(self, spot) }

  for ring in 0..ring_count {
    invariant every seen: Spot {
      if seen.ring < ring { not is_gold_footing(self, seen) }
    }

    for place in 0..place_count {
      invariant every seen: Spot {
        if seen.ring == ring and seen.place < place { not is_gold_footing(self, seen) }
      }

      spot = Spot { ring, place }
      if @is_gold_place(spot) and @carousel.tile_at(spot).is_footing() { return true }
    }
  }

  false
}
