// What only the prover uses: the terms in game.stet's claims, and a rule about a whole tune. The
// terms restate the rules on purpose, so don't merge them with the code that they check.
part of game

// This looks back from the end of a turn: she's beside the horse's ring and ahead of him, by no
// more than she gained on him in that turn.
spec fn has_overtaken(rider: Spot, horse: Spot, amounts: Amounts) -> Bool {
  (rider.ring == horse.ring + 1 or rider.ring == horse.ring - 1)
    and 1 <= (rider.place - horse.place).floor_mod(16) <= amounts[rider.ring] - amounts[horse.ring]
}

// Where the tune's remaining beats leave this spot, it has just overtaken the lead horse.
spec fn is_gold(position: Game, spot: Spot) -> Bool {
  position.beats_left > 0
    and has_overtaken(
      at_tune_end(position, spot),
      at_tune_end(position, position.lead_horse),
      position.gearbox.amounts,
    )
}

spec fn at_tune_end(position: Game, spot: Spot) -> Spot {
  place = spot.place + position.beats_left * position.gearbox.amounts[spot.ring]
  Spot { ring: spot.ring, place: place.floor_mod(place_count) }
}

spec fn is_gold_footing(position: Game, spot: Spot) -> Bool {
  is_gold(position, spot) and position.carousel.tile_at(spot).is_footing()
}

// Waiting out the tune wins from a gold place, if she has every plume, and from nowhere else.
pub fn gold_keeps_its_promise(start: Game) -> Bool {
  require start.beats_left > 0 and start.missing.is_empty()

  claim result

  is_promised = start.is_gold_place(start.ostrich)
  var position = copy start
  while position.beats_left > 0 {
    invariant position.missing.is_empty()
    invariant is_promised
      == if position.beats_left > 0 {
        is_gold(position, position.ostrich)
      } else {
        position.outcome() == :won
      }

    _ = position.play(:wait)
  }

  (position.outcome() == :won) == is_promised
}

// Game.play claims that it accepts just these steps.
spec fn allows_step(position: Game, direction: Direction) -> Bool {
  position.beats_left > 0 and position.carousel.landing(position.ostrich, direction) is :lands(_)
}

spec fn after_waits(start: Game, waits: Int) -> Game {
  if waits <= 0 { start } else { after_wait(after_waits(start, waits - 1)) }
}

// This is a plain function, since a spec function can't assume that a call which edits a value
// returns.
fn after_wait(start: Game) -> Game {
  var position = copy start
  _ = position.play(:wait)
  position
}
