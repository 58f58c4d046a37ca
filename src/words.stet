// What the game says to the player.
import ./app { App }
import ./carousel { Direction, Plume }
import ./game { Game, Move, Refusal }
import ./gears { Amount, Clash, Demand, Gear }
import ./hint { Hint, Rewind }
import ./look { lever_name }
import ./named
import ./ride_question { RideQuestion }
import ./rides

pub fn message(app: App) -> Text {
  if app.screen is :ride_question(asked) { return ride_question_text(asked) }

  match app.notice() {
    :refused(refusal) => refusal_text(app, refusal)
    :hinted(found) => "The organ whispers: {hint_text(found)}"
    _ if app.game().outcome() is not :playing => ending_text(app)
    :gathered(plume) => gathered_text(app.game(), plume)
    :pulled(lever) => pulled_text(app.game(), lever)
    :restarted => "Back to the start. Press u to undo that."
    :took_back_waits(count) => took_back_text(app.game(), count)
    :nothing => situation(app)
  }
}

fn ride_question_text(asked: RideQuestion) -> Text {
  prompt = "Ride ({rides.valid_numbers}): {asked.digits.map(digit => "{digit}").join("")}"
  if asked.refused is some(number) { "There's no ride {number}.\n{prompt}" } else { prompt }
}

pub fn signed(amount: Amount) -> Text {
  if amount > 0 { "+{amount}" } else { "{amount}" }
}

pub fn gear_text(gear: Gear) -> Text { "ring {gear.ring + 1} {drive_text(gear)}" }

fn drive_text(gear: Gear) -> Text {
  match gear.drive {
    :reversed => "in reverse"
    :along(driver) => "with ring {driver + 1}"
    :against(driver) => "against ring {driver + 1}"
  }
}

// What the lever that she stands on does, or none if she isn't on one.
fn lever_text(position: Game) -> Text? {
  :lever(index) = position.carousel.tile_at(position.ostrich) else return none
  lever = position.gearbox.levers[index]
  verb = if lever.is_engaged { "releases" } else { "engages" }
  effect = gear_text(lever.gear)
  "Enter {verb} gear {lever_name(index)}, which turns {effect}. That takes a beat."
}

fn took_back_text(position: Game, waits: Size) -> Text {
  taken = "Took back {waits} waits."
  if lever_text(position) is some(description) { "{taken} {description}" } else { taken }
}

fn situation(app: App) -> Text {
  position = app.game()
  if lever_text(position) is some(description) { return description }

  if position.missing.is_empty() {
    gold_text(position)
  } else if position.gearbox.levers == app.ride().design.levers {
    app.ride().advice
  } else {
    "She has {position.missing.size.with_noun("plume", "plumes")} still to find."
  }
}

fn gathered_text(position: Game, plume: Plume) -> Text {
  missing = position.missing.size
  next = if missing > 0 { "{missing} more to find." } else { gold_text(position) }
  "She tucks in her {plume.name} plume. {next}"
}

// What's left to do once she has every plume.
fn gold_text(position: Game) -> Text {
  if position.is_gold_place(position.ostrich) {
    "Hold on! From here she'll pass the lead horse on the very last beat."
  } else if position.has_gold_footing() {
    "She has every plume. Now be on a gold place as the tune ends."
  } else {
    "She has every plume, but as the gears stand there's no gold place to ride."
  }
}

fn pulled_text(position: Game, index: Size) -> Text {
  lever = position.gearbox.levers[index]
  verb = if lever.is_engaged { "bites" } else { "lets go" }
  ring = lever.gear.ring
  amount = signed(position.gearbox.amounts[ring])
  "Clunk! Gear {lever_name(index)} {verb}, and ring {ring + 1} turns {amount} on each beat."
}

fn hint_text(found: Hint) -> Text {
  match found {
    :play(move) => "you can still win. {move_text(move)}."
    :undo(rewind) => "there's no winning from here. {rewind_text(rewind)}."
  }
}

fn rewind_text(rewind: Rewind) -> Text {
  if rewind.presses == 1 {
    "Press u to take back {rewind.moves.with_noun("move", "moves")}"
  } else {
    "Press u {rewind.presses} times, to go back {rewind.moves} moves"
  }
}

table move_text(move: Move) -> Str {
  :step(:inward)   => "Step inward (↑)"
  :step(:outward)  => "Step outward (↓)"
  :step(:forward)  => "Step forward (→)"
  :step(:backward) => "Step back (←)"
  :wait            => "Wait a beat (Space)"
  :pull            => "Pull the lever (Enter)"
}

fn refusal_text(app: App, refusal: Refusal) -> Text {
  match refusal {
    :blocked(_, :hub) => "That way is the hub, and all its teeth."
    :blocked(_, :rim) => "That way is off the carousel altogether."
    :blocked(_, :horse) => "A horse is in the way, and he's bolted down."
    :blocked(direction, :gap) => gap_text(app.game(), direction)
    :jammed(clash) => clash_text(app.game(), clash)
    :no_lever => "There's no lever here to pull."
    :tune_over => ending_text(app)
  }
}

fn gap_text(position: Game, direction: Direction) -> Text {
  if position.can_step_after_waiting(direction) {
    "She'd land in a gap. Go another way, or press Space to let the rings turn."
  } else {
    "She'd land in a gap, and waiting won't help. Go another way."
  }
}

fn clash_text(position: Game, clash: Clash) -> Text {
  first = demand_text(position, clash.first, "ring {clash.ring + 1}")
  second = demand_text(position, clash.second, "it")
  "The lever won't move: {first}, but {second}. It can't do both."
}

fn demand_text(position: Game, demand: Demand, ring: Str) -> Text {
  gear = position.gearbox.levers[demand.lever].gear
  "gear {lever_name(demand.lever)} would turn {ring} by {signed(demand.amount)} ({drive_text(gear)})"
}

fn ending_text(app: App) -> Text {
  if app.game().outcome() is :won { win_text(app) } else { loss_text(app) }
}

fn win_text(app: App) -> Text {
  next = if not rides.is_named(app.ride_index) {
    "Press n for another ride."
  } else if next_named_ride(app) is some(index) {
    "Press {rides.number_of(index)} for another ride."
  } else {
    "All seven won! Press g for more rides."
  }

  score = "Score {app.score()}, par {app.ride().par}."
  "On the very last note, in all her plumes, the ostrich overtakes! {score} {next}"
}

// The first of the seven after this one that hasn't been won, going round to the start if need be.
fn next_named_ride(app: App) -> Int? {
  has_won = app.has_won[..named.count]
  later = has_won[app.ride_index..].find(false).map(steps => app.ride_index + steps)
  later else has_won.find(false)
}

fn loss_text(app: App) -> Text {
  count = app.moves_per_press()
  undone = if count > 1 { "{count} waits, Backspace for one" } else { "a move" }
  "{reason_for_loss(app.game())} Press u to take back {undone}, or r to ride again."
}

fn reason_for_loss(position: Game) -> Text {
  if not position.missing.is_empty() {
    "The tune is over, and she's still short of {position.missing.size.with_noun("plume", "plumes")}."
  } else if (position.ostrich.ring - position.lead_horse.ring).abs() != 1 {
    "The tune is over, and she wasn't on a ring beside the lead horse's."
  } else {
    "The tune is over, and its last beat didn't carry her past the lead horse."
  }
}
