// Prints src/chosen.txt: for each of rides 100 to 399, the first draft that's good enough, and its
// par. That takes about half an hour of processor time.
import parallel
import /src/designer { Grade, Number, first_number, last_number }
import /src/game { Game }
import /src/gears { Gearbox, Lever, Ring }
import /src/hint
import /src/ride { Design }

// No hint searches more positions than its ride has, so this keeps them all quick. Ride 7 has
// about 890,000.
const max_positions = 100_000

// What comes of trying every way to play a ride.
data Survey { par: Size? = none, can_jam: Bool = false, levers_moved: Set<Int> = Set() }

// Returns none if the ride has too many positions.
fn survey(start: Game) -> Survey? {
  var found = Survey {}, position_count = 0

  // The positions after some number of beats, each with the lowest score that reaches it.
  var latest = Map.of_pairs([(start, Size(0))])
  while not latest.is_empty() {
    position_count += latest.size
    if position_count > max_positions { return none }

    var following = Map<Game, Size>()
    for position, score in latest {
      if position.outcome() is :won { found.par = min(found.par else score, score) }
      for move in hint.all_moves {
        var next = copy position
        if next.play(move) is some(refusal) {
          if refusal is :jammed(_) { found.can_jam = true }
          continue
        }

        if move is :pull and next.carousel.tile_at(next.ostrich) is :lever(lever) {
          found.levers_moved.add(lever)
        }

        next_score = if move is :wait { score } else { score + 1 }
        edit lowest = following.get_or_insert(next, next_score)
        lowest = min(lowest, next_score)
      }
    }

    latest = following
  }

  found
}

// Each way to set the levers that doesn't jam.
fn settings_of(draft: Design) -> List<Gearbox> {
  var settings = List<Gearbox>()
  for bits in 0..1 << draft.levers.size {
    levers = List.filled_by(draft.levers.size, index => {
      Lever { gear: draft.levers[index].gear, is_engaged: (bits >> index) % 2 == 1 }
    })

    gearbox = Gearbox.new(draft.paces, levers) catch _ { continue }
    settings.push(gearbox)
  }

  settings
}

fn can_pass(gearbox: Gearbox, horse_ring: Ring) -> Bool {
  [horse_ring - 1, horse_ring + 1].any(ring => {
    gearbox.amounts.get(ring) is some(amount) and amount > gearbox.amounts[horse_ring]
  })
}

fn has_effect(lever: Size, settings: [Gearbox]) -> Bool {
  settings.any(before => {
    var after = copy before
    after.pull(lever) is none and after.amounts != before.amounts
  })
}

// Nobody can pass the horses with fewer gears engaged than the grade has pulls, and each lever
// changes an amount in some setting of the others. She may not be able to reach that setting: no
// pull that she can make of B on ride 356, or of A on ride 368, changes one. Those rides have their
// numbers now, so asking more here would change what players know.
fn has_good_gears(draft: Design, horse_ring: Ring, grade: Grade) -> Bool {
  settings = settings_of(draft)
  fewest_pulls = settings
      .filter(gearbox => can_pass(gearbox, horse_ring))
      .map(gearbox => gearbox.levers.count(lever => lever.is_engaged))
      .min()
    else return false

  fewest_pulls >= grade.min_pulls
    and (grade is not :grand or settings.size < 1 << draft.levers.size)
    and List.filled_by(draft.levers.size, lever => lever).all(lever => has_effect(lever, settings))
}

// Returns none if the draft isn't good enough.
fn par_of(draft: Design, grade: Grade) -> Size? {
  start = draft.start()
  if not has_good_gears(draft, start.lead_horse.ring, grade) { return none }

  found = try survey(start)
  par = try found.par

  // A quarter of the tune is left over, so that a clumsy player can win too.
  is_good = grade.min_par <= par <= draft.tune.size * 3 / 4
    and found.levers_moved.size == draft.levers.size
    and (grade is not :grand or found.can_jam)

  if is_good { par } else { none }
}

fn line_for(number: Number) -> Text {
  var attempt: Size = 0
  loop {
    if par_of(designer.draft(number, attempt), designer.grade_of(number)) is some(par) {
      return "{number} {attempt} {par}"
    }

    attempt += 1
  }
}

fn main() {
  numbers = List.filled_by(last_number - first_number + 1, index => Number(first_number + index))
  for line in parallel.map(numbers, line_for) { Console.print(line) }
}
