// Drafts rides 100 to 399 from random numbers that a seed repeats on every machine. Most drafts
// can't be won, or don't fit their grade, so each ride is chosen from many.
//
// Any change to what's drawn here, or to the order of the draws, changes every ride.
import random { Rng }
import ./carousel { Plan, place_count }
import ./gears { Drive, Gear, Lever, Paces, Ring, ring_count }
import ./ride { Design, Tune }

pub const first_number = 100
pub const last_number = 399
pub type Number = Int where first_number <= it <= last_number

// The least and the most.
type Span = (Size, Size)

pub table Grade | title: Str | beats: Span | plumes: Span | levers: Span | min_pulls: Size
    | min_par: Size {
  gentle | "Gentle" | (12, 16) | (2, 2) | (0, 0) | 0 | 6
  geared | "Geared" | (16, 20) | (3, 3) | (1, 2) | 1 | 10
  grand  | "Grand"  | (20, 28) | (3, 4) | (3, 5) | 2 | 14
}

pub table grade_of(number: Number) -> Grade {
  100..=199 => :gentle
  200..=299 => :geared
  else      => :grand
}

pub fn draft(number: Number, attempt: Size) -> Design {
  var rng = random.stream(number, attempt)
  grade = grade_of(number)
  tune = draw_tune(edit rng, draw_count(edit rng, grade.beats))
  plume_count = draw_count(edit rng, grade.plumes)
  lever_count = draw_count(edit rng, grade.levers)
  horse_ring = rng.below(ring_count)

  var paces: Paces = [1; ring_count]
  for edit pace in paces { pace = one_of(edit rng, [1, 1, 1, 2, 2, 2, 3, 3, 4]) }
  levers = draw_levers(edit rng, lever_count)
  pieces = "@{"1234"[..plume_count]}{"ABCDE"[..lever_count]}"
  Design { tune, paces, levers, plan: draw_plan(edit rng, horse_ring, pieces) }
}

fn draw_count(edit rng: Rng, span: Span) -> Size { span.0 + rng.below(span.1 - span.0 + 1) }

fn one_of<T: Copy>(edit rng: Rng, choices: [T]) -> T { choices[rng.below(choices.size)] }

// Each note is within two of the one before.
fn draw_tune(edit rng: Rng, beats: Size) -> Tune {
  var tune = "", note = draw_count(edit rng, (1, 8))
  for _ in 0..beats {
    tune.add_int(note)
    note = draw_count(edit rng, (max(note - 2, 1), min(note + 2, 8)))
  }

  tune
}

// Every lever starts off, and no two have the same gear.
fn draw_levers(edit rng: Rng, count: Size) -> List<Lever> {
  var levers = List<Lever>()
  while levers.size < count {
    ring = rng.below(ring_count)
    var drives: List<Drive> = [:reversed]
    if ring > 0 {
      driver = rng.below(ring)
      drives.append([:along(driver), :against(driver)])
    }

    levers.push_unique(Lever { gear: Gear { ring, drive: one_of(edit rng, drives) } })
  }

  levers
}

// Half a ring is two of these, and its other half is the same, as on the first seven rides.
const floor_quarters: List<Text> = [
  "..__", ".___", "...|", "..|_", ".|__", ".__|", "._._", "|.__", ".n__", "n.__", "n___", "n_|_",
  "___|",
]

const horse_quarters: List<Text> = ["H.h.", "H|h|", "H_h_", "h.H_", "h|H."]

// Each of the pieces is a mark that takes the place of some plain floor.
fn draw_plan(edit rng: Rng, horse_ring: Ring, pieces: Str) -> Plan {
  var marks = draw_rings(edit rng, horse_ring)
  while marks.count(mark => mark == '.') < pieces.size { marks = draw_rings(edit rng, horse_ring) }

  floor = List.filled_by(marks.size, at => at).filter(at => marks[at] == '.')
  for index, at in rng.sample(floor, pieces.size) { marks[at] = pieces[index] }

  var plan: Plan = [""; ring_count]
  for ring, line in marks.chunks(place_count).list() { plan[ring] = line.utf8_lossy() }
  plan
}

// The marks of every ring, one after another.
fn draw_rings(edit rng: Rng, horse_ring: Ring) -> List<u8> {
  var marks = List<u8>()
  for ring in 0..ring_count {
    first = one_of(edit rng, floor_quarters)
    second = one_of(edit rng, floor_quarters)
    line = if ring == horse_ring {
      horses = one_of(edit rng, horse_quarters)
      horses + first + horses.lower_ascii() + second
    } else {
      first + second + first + second
    }

    turn = rng.below(place_count)
    marks.extend(line[turn..] + line[..turn])
  }

  marks
}
