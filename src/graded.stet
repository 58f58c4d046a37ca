// Rides 100 to 399. They're drafted when the program is built, so opening one costs nothing.
import ./designer
import ./ride { Ride }

// A line for each ride, with its number, the attempt that was chosen and its par.
// tools/choose_rides prints it.
const chosen: Str = embed "chosen.txt"

pub const all: List<Ride> = chosen.lines().map(line => ride_for(line))

fn ride_for(line: Str) -> Ride {
  [some(number), some(attempt), some(par)] =
    line.words().map(word => word.to_int()) else panic("a chosen ride needs three numbers")

  Ride {
    name: designer.grade_of(number).title,
    advice: "Par is {par} steps and pulls. Waiting is free.",
    par,
    design: designer.draft(number, attempt),
  }
}
