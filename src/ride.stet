// What a ride is made of. named.stet and graded.stet have the rides, and rides.stet numbers them.
import ./carousel { Plan }
import ./game { Game }
import ./gears { Lever, Paces }

// A note for each beat, from 1 for the lowest to 8 for the highest.
pub type Tune = Text where it.bytes.all(note => note is '1'..='8')

// All that decides how a ride plays.
pub data Design { tune: Tune, paces: Paces, levers: List<Lever> = [], plan: Plan }

pub fn Design.start(self) -> Game { Game.new(@plan, @paces, @levers, @tune.size) }

pub data Ride {
  name: Text,
  // It's shown only while the levers stand as they do at the start.
  advice: Text,
  // The fewest steps and pulls that win it.
  par: Size,
  design: Design,
}

pub fn Ride.start(self) -> Game { @design.start() }
