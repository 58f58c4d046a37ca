// The gears under the floor, which decide how far each ring turns on a beat.
//
// A ring turns at its own pace until a gear takes hold of it. Power runs outward from the hub, so a
// gear that joins two rings always drives the outer one from the inner one.

pub const ring_count = 7

// Rings are counted from the hub.
pub type Ring = Int where 0 <= it < ring_count

// The places that a ring turns on each beat when no gear holds it.
pub type Pace = Int where 1 <= it <= 4
pub type Paces = [Pace; ring_count]

// The places that a ring turns on each beat. It's negative if the ring runs backward.
pub type Amount = Int where -4 <= it <= 4
pub type Amounts = [Amount; ring_count]

pub type Drive =
  | reversed       // backward, at its own pace
  | along(Ring)    // just as that ring turns
  | against(Ring)  // as far as that ring turns, but the other way

pub data Gear { ring: Ring, drive: Drive } where is_driven_from_inside(ring, drive)

fn is_driven_from_inside(ring: Ring, drive: Drive) -> Bool {
  match drive {
    :reversed => true
    :along(driver) | :against(driver) => driver < ring
  }
}

pub data Lever { gear: Gear, is_engaged: Bool = false }

// What the gear of one lever asks of its ring.
pub data Demand { lever: Size, amount: Amount }

// Two gears that ask different amounts of one ring.
pub data Clash { ring: Ring, first: Demand, second: Demand }

pub type Meshing = turning(Amounts) | jammed(Clash)

pub type Gearbox {
  pub readonly paces: Paces,
  pub readonly levers: List<Lever>,
  pub readonly amounts: Amounts,
}
  // The rings turn as the engaged gears say, so those can't contradict each other.
  claim obeys(@amounts, @paces, @levers)
  // No setting of the levers brings a ring to a stop.
  claim every ring in 0..ring_count { @amounts[ring] != 0 }

pub spec fn asked_by(gear: Gear, paces: Paces, amounts: Amounts) -> Int {
  match gear.drive {
    :reversed => -paces[gear.ring]
    :along(driver) => amounts[driver]
    :against(driver) => -amounts[driver]
  }
}

spec fn holds(lever: Lever, ring: Int) -> Bool { lever.is_engaged and lever.gear.ring == ring }

spec fn ring_obeys(ring: Ring, amounts: Amounts, paces: Paces, levers: [Lever]) -> Bool {
  (amounts[ring] == paces[ring] or any lever in levers { holds(lever, ring) })
    and every lever in levers {
      if holds(lever, ring) { amounts[ring] == asked_by(lever.gear, paces, amounts) }
    }
}

// Every engaged gear has its way, and every other ring keeps its own pace.
pub spec fn obeys(amounts: Amounts, paces: Paces, levers: [Lever]) -> Bool {
  every ring in 0..ring_count { ring_obeys(ring, amounts, paces, levers) }
}

// The levers, with one of them thrown the other way.
pub spec fn thrown(levers: [Lever], at: Size) -> [Lever] {
  range_list(0, levers.size).map(index => Lever {
    gear: levers[index].gear,
    is_engaged: levers[index].is_engaged != (index == at),
  })
}

// Both gears are engaged on the ring, and they ask what the clash says, which differs. The rings
// inside it, which are all that can drive it, turn as they should.
pub spec fn is_real_clash(clash: Clash, paces: Paces, levers: [Lever]) -> Bool {
  clash.first.amount != clash.second.amount and any amounts: Amounts {
    (every ring in 0..clash.ring { ring_obeys(ring, amounts, paces, levers) })
      and is_made(clash.first, clash.ring, amounts, paces, levers)
      and is_made(clash.second, clash.ring, amounts, paces, levers)
  }
}

spec fn is_made(
  demand: Demand,
  ring: Ring,
  amounts: Amounts,
  paces: Paces,
  levers: [Lever],
) -> Bool {
  demand.lever < levers.size
    and holds(levers[demand.lever], ring)
    and demand.amount == asked_by(levers[demand.lever].gear, paces, amounts)
}

// Fails with a Clash if the gears that start engaged contradict each other.
pub fn Gearbox.new(paces: Paces, take levers: List<Lever>) -> Gearbox {
  claim if succeeds { result.paces == paces and result.levers == old levers }

  match mesh(paces, levers) {
    :turning(amounts) => Gearbox { paces, levers, amounts }
    :jammed(clash) => fail clash
  }
}

// Engages or releases a gear. If that would jam the gears, it changes nothing and says why.
// Releasing one can jam them too, by changing the speed of a ring that drives another.
pub fn Gearbox.pull(edit self, lever: Size) -> Clash? {
  require lever < @levers.size

  claim @paces == old @paces
  claim if result is none { @levers == thrown(old @levers, lever) }
  claim if result is some(clash) {
    self == old self and is_real_clash(clash, @paces, thrown(@levers, lever))
  }

  // A lever refuses only if there's no way at all for the rings to turn.
  claim if result is not none {
    every amounts: Amounts { not obeys(amounts, @paces, thrown(@levers, lever)) }
  }

  var levers = @levers
  levers[lever].is_engaged = not levers[lever].is_engaged
  match mesh(@paces, levers) {
    :turning(amounts) => self = Gearbox { paces: @paces, levers, amounts }
    :jammed(clash) => return clash
  }

  none
}

// Works from the hub outward, so that each gear's driver is settled before the gear is read.
fn mesh(paces: Paces, levers: [Lever]) -> Meshing {
  claim if result is :turning(found) {
    obeys(found, paces, levers) and every ring in 0..ring_count { found[ring] != 0 }
  }

  claim if result is :jammed(clash) { is_real_clash(clash, paces, levers) }
  claim if result is :jammed(_) {
    every other: Amounts { not obeys(other, paces, levers) }
  }

  var amounts: Amounts = [1; ring_count]
  for ring in 0..ring_count {
    invariant every inner in 0..ring { ring_obeys(inner, amounts, paces, levers) }
    invariant every other: Amounts {
      if obeys(other, paces, levers) {
        every inner in 0..ring { other[inner] == amounts[inner] }
      }
    }

    var first: Demand? = none
    for index, lever in levers {
      invariant if first is some(made) { is_made(made, ring, amounts, paces, levers) }
      invariant every at in 0..index {
        if holds(levers[at], ring) {
          first is some(made) and made.amount == asked_by(levers[at].gear, paces, amounts)
        }
      }

      if not lever.is_engaged or lever.gear.ring != ring { continue }
      demand = Demand { lever: index, amount: lever.gear.demand(paces, amounts) }
      if first is some(earlier) {
        if earlier.amount != demand.amount {
          return :jammed(Clash { ring, first: earlier, second: demand })
        }
      } else {
        first = demand
      }
    }

    amounts[ring] = first?.amount else paces[ring]
  }

  :turning(amounts)
}

fn Gear.demand(self, paces: Paces, amounts: Amounts) -> Amount {
  match @drive {
    :reversed => -paces[@ring]
    :along(driver) => amounts[driver]
    :against(driver) => -amounts[driver]
  }
}
