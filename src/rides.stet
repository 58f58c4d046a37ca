// Every ride, and the number that the player knows it by.
import ./designer { first_number, last_number }
import ./graded
import ./named
import ./ride { Ride }

pub const ride_count = named.count + last_number - first_number + 1
pub type RideIndex = Int where 0 <= it < ride_count

// In the order of their numbers.
pub const all: List<Ride> = named.all + graded.all

pub const valid_numbers: Text = "1-{named.count} or {first_number}-{last_number}"

pub fn is_named(index: RideIndex) -> Bool { index < named.count }

pub fn number_of(index: RideIndex) -> Int {
  claim result is 1..=7 | 100..=399

  if is_named(index) { index + 1 } else { first_number + index - named.count }
}

pub fn index_of(number: Int) -> RideIndex? {
  claim (result is not none) == (number is 1..=7 | 100..=399)
  claim every index: RideIndex { (result == some(index)) == (number_of(index) == number) }

  if 1 <= number <= named.count { return number - 1 }
  if first_number <= number <= last_number { named.count + number - first_number } else { none }
}
