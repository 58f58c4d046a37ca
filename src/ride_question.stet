// The question of which ride to show, and what has been typed in answer.
import ./rides { RideIndex }

const max_digits = 3

pub type Digit = Int where 0 <= it <= 9

pub type RideQuestion {
  pub readonly digits: List<Digit>,
  // The latest answer, if that was no ride's number.
  pub readonly refused: Int?,
}
  claim @digits.size <= 3

pub type Answer = ride(RideIndex) | no_ride(Int) | canceled

pub fn RideQuestion.new(refused: Int? = none) -> RideQuestion {
  RideQuestion { digits: [], refused }
}

pub fn RideQuestion.add(edit self, digit: Digit) {
  if @digits.size < max_digits { @digits.push(digit) }
}

pub fn RideQuestion.erase(edit self) { _ = @digits.pop() }

pub fn RideQuestion.answer(self) -> Answer {
  claim match result {
    :ride(index) => spelled_by(@digits) == some(rides.number_of(index))
    :no_ride(other) => spelled_by(@digits) == some(other) and other is not 1..=7 | 100..=399
    :canceled => @digits.is_empty()
  }

  if @digits.is_empty() { return :canceled }

  var number = 0
  for at, digit in @digits {
    invariant number == (spelled_by(@digits[..at]) else 0)

    number = 10 * number + digit
  }

  if rides.index_of(number) is some(index) { :ride(index) } else { :no_ride(number) }
}

spec fn spelled_by(digits: [Digit]) -> Int? {
  match digits {
    [ones] => ones
    [tens, ones] => 10 * tens + ones
    [hundreds, tens, ones] => 100 * hundreds + 10 * tens + ones
    else => none
  }
}
