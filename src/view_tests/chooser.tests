// A plain model of choosing a ride. It shares no code with the app's.

// The number of the ride on screen, and the digits typed if g is asking.
pub data Chooser { number: Int = 1, typed: Text? = none }

// Returns whether the key goes on to the ride.
pub fn Chooser.press(edit self, key: Char) -> Bool {
  typed = @typed else {
    match key {
      '1'..='7' => @number = Int(key) - Int('0')
      'n' => @number = match @number {
        7 => 100
        399 => 1
        else => @number + 1
      }
      'p' => @number = match @number {
        100 => 7
        1 => 399
        else => @number - 1
      }
      'g' => @typed = ""
      else => return true
    }

    return false
  }

  match key {
    '0'..='9' => @typed = "{typed}{key}".first_bytes(3)
    '\x7f' => @typed = typed.first_bytes(max(typed.size - 1, 0))
    '\x1b' => @typed = none
    '\r' => match typed.to_int() {
      some(number) if number is 1..=7 | 100..=399 => self = Chooser { number }
      some(_) => @typed = ""
      none => @typed = none
    }
    else => {}
  }

  false
}
