// The positions that undo can go back to on one ride.
//
// There's no limit to them, and the event loop copies the whole session for each key and frame. So
// all but the latest are shared, and move in and out in batches, since a change copies them all.
import ./game { Game }

const batch_size = 100

pub data Position {
  game: Game,
  // The number of steps and pulls that led here from the ride's start.
  score: Size = 0,
  // The number of waits since the latest step, pull or restart.
  waits: Size = 0,
}

// How many moves one press of u takes back from here.
pub fn Position.moves_per_press(self) -> Size { max(@waits, 1) }

pub type History { older: Frozen<List<Position>>, recent: List<Position> }

pub fn History.new() -> History { History { older: Frozen.of([]), recent: [] } }

// Oldest first.
pub spec fn History.positions(self) -> [Position] { @older.value + @recent }

pub fn History.list(self) -> List<Position> {
  claim result == @positions()

  @older.value + @recent
}

pub fn History.is_empty(self) -> Bool { @older.value.is_empty() and @recent.is_empty() }

pub fn History.push(edit self, take position: Position) {
  claim @positions() == old @positions() + [old position]

  @recent.push(position)
  if @recent.size >= 2 * batch_size {
    kept = @recent.split_off(batch_size)
    batch = replace(edit @recent, kept)
    @older.edit_value(older => older.extend(batch))
  }
}

pub fn History.pop(edit self) -> Position? {
  claim match result {
    some(position) => @positions() + [position] == old @positions()
    none => @positions().is_empty() and self == old self
  }

  if @recent.is_empty() {
    @recent = @older.edit_value(older => older.split_off(max(older.size - batch_size, 0)))
  }

  @recent.pop()
}
