// The ride that's being played, and what the player can do with it. This module knows nothing about
// the screen.
import ./game { Game, Move }
import ./rides { Ride, RideIndex, ride_count }

pub type App {
  pub readonly ride_index: RideIndex,
  pub readonly game: Game,
  // The position before each move so far, oldest first.
  history: List<Game> = [],
  pub readonly has_won: [Bool; ride_count] = [false; ride_count],
}

pub fn App.new() -> App { App { ride_index: 0, game: rides.all[0].start() } }

pub fn App.ride(self) -> read Ride { rides.all[@ride_index] }

pub fn App.board(edit self, index: RideIndex) {
  self = App { ride_index: index, game: rides.all[index].start(), has_won: @has_won }
}

pub fn App.play(edit self, move: Move) {
  before = @game
  if @game.play(move) is not none { return }

  @history.push(before)
  if @game.outcome() is :won { @has_won[@ride_index] = true }
}

pub fn App.undo(edit self) { @game = @history.pop() else return }
