// Where each ride stands, which screen is up, and what the player can do. This module knows nothing
// about drawing or keys.
import ./carousel { Plume }
import ./game { Game, Move, Refusal }
import ./hint { Hint, moves_undone }
import ./history { History, Position }
import ./ride { Ride }
import ./ride_question { Digit, RideQuestion }
import ./rides { RideIndex, ride_count }
import ./scene { Scene }

const frames_per_turn = 12
const frames_per_cheer = 60

// How far undo goes if the latest move is a wait.
pub type Reach = one_wait | run_of_waits

// What came of the latest key.
pub type Notice =
  | nothing
  | refused(Refusal)
  | gathered(Plume)
  | pulled(Size)
  | hinted(Hint)
  | restarted
  | took_back_waits(Size)

// How far the player has got on one ride.
type Progress {
  position: Position,
  // The position before each move and each restart so far.
  history: History = History.new(),
  notice: Notice = :nothing,
}
  claim counts_waits(@history.positions() + [@position])

// A position that counts a wait comes one beat after another with the same score and levers, which
// counts one wait fewer.
spec fn counts_waits(trail: [Position]) -> Bool {
  every at in 0..trail.size {
    if trail[at].waits > 0 { at > 0 and is_waits_before(trail[at - 1], trail[at], 1) }
  }
}

spec fn is_waits_before(earlier: Position, later: Position, waits: Int) -> Bool {
  earlier.waits == later.waits - waits
    and earlier.game.beats_left == later.game.beats_left + waits
    and earlier.score == later.score
    and earlier.game.gearbox == later.game.gearbox
}

fn Progress.play(edit self, move: Move) {
  before = @position
  if @position.game.play(move) is some(refusal) {
    @notice = :refused(refusal)
    return
  }

  if move is :step(_) | :pull { @position.score += 1 }
  @position.waits = if move is :wait { before.waits + 1 } else { 0 }
  after = @position.game
  @notice = match after.carousel.tile_at(after.ostrich) {
    :plume(plume) if before.game.missing.has(plume) => :gathered(plume)
    :lever(lever) if move is :pull => :pulled(lever)
    else => :nothing
  }

  @history.push(before)
}

fn Progress.restart(edit self, take start: Game) {
  @history.push(replace(edit @position, Position { game: start }))
  @notice = :restarted
}

// Returns false if there's nothing to take back.
fn Progress.undo(edit self, reach: Reach) -> Bool {
  spec before = @position
  spec earlier = @history.positions()

  moves = if reach is :run_of_waits { @position.moves_per_press() } else { 1 }
  for done in 0..moves {
    invariant @history.positions() == earlier[..earlier.size - done]
    invariant @position == (earlier + [before])[earlier.size - done]
    invariant if before.waits > 0 { is_waits_before(@position, before, done) }

    @position = @history.pop() else return false
  }

  @notice = if moves > 1 { :took_back_waits(moves) } else { :nothing }
  true
}

fn Progress.find_hint(edit self) {
  trail = @history.list() + [@position]
  @notice = :hinted(hint.find(trail) else panic("every ride can be won from its start"))
}

// The event loop copies the session for each key and frame, and shouldn't copy every ride with it.
type ProgressByRide = List<Frozen<Progress>> where it.size == ride_count

pub type Screen =
  | ride
  | help
  | ride_question(RideQuestion)  // It's asked below the ride, in place of the message.
  | quit_question(Screen)        // It hides this screen, and leaves it as it is.

pub type App {
  pub readonly screen: Screen,
  // The ride that's on screen, or that will be when the help or a question has gone.
  pub readonly ride_index: RideIndex,
  progress: ProgressByRide,
  // The frames until the latest turn has been shown.
  frames_left: Size = 0,
  cheer_frames_left: Size = 0,
  pub readonly has_won: [Bool; ride_count] = [false; ride_count],
}
  // One answer is enough to get back from the question about quitting.
  claim @screen is not :quit_question(:quit_question(_))
  // What's done on one ride never changes another.
  claim every method {
    every index: RideIndex {
      if index != old @ride_index { @progress[index] == (old @progress)[index] }
    }
  }
  // Only undo ever discards a move.
  claim every method except [undo] {
    every index: RideIndex { loses_nothing((old @progress)[index], @progress[index]) }
  }
  // A hint never outlasts the position that it was for, or the moves that it counted.
  claim every method {
    every index: RideIndex {
      if @progress[index].notice is :hinted(_) {
        is_unmoved((old @progress)[index], @progress[index])
      }
    }
  }

spec fn is_unmoved(before: Progress, after: Progress) -> Bool {
  after.position == before.position and after.history.positions() == before.history.positions()
}

spec fn loses_nothing(before: Progress, after: Progress) -> Bool {
  is_unmoved(before, after)
    or after.history.positions() == before.history.positions() + [before.position]
}

// Every ride has the same position, moves, message and star.
pub spec fn App.has_same_rides(self, other: App) -> Bool {
  @progress == other.progress and @has_won == other.has_won
}

// They differ at most in whether the question about quitting is up.
pub spec fn App.is_same_but_for_asking(self, other: App) -> Bool {
  self == App { ..other, screen: @screen } and uncovered(@screen) == uncovered(other.screen)
}

spec fn uncovered(screen: Screen) -> Screen {
  if screen is :quit_question(hidden) { hidden } else { screen }
}

pub fn App.new() -> App {
  progress =
    rides.all.map(ride => Frozen.of(Progress { position: Position { game: ride.start() } }))
  App { screen: :help, ride_index: 0, progress }
}

pub fn App.ride(self) -> read Ride { rides.all[@ride_index] }

fn App.position(self) -> read Position { @progress[@ride_index].position }

pub fn App.game(self) -> read Game { @position().game }

pub fn App.score(self) -> Size { @position().score }

pub fn App.moves_per_press(self) -> Size { @position().moves_per_press() }

pub fn App.notice(self) -> Notice { @progress[@ride_index].notice }

spec fn App.history(self) -> [Position] { @progress[@ride_index].history.positions() }

// Whether any ride has a star, or anything to take back.
pub fn App.has_something_to_lose(self) -> Bool {
  claim result == any index: RideIndex {
    @has_won[index] or not @progress[index].history.positions().is_empty()
  }

  @has_won.has(true) or @progress.any(ride => not ride.history.is_empty())
}

// Shows a ride as it was left.
pub fn App.board(edit self, index: RideIndex) {
  claim @ride_index == index and @screen == :ride
  claim @progress == old @progress and @has_won == old @has_won

  if index != @ride_index { @stop_animating() }
  @ride_index = index
  @screen = :ride
}

pub fn App.board_next(edit self) { @board((@ride_index + 1) % ride_count) }

pub fn App.board_previous(edit self) { @board((@ride_index - 1).floor_mod(ride_count)) }

pub fn App.open_help(edit self) { @screen = :help }

// Closes the help, or cancels the question of which ride to show.
pub fn App.return_to_ride(edit self) { @screen = :ride }

pub fn App.ask_for_ride(edit self) { @screen = :ride_question(RideQuestion.new()) }

pub fn App.type_digit(edit self, digit: Digit) {
  if edit @screen is :ride_question(asked) { asked.add(digit) }
}

pub fn App.erase_digit(edit self) {
  if edit @screen is :ride_question(asked) { asked.erase() }
}

pub fn App.answer_ride_question(edit self) {
  :ride_question(asked) = @screen else return
  match asked.answer() {
    :ride(index) => @board(index)
    :no_ride(number) => @screen = :ride_question(RideQuestion.new(refused: number))
    :canceled => @return_to_ride()
  }
}

pub fn App.ask_to_quit(edit self) {
  if @screen is not :quit_question(_) { @screen = :quit_question(@screen) }
}

pub fn App.stay(edit self) {
  if @screen is :quit_question(hidden) { @screen = hidden }
}

pub fn App.play(edit self, move: Move) {
  // The rules are asked about this move and no other, and they alone can refuse it.
  claim Game.play.calls.size == 1
  claim before Game.play(position, played) { position == old @game() and played == move }
  claim (@notice() is :refused(_)) != (Game.play returned none)
  claim @ride_index == old @ride_index

  // A refused move leaves nothing to take back, and any other leaves the position before it.
  claim if @notice() is :refused(_) {
    @position() == old @position() and @history() == old @history()
  } else {
    @game().beats_left == old @game().beats_left - 1
      and @history() == old @history() + [old @position()]
  }

  // Each step and pull scores one. Waits and refused moves are free.
  claim @score() == old @score() + if move is :wait or @notice() is :refused(_) { 0 } else { 1 }

  // A wait adds to the run of waits, and a step or a pull ends it.
  claim if @notice() is not :refused(_) {
    @position().waits == if move is :wait { old @position().waits + 1 } else { 0 }
  }

  // A star is earned by winning its ride, and is never lost.
  claim every index: RideIndex {
    @has_won[index]
      == ((old @has_won)[index]
        or (index == @ride_index
          and old @game().outcome() == :playing
          and @game().outcome() == :won))
  }

  @progress[@ride_index].edit_value(current => current.play(move))
  if @notice() is :refused(_) { return }

  @frames_left = frames_per_turn
  if @game().outcome() is :won {
    @has_won[@ride_index] = true
    @cheer_frames_left = frames_per_cheer
  }
}

pub fn App.restart(edit self) {
  // Like a move, a restart leaves the position before it for undo to bring back.
  claim if old @game().beats_left == @ride().design.tune.size {
    self == old self
  } else {
    @game() == @ride().start()
      and @score() == 0
      and @position().waits == 0
      and @history() == old @history() + [old @position()]
      and @notice() == :restarted
  }

  claim @has_won == old @has_won and @ride_index == old @ride_index

  start = @ride().start()
  if @game().beats_left == start.beats_left { return }
  @progress[@ride_index].edit_value(current => current.restart(start))
  @stop_animating()
}

pub fn App.undo(edit self, reach: Reach) {
  spec before = old @position()
  spec earlier = old @history()
  spec count = if reach is :run_of_waits and before.waits > 0 { before.waits } else { 1 }

  // It brings back a position that she was in, with its score, and keeps all that came before.
  claim if earlier.is_empty() {
    self == old self
  } else {
    @history() + [@position()] == earlier[..earlier.size + 1 - count]
      and @notice() == if count >= 2 { :took_back_waits(count) } else { :nothing }
  }

  // u takes back just the number of moves that a loss gives.
  claim if reach is :run_of_waits and not earlier.is_empty() {
    earlier.size - @history().size == old @moves_per_press()
  }

  // A press that takes back several moves loses no step, pull or restart, and leaves no wait
  // behind.
  claim if earlier.size - @history().size >= 2 {
    is_waits_before(@position(), before, earlier.size - @history().size) and @position().waits == 0
  }

  claim @has_won == old @has_won and @ride_index == old @ride_index

  is_undone = @progress[@ride_index].edit_value(current => current.undo(reach))
  if is_undone { @stop_animating() }
}

pub fn App.ask_for_hint(edit self) {
  claim self == App { ..old self, progress: @progress }
  claim @position() == old @position() and @history() == old @history()

  // The presses that a new hint asks for take back just the moves that it says.
  claim if old @notice() is not :hinted(_) and @notice() is :hinted(:undo(rewind)) {
    rewind.moves == moves_undone(@history() + [@position()], rewind.presses)
  }

  // A search takes longer than a held key takes to repeat, so a hint that's showing just stays.
  claim if old @notice() is :hinted(_) { hint.find never called and self == old self }

  if @game().outcome() is :won or @notice() is :hinted(_) { return }
  @progress[@ride_index].edit_value(current => current.find_hint())
}

pub fn App.is_animating(self) -> Bool { @frames_left > 0 or @cheer_frames_left > 0 }

fn App.stop_animating(edit self) { (@frames_left, @cheer_frames_left) = (0, 0) }

pub fn App.next_frame(edit self) {
  if @frames_left > 0 {
    @frames_left -= 1
  } else if @cheer_frames_left > 0 {
    @cheer_frames_left -= 1
  }
}

// The rings gather speed and then slow down.
pub fn App.scene(self) -> Scene {
  share = F64(@frames_left) / F64(frames_per_turn)
  is_cheering = @frames_left == 0 and @cheer_frames_left > 0
  Scene {
    game: @game(),
    remaining: share * share * (3.0 - 2.0 * share),
    cheer: if is_cheering { 1.0 - F64(@cheer_frames_left) / F64(frames_per_cheer) } else { none },
  }
}
