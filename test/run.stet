// Types into the built program, PROGRAM, on a terminal of its own, and checks what it draws.
//
// Whole screens are tested in src/view_tests/.
import exec
import net
import tasks
import extra/tui

// Plays the program's output on `screen`, which is a terminal emulator, until that shows `text`.
fn wait_for(terminal: net.Conn, edit screen: tui.Pane, text: Str) {
  while not screen.frame(0).text().contains(text) {
    output = tasks.limit_waits(10s, () => terminal.next()) catch _ { none }
    _ = screen.push(output else panic("it didn't show {text}, but {screen.frame(0).text()}"))
  }
}

// Types the keys, and waits until they've all been handled, by going to another ride and back.
fn type_on_last_ride(terminal: net.Conn, edit screen: tui.Pane, keys: Str) {
  terminal.add("{keys}1".bytes)
  wait_for(terminal, edit screen, "1. The Loose Bolt")
  terminal.add("7".bytes)
  wait_for(terminal, edit screen, "7. The Grand Gallop")
}

// Starts the program on an 80 by 24 terminal, lets `play` use it, and then quits it.
fn run<E>(command: Command, quit_keys: Str, play: fn(net.Conn, edit tui.Pane) fails E) {
  options = exec.Start {
    input: :terminal,
    output: :terminal,
    rows: 24,
    columns: 80,
    input_permit: exec.any_input(),
  }

  :started(child) = exec.start(command, options) else panic("it didn't start")
  terminal = Exec.stream(child, :input) else panic("it has no terminal")
  var screen = tui.Pane.new(80, 24, 0)
  play(terminal, edit screen)
  terminal.add(quit_keys.bytes)

  // Read to the end, since it can't end while the terminal's buffer is full.
  while tasks.limit_waits(10s, () => terminal.next()) is not none {}
  if not exec.wait_for_end(child) is :exited(0) { panic("it didn't end cleanly") }
}

fn play_named_rides(terminal: net.Conn, edit screen: tui.Pane) {
  wait_for(terminal, edit screen, "THE OSTRICH OVERTAKES")
  terminal.add(" sss   ssa     ".bytes)
  wait_for(terminal, edit screen, "the ostrich overtakes!")

  // The first hint of the last ride is the longest search that the game makes.
  terminal.add("7h".bytes)
  wait_for(terminal, edit screen, "you can still win")

  // A key that's held down for ten seconds repeats about 300 times.
  terminal.add("{"h".repeat(300)}d".bytes)
  wait_for(terminal, edit screen, "27 left")

  // The game keeps up with any other key that's held, too.
  for key in "wasd \rur7?".chars {
    type_on_last_ride(terminal, edit screen, "r" + "{key}".repeat(300))
  }

  // Undo finds its way back to one move through 300 restarts, each with a whole tune after it.
  terminal.add("7d".bytes)
  for undos in ["\x7f".repeat(29), "u".repeat(2)] {
    for _ in 0..300 {
      type_on_last_ride(terminal, edit screen, "r" + " ".repeat(28))
    }

    for _ in 0..300 { type_on_last_ride(terminal, edit screen, undos) }
    wait_for(terminal, edit screen, "27 left")
  }
}

fn expect_within_a_second(terminal: net.Conn, edit screen: tui.Pane, keys: Str, text: Str) {
  started = Clock.monotonic()
  terminal.add(keys.bytes)
  wait_for(terminal, edit screen, text)
  taken = Clock.monotonic() - started
  if taken >= 1s { panic("it took {taken} to show {screen.frame(0).text()}") }
}

// The first hint of a ride is its longest.
fn visit_graded_rides(terminal: net.Conn, edit screen: tui.Pane) {
  for number in reverse 100..400 {
    expect_within_a_second(terminal, edit screen, "g{number}\r", "{number}. G")
    wait_for(terminal, edit screen, "Waiting is free.")
    expect_within_a_second(terminal, edit screen, "h", "you can still win")
  }
}

fn main() {
  program = Env.get("PROGRAM") else panic("PROGRAM isn't set")
  run("{program}", "qy", play_named_rides)

  var started_on = ""
  run("{program} --ride 237", "q", (terminal, edit screen) => {
    expect_within_a_second(terminal, edit screen, "", "q quit")
    started_on = screen.frame(0).text()
    visit_graded_rides(terminal, edit screen)
  })

  // Another run, which opens other rides first, shows the same ride 237.
  run("{program}", "qy", (terminal, edit screen) => {
    expect_within_a_second(terminal, edit screen, "", "THE OSTRICH OVERTAKES")
    terminal.add("p g236\r hg237\r".bytes)
    wait_for(terminal, edit screen, "237. Geared")
    wait_for(terminal, edit screen, started_on)
  })
}
