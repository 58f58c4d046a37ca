// Types into the built program, PROGRAM, on a terminal of its own, and checks what it draws.
//
// Whole screens are tested in src/view.tests.
import exec
import net
import settings
import tasks
import extra/tui

// Plays the program's output on `screen`, which is a terminal emulator, until that shows `text`.
fn wait_for(terminal: net.Conn, edit screen: tui.Pane, text: Str) {
  while not screen.frame(0).text().contains(text) {
    output = tasks.limit_waits(10s, () => terminal.next()) catch _ { none }
    _ = screen.push(output else panic("it didn't show {text}, but {screen.frame(0).text()}"))
  }
}

// Types the keys, and waits until they've all been handled, by going to another ride and back.
fn type_on_last_ride(terminal: net.Conn, edit screen: tui.Pane, keys: Str) {
  terminal.add("{keys}1".bytes)
  wait_for(terminal, edit screen, "1. The Loose Bolt")
  terminal.add("7".bytes)
  wait_for(terminal, edit screen, "7. The Grand Gallop")
}

fn main() {
  program = settings.program("PROGRAM") else panic("PROGRAM isn't set")
  options = exec.Start {
    input: :terminal,
    output: :terminal,
    rows: 24,
    columns: 80,
    input_permit: exec.any_input(),
  }

  // To pass arguments, write "{program} ARG" in place of `program`.
  :started(child) = exec.start(program, options) else panic("it didn't start")
  terminal = Exec.stream(child, :input) else panic("it has no terminal")
  var screen = tui.Pane.new(80, 24, 0)
  wait_for(terminal, edit screen, "THE OSTRICH OVERTAKES")
  terminal.add(" sss   ssa     ".bytes)
  wait_for(terminal, edit screen, "the ostrich overtakes!")

  // The first hint of the last ride is the longest search that the game makes.
  terminal.add("7h".bytes)
  wait_for(terminal, edit screen, "you can still win")

  // A key that's held down for ten seconds repeats about 300 times.
  terminal.add("{"h".repeat(300)}d".bytes)
  wait_for(terminal, edit screen, "27 left")

  // The game keeps up with any other key that's held, too.
  for key in "wasd \rur7?".chars {
    type_on_last_ride(terminal, edit screen, "r" + "{key}".repeat(300))
  }

  // Undo finds its way back to one move through 300 restarts, each with a whole tune after it.
  terminal.add("7d".bytes)
  for keys in ["r" + " ".repeat(28), "u".repeat(29)] {
    for _ in 0..300 { type_on_last_ride(terminal, edit screen, keys) }
  }

  wait_for(terminal, edit screen, "27 left")

  terminal.add("q".bytes)

  // Read to the end, since it can't end while the terminal's buffer is full.
  while tasks.limit_waits(10s, () => terminal.next()) is not none {}
  if not exec.wait_for_end(child) is :exited(0) { panic("it didn't end cleanly") }
}
