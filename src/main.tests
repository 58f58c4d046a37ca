// These tests run the real main on a fake terminal. Time is simulated, so waiting takes no time.
import sockets { FakeSignals }
import system { FakeEnv, FakeLog, FakeStdin, FakeStdout }
import unix { FakeTerminal }
import extra/tui

with Env = FakeEnv.new(),
  Log = FakeLog.new(),
  Signals = FakeSignals.new(),
  Stdin = FakeStdin { input: [], stays_open: true },
  Stdout, Console = FakeStdout.new(),
  Terminal = FakeTerminal.new()

test "q quits, and the terminal is put back" {
  // If the q were lost, the program would rightly keep running.
  run_as_written()
  Stdin.after(1s, " ")
  Stdin.after(2s, "q")
  expect main() == 0 and Terminal.mode is :normal
  expect Stdout.out.contains("The Loose Bolt")
}

test "Q and Y quit too" {
  run_as_written()
  Stdin.after(1s, "1SSSUHRQY")
  expect main() == 0
}

test "Ctrl-C never asks, and isn't a success" {
  run_as_written()
  Stdin.after(1s, "{each("", "1s", "1sq")}\x03")
  expect main() == 130
}

test "started in a small window, it asks for a larger one, and can still be left" {
  run_as_written()
  (key, status) = each(("q", 0), ("Q", 0), ("\x03", 130))
  Terminal.rows = 10
  Stdin.after(1s, key)
  expect main() == status
  expect Stdout.out.contains("Make the window at least 40 by 14, or press q to quit.")
  expect not Stdout.out.contains("OSTRICH")
}

fn resize_after(time: Duration, columns: Int, rows: Int) {
  Terminal.after(time, columns, rows)
  Signals.after(time, :winch)
}

test "keys that were typed into a small window don't act once it has grown" {
  run_as_written()
  Stdin.after(1s, "1")
  resize_after(2s, 80, 10)
  Stdin.after(3s, "2")
  resize_after(4s, 40, 14)
  Stdin.after(5s, "3")
  Stdin.after(6s, "q")
  expect main() == 0
  expect not Stdout.out.contains("Brass Poles") and Stdout.out.contains("The Backward Horses")
}

test "the terminal is put back after SIGTERM" {
  run_as_written()  // If the signal were lost, the program would rightly keep running.
  Signals.after(1s, :term)
  _ = main()
  expect Terminal.mode is :normal and Signals.exit_signal == :term
}

test "it says so if there's no terminal" {
  Terminal.attached = false
  expect main() == 1 and Log.lines.any(line => line.contains("can't use the terminal"))
}

test "q and Ctrl-C quit while g asks for a ride" {
  run_as_written()
  (key, status) = each(("q", 0), ("Q", 0), ("\x03", 130))
  Stdin.after(1s, "g2")
  Stdin.after(2s, key)
  expect main() == status

  // The output has a move of the cursor between the question's words.
  expect Stdout.out.contains("100-399):")
}

test "--ride starts on that ride, without the help" {
  run_as_written()
  (number, title) = each(
    ("4", "4. The Missing Floor"),
    ("007", "7. The Grand Gallop"),
    ("100", "100. Gentle"),
    ("237", "237. Geared"),
    ("399", "399. Grand"),
  )
  Env.arguments = ["--ride", number]
  Stdin.after(1s, "q")
  expect main() == 0
  expect Stdout.out.contains(title) and not Stdout.out.contains("OSTRICH")
}

test "--ride with anything else gives the valid numbers, and leaves the terminal alone" {
  run_as_written()
  value =
    each("", "=", " 0", " 8", " 99", " 400", " x", " -3", " +3", " 3.0", " 99999999999999999999")
  Env.arguments = "--ride{value}".words().map(word => "{word}")
  expect main() == 2 and Log.lines.any(line => line.contains("1-7 or 100-399"))
  expect Stdout.out.is_empty() and Terminal.mode is :normal
}

// The last screen of a run whose input arrives in these parts, 120 ms apart.
fn screen_after_parts(parts: [Str]) -> Text {
  start = Stdout.out.size
  for index, part in parts { Stdin.after(1s + 120ms * index, part) }
  Stdin.after(5s, "\x03")
  expect main() == 130

  (drawn, _) = Stdout.out[start..].cut_bytes("\x1b[?1049l")  // This leaves the full screen.
  var screen = tui.Pane.new(80, 24, 0)
  _ = screen.push(drawn)
  screen.frame(0).text()
}

test "a slow arrow makes no move, and a capital after Esc alone still steps" {
  run_as_written()
  unmoved = screen_after_parts(["1s"])
  expect unmoved.contains("13 left")

  (first, rest) = each(("\x1b", "[D"), ("\x1b[", "D"), ("\x1b", "OD"), ("\x1bO", "D"))
  expect screen_after_parts(["1s", first, rest]) == unmoved
  expect screen_after_parts(["1s", "\x1b", "D"]) == screen_after_parts(["1sd"])
}
