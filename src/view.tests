// A Session runs the view with no terminal.

fn screen_after(keys: Str, size: (Int, Int) = (80, 24)) -> Text {
  var app = App.new(), session = ui.Session.new(size)
  session.send_keys(keys)
  frame = session.render((edit provider) => with ui.View = edit provider { show(edit app) })
  frame.text()
}

test "the first ride is unrolled around the ostrich" {
  screen = screen_after("")
  expect screen.contains("1. The Loose Bolt") and screen.contains("14 left")
  expect screen.contains("1 · · · · · · · · @ · · · · · · · +1")
  expect screen.contains("7 ♘ · ♘ · ♘ · ♘ · ♞ · · · · · · · +1")
}

test "the arrows and w, a, s and d make the same steps" {
  expect screen_after("\x1b[C\x1b[B\x1b[D\x1b[A") == screen_after("dsaw")
  expect screen_after("dsaw").contains("10 left")
}

test "u takes back a move, and r all of them" {
  expect screen_after("sdu") == screen_after("s")
  expect screen_after("sduuu") == screen_after("")
  expect screen_after("2s r") == screen_after("2")
}

test "a number boards that ride" { expect screen_after("s7").contains("7. The Grand Gallop") }
