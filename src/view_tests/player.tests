// Plays the whole game with no terminal, for the other tests in this folder.
import random
import extra/term_ui as ui
import extra/tui { Frame }
import ../app { App }
import ../named
import ../view

// A fresh program in a window of its own.
pub data Player { app: App, session: ui.Session }

pub fn Player.new(size: (Int, Int) = (80, 24)) -> Player {
  Player { app: App.new(), session: ui.Session.new(size) }
}

// The keys are handled when the screen is next drawn.
pub fn Player.send(edit self, keys: Str) { @session.send_keys(keys) }

pub fn Player.resize(edit self, size: (Int, Int)) { @session.resize(size) }

pub fn Player.advance(edit self, time: Duration) { @session.advance(time) }

pub fn Player.has_quit(self) -> Bool { @session.has_quit() }

// Draws the screen as it is now, even if the rings are still gliding.
pub fn Player.frame(edit self, is_shaded: Bool = false) -> Frame {
  @session.render((edit provider) => with ui.View = edit provider {
    view.show(edit @app, is_shaded)
  })
}

pub fn Player.screen(edit self) -> Text { @frame().text() }

pub fn Player.words(edit self) -> Text { unwrapped(@screen()) }

// Types these keys, and waits for the rings to settle.
pub fn Player.press(edit self, keys: Str) -> Frame {
  @send(keys)
  loop {
    frame = @frame()
    @advance(@session.next_timeout() else return frame)
  }
}

// The screen's words, however they were wrapped.
pub fn unwrapped(screen: Str) -> Text { screen.replace("\n", " ").words().list().join(" ") }

// The screen once the opening help is closed, these keys are typed and the rings have settled.
pub fn screen_after(keys: Str, size: (Int, Int) = (80, 24)) -> Text {
  var player = Player.new(size)
  player.press(" {keys}").text()
}

pub fn words_after(keys: Str, size: (Int, Int) = (80, 24)) -> Text {
  unwrapped(screen_after(keys, size))
}

pub fn check_shows(keys: Str, phrases: [Str]) {
  shown = words_after(keys)
  for phrase in phrases { expect shown.contains(phrase) }
}

pub type NamedIndex = Int where 0 <= it < named.count

pub const winning_keys: [Text; named.count] = [
  "sss   ssa     ",
  "a swa sa s s    ",
  "ss s   w \rdd sss",
  "ddssdddd\r    sdddd  ",
  "ddddss\rdww \rssds    ",
  "dd\rwdds\rdawdsw s \rs     ",
  "sdassds  \r ww\r wdsd\rssw     ",
]

// Generated bytes lean toward 0, and would seldom choose the later keys.
pub fn random_keys(edit rng: random.Rng, keys: Str, count: Size) -> Text {
  choices = keys.char_list()
  List.filled_by(count, _ => "{choices[rng.below(choices.size)]}").join("")
}

// The first moves of a win, which may be none of them, but never all.
pub fn part_of_a_win(edit rng: random.Rng, index: NamedIndex) -> Text {
  route = winning_keys[index]
  route[..rng.below(route.size)]
}

// Each printable key, and the others that any screen listens for.
pub fn single_keys() -> List<Text> {
  List.filled_by(95, index => "{Char(' ' + u8(index))}")
    + ["\r", "\t", "\x1b", "\x7f", "\x08", "\x1b[A", "\x1b[B", "\x1b[C", "\x1b[D"]
}

// The state, and whether the game has quit, once a key is pressed at this size after some others.
pub fn effect_of(key: Str, earlier_keys: Str, size: (Int, Int)) -> (App, Bool) {
  var player = Player.new((40, 14))
  _ = player.press(earlier_keys)
  player.resize(size)
  _ = player.press(key)
  (player.app, player.has_quit())
}
