// ostrich [--ride NUMBER]
//
// Runs the game on the terminal until the player quits.
import cli
import io
import screen_io { ScreenIo }
import system
import terminal
import extra/term_ui as ui
import ./app { App }
import ./rides
import ./view

// Steps a carved ostrich across a carousel, to pass the lead horse as the tune ends.
data Options {
  ride: cli.AnyText?,  // start on this ride, 1-7 or 100-399
}

Options is cli.Cli { ride as "--ride NUMBER" }

// How long the program has to finish after a signal such as SIGTERM.
const time_to_stop = 5s

// Takes over the terminal, runs the view until it ends, and then puts the terminal back.
fn run_on_screen(edit app: App) -> ui.Ending {
  (ending, received) = terminal.full_screen(time_to_stop, screen => with ScreenIo = screen.io() {
    is_shaded = ScreenIo.palette() is :ansi256 | :true_color
    ui.run(edit app, (edit draft, edit provider) => with ui.View = edit provider {
      view.show(edit draft, is_shaded)
    })
  })

  // If a signal stopped the program, it exits by that signal once main has returned.
  if received is some(signal) { Signals.exit_with_signal(signal) }
  ending
}

fn ride_numbered(text: Str) -> rides.RideIndex? {
  rides.index_of(try Int.of(try text.parse_digits(10)))
}

fn report_no_ride() -> u8 {
  cli.report(cli.invalid("ostrich", "--ride has to be {system.unquoted_line(rides.valid_numbers)}"))
}

fn main() -> u8 {
  options = cli.read<Options>("ostrich") catch e {
    return if e.reason is :missing_value { report_no_ride() } else { cli.report(e) }
  }

  var app = App.new()
  if options.ride is some(given) {
    index = ride_numbered(given.text()) else return report_no_ride()
    app.board(index)
  }

  ending = run_on_screen(edit app) catch e {
    return io.report(1, "ostrich: can't use the terminal: {e}")
  }

  match ending {
    :quit => 0
    :interrupted => 130  // as a shell reports Ctrl-C
  }
}
