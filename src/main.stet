// cover MAP DIRECTIONS
//
// An editor for teams' walking directions, which shows the blocks that they leave out.
import cli
import io
import screen_io { ScreenIo }
import system
import terminal
import extra/term_ui as ui
import ./app { App }
import ./city { City }
import ./map_file
import ./view

// Edits the walking directions in DIRECTIONS, and traces them on the streets in MAP.
data Options { map: cli.File, directions: cli.File }

Options is cli.Cli { map as "MAP", directions as "DIRECTIONS" }

// How long the program has to finish after a signal such as SIGTERM.
const time_to_stop = 5s

type Failure { message: Text }

fn load_map(path: Path) -> City {
  text = io.read_text(path) catch e { fail Failure { message: "can't read the map: {e}" } }
  map_file.parse(text) catch e { fail Failure { message: "the map has a mistake on {e}" } }
}

fn load_directions(path: Path) -> Text {
  io.read_text(path) catch e { fail Failure { message: "can't read the directions: {e}" } }
}

// Takes over the terminal, runs the view until it ends, and then puts the terminal back.
fn run_on_screen(edit state: App) -> ui.Ending {
  (ending, received) = terminal.full_screen(time_to_stop, screen => with ScreenIo = screen.io() {
    ui.run(
      edit state,
      ui.Options { uses_mouse: false },
      (edit draft, edit provider) => with ui.View = edit provider { view.show(edit draft) },
    )
  }) catch e {
    fail Failure { message: "can't use the terminal: {e}" }
  }

  // If a signal stopped the program, it exits by that signal once main has returned.
  if received is some(signal) { Signals.exit_with_signal(signal) }
  ending
}

fn run(options: Options) -> u8 {
  var state = App.new(load_map(options.map.path()), load_directions(options.directions.path()))
  match run_on_screen(edit state) {
    :quit => 0
    :interrupted => 130  // as a shell reports Ctrl-C
  }
}

fn main() -> u8 {
  options = cli.read<Options>("cover") catch e { return cli.report(e) }
  run(options) catch failure {
    io.report(1, "cover: {system.unquoted_line(failure.message)}")
  }
}
