// cover MAP DIRECTIONS
//
// An editor for teams' walking directions, which shows the blocks that they leave out.
import cli
import io
import printf
import screen_io { ScreenIo }
import system
import terminal
import extra/term_ui as ui
import ./app { App }
import ./city { City }
import ./document { Document }
import ./map_file
import ./view

// Edits the walking directions in DIRECTIONS, and traces them on the streets in MAP.
data Options { map: cli.File, directions: cli.File }

Options is cli.Cli { map as "MAP", directions as "DIRECTIONS" }

// How long the program has to finish after a signal such as SIGTERM.
const time_to_stop = 5s
const save_interval = 2s

type Failure { message: Text }

fn load_map(path: Path) -> City {
  text = io.read_text(path) catch e { fail Failure { message: "can't read the map: {e}" } }
  map_file.parse(text) catch e { fail Failure { message: "the map has a mistake on {e}" } }
}

type State { app: App, document: Document }

fn open_editor(take town: City, path: Path) -> State {
  headings = town.areas.map(area => "Team {area.name}\n\n")
  template: Text = if headings.is_empty() { "Team 1\n\n" } else { headings.join("\n") }
  directions = Document.read_or_begin(path, template) catch e {
    fail Failure { message: "can't read the directions: {e}" }
  }

  State { app: App.new(town, directions.saved), document: directions }
}

// Typing goes on after a failure, and the warning stays until a save works.
fn save(edit state: State, is_forced: Bool) {
  text = state.app.text()
  state.app.save_problem = none
  (if is_forced { state.document.overwrite(text) } else { state.document.save(text) }) catch e {
    state.app.save_problem = match e {
      document.Conflict(conflict) => "{conflict}. Ctrl-O overwrites it with this text."
      io.Error(problem) => "{problem}"
    }
  }
}

fn show(edit state: State) {
  view.show(edit state.app)
  if ui.every("save", save_interval) { save(edit state, is_forced: false) }
  if ui.is_pressed(:char('s'), mods: :ctrl) { save(edit state, is_forced: false) }
  if state.app.save_problem is not none and ui.is_pressed(:char('o'), mods: :ctrl) {
    save(edit state, is_forced: true)
  }
}

// Takes over the terminal, runs the view until it ends, and then puts the terminal back.
fn run_on_screen(edit state: State) -> ui.Ending {
  (ending, received) = terminal.full_screen(time_to_stop, screen => with ScreenIo = screen.io() {
    ui.run(
      edit state,
      ui.Options { uses_mouse: false },
      (edit draft, edit provider) => with ui.View = edit provider { show(edit draft) },
    )
  }) catch e {
    fail Failure { message: "can't use the terminal: {e}" }
  }

  // If a signal stopped the program, it exits by that signal once main has returned.
  if received is some(signal) { Signals.exit_with_signal(signal) }
  ending
}

fn save_at_exit(edit state: State) {
  text = state.app.text()
  state.document.save(text) catch e {
    for line in text.lines() { Console.print(printf.replace_control_chars(line)) }
    fail Failure { message: "can't save the directions, so they're printed above: {e}" }
  }
}

fn run(options: Options) -> u8 {
  var state = open_editor(load_map(options.map.path()), options.directions.path())
  ending = run_on_screen(edit state) catch failure {
    save_at_exit(edit state)
    fail failure
  }

  save_at_exit(edit state)
  match ending {
    :quit => 0
    :interrupted => 130  // as a shell reports Ctrl-C
  }
}

fn main() -> u8 {
  options = cli.read<Options>("cover") catch e { return cli.report(e) }
  run(options) catch failure {
    io.report(1, "cover: {system.unquoted_line(failure.message)}")
  }
}
