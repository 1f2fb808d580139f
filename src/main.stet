// cover MAP DIRECTIONS
//
// An editor for teams' walking directions, which shows the blocks that they leave out.
import cli
import io
import printf
import screen_io { ScreenIo }
import system
import terminal
import extra/term_ui as ui
import ./app { App }
import ./city { City }
import ./document { Document }
import ./map_file
import ./plan
import ./report
import ./view

// Edits the walking directions in DIRECTIONS, and traces them on the streets in MAP.
data Options {
  map: cli.File,
  directions: cli.File,
  print: Bool,  // print the directions and the missed blocks, and don't open the editor
  // where to print (by default, printout.txt for Ctrl-P and the screen for --print)
  out: cli.File?,
}

Options is cli.Cli { map as "MAP", directions as "DIRECTIONS" }

// How long the program has to finish after a signal such as SIGTERM.
const time_to_stop = 5s
const save_interval = 2s

type Failure { message: Text }

fn load_map(path: Path) -> City {
  text = io.read_text(path) catch e { fail Failure { message: "can't read the map: {e}" } }
  map_file.parse(text) catch e { fail Failure { message: "the map has a mistake on {e}" } }
}

fn unreadable(problem: io.Error) -> Failure {
  Failure { message: "can't read the directions: {problem}" }
}

type State { app: App, document: Document }

fn open_editor(take town: City, path: Path) -> State {
  headings = town.areas.map(area => "Team {area.name}\n\n")
  template: Text = if headings.is_empty() { "Team 1\n\n" } else { headings.join("\n") }
  directions = Document.read_or_begin(path, template) catch e { fail unreadable(e) }
  State { app: App.new(town, directions.saved), document: directions }
}

// Typing goes on after a failure, and the warning stays until a save works.
fn save(edit state: State, is_forced: Bool) {
  claim state.app.save_problem is not none or state.document.saved == state.app.text()

  text = state.app.text()
  state.app.save_problem = none
  (if is_forced { state.document.overwrite(text) } else { state.document.save(text) }) catch e {
    state.app.save_problem = match e {
      document.Conflict(conflict) => "{conflict}. Ctrl-O overwrites it with this text."
      io.Error(problem) => "{problem}"
    }
  }
}

// New directions have no file until they're first saved, so their names are compared too.
fn is_an_input(path: Path, options: Options) -> Bool {
  io.is_same_file(path, options.map.path())
    or io.is_same_file(path, options.directions.path())
    or io.is_within(path, options.directions.path())
}

fn print_report(options: Options, out: Path?, town: City, teams: [plan.Team]) {
  proved require every team in teams { plan.is_traced(town, team) }

  {
    if out is some(path) and is_an_input(path, options) {
      fail Failure { message: "can't print over the map or the directions" }
    }

    io.save_or_print(out, add => add(report.printout(town, teams)))
  } catch io.Error(problem) {
    fail Failure { message: "can't print: {problem}" }
  }
}

fn print_from_editor(edit state: App, options: Options) {
  out: Path = options.out?.path() else "printout.txt"
  state.notice = "Printed to {out.display()}."
  print_report(options, out, state.town.value, state.teams.value) catch failure {
    state.notice = "Sorry, {failure.message}"
  }
}

fn show(edit state: State, options: Options) {
  view.show(edit state.app)
  if ui.is_pressed(:char('p'), mods: :ctrl) { print_from_editor(edit state.app, options) }
  if ui.every("save", save_interval) and not state.document.is_untouched(state.app.text()) {
    save(edit state, is_forced: false)
  }

  if ui.is_pressed(:char('s'), mods: :ctrl) { save(edit state, is_forced: false) }
  if state.app.save_problem is not none and ui.is_pressed(:char('o'), mods: :ctrl) {
    save(edit state, is_forced: true)
  }
}

// Takes over the terminal, runs the view until it ends, and then puts the terminal back.
fn run_on_screen(edit state: State, options: Options) -> ui.Ending {
  (ending, received) = terminal.full_screen(time_to_stop, screen => with ScreenIo = screen.io() {
    ui.run(
      edit state,
      ui.Options { uses_mouse: false },
      (edit draft, edit provider) => with ui.View = edit provider { show(edit draft, options) },
    )
  }) catch e {
    fail Failure { message: "can't use the terminal: {e}" }
  }

  // If a signal stopped the program, it exits by that signal once main has returned.
  if received is some(signal) { Signals.exit_with_signal(signal) }
  ending
}

fn save_at_exit(edit state: State) {
  claim if succeeds { state.document.saved == state.app.text() }

  text = state.app.text()
  if state.document.is_untouched(text) { return }
  state.document.save(text) catch e {
    for line in text.lines() { Console.print(printf.replace_control_chars(line)) }
    fail Failure { message: "can't save the directions, so they're printed above: {e}" }
  }
}

fn run(options: Options) -> u8 {
  town = load_map(options.map.path())
  if options.print {
    directions = Document.read(options.directions.path()) catch e { fail unreadable(e) }
    print_report(options, options.out?.path(), town, plan.teams_of(town, directions.saved))
    return 0
  }

  var state = open_editor(town, options.directions.path())
  ending = run_on_screen(edit state, options) catch failure {
    save_at_exit(edit state)
    fail failure
  }

  save_at_exit(edit state)
  match ending {
    :quit => 0
    :interrupted => 130  // as a shell reports Ctrl-C
  }
}

fn main() -> u8 {
  options = cli.read<Options>("cover") catch e { return cli.report(e) }
  run(options) catch failure {
    io.report(1, "cover: {system.unquoted_line(failure.message)}")
  }
}
