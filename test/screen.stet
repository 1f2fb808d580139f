// Runs the built program, PROGRAM, on a terminal of its own, for the scripts beside this file.
import exec
import net
import settings
import tasks
import extra/tui

pub const tab = "\t"
pub const enter = "\r"
pub const f4 = "\x1bOS"
const ctrl_q = "\x11"

// `pane` is a terminal emulator, on which the program's output is played.
pub type Screen { terminal: net.ConnId, pane: tui.Pane }

pub fn Screen.press(edit self, keys: Str) { @terminal.add(keys.bytes) }

pub fn Screen.wait_for(edit self, text: Str) {
  while not @pane.frame(0).text().contains(text) {
    output = tasks.limit_waits(10s, () => @terminal.next()) catch _ { none }
    _ = @pane.push(output else panic("it didn't show {text}, but {@pane.frame(0).text()}"))
  }
}

// Opens town.map and walks.txt, plays the scene, and expects Ctrl-Q to end the program cleanly.
pub fn with_editor<E>(scene: fn(edit Screen) fails E) {
  program = settings.program("PROGRAM") else panic("PROGRAM isn't set")
  options = exec.Start {
    input: :terminal,
    output: :terminal,
    rows: 24,
    columns: 80,
    input_permit: exec.any_input(),
  }

  :started(child) =
    exec.start("{program} town.map walks.txt", options) else panic("it didn't start")
  terminal = Exec.stream(child, :input) else panic("it has no terminal")
  var screen = Screen { terminal, pane: tui.Pane.new(80, 24, 0) }
  scene(edit screen)
  screen.press(ctrl_q)

  // Read to the end, since it can't end while the terminal's buffer is full.
  while tasks.limit_waits(10s, () => screen.terminal.next()) is not none {}
  if not exec.wait_for_end(child) is :exited(0) { panic("it didn't end cleanly") }
}
