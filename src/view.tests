import ./fixtures { riverside }

const up = "\x1b[A"
const started = "Team West\nStart at Alder and First facing south.\n\n"

// An editor on a screen with no terminal.
type Desk { state: App, session: ui.Session }

fn Desk.new(text: Str, size: (Int, Int) = (120, 30)) -> Desk {
  Desk { state: App.new(riverside(), text), session: ui.Session.new(size) }
}

fn Desk.frame_after(edit self, keys: Str) -> Frame {
  @session.send_keys(keys)
  @session.render((edit provider) => with ui.View = edit provider { show(edit @state) })
}

fn Desk.press(edit self, keys: Str) -> Text { @frame_after(keys).text() }

test "a typed sentence is traced and measured" {
  var desk = Desk.new(started)
  screen = desk.press("turn left on Alder and continue to Fifth\r")
  expect screen.contains("480 m")
    and screen.contains("Team West is at Alder and Fifth, facing east.")
}

test "Tab takes a suggestion, Shift-Tab skips one, and Ctrl-Z and Ctrl-R undo and redo" {
  var desk = Desk.new(started)
  expect ui.highlighted_text(desk.frame_after("\t\t\t\x1b[Z")).words().list() == ["↓", "Third"]
  _ = desk.press("\t")
  expect desk.state.text().ends_with("\nTurn left on Alder and continue to Third\n")
  _ = desk.press("\x1a")
  expect desk.state.text().ends_with("continue to \n") and not desk.state.statuses.value.has(:once)
  _ = desk.press("\x12")
  expect desk.state.statuses.value.count(status => status == :once) == 2
}

test "nothing is suggested inside a word" {
  var desk = Desk.new(started)
  expect desk.press("Turn left on Alder\x1b[D").contains("No suggestions")
}

test "the walker is wherever the caret is" {
  var desk = Desk.new("{started}Turn left on Alder.\nContinue to Second.\nContinue to Third.")
  expect desk.press("").contains("at Alder and Third")
  expect desk.press(up).contains("at Alder and Second")
  expect desk.press("\x01").contains("at Alder and First, facing east")
}

test "a half-typed sentence isn't an error until it can't work" {
  var desk = Desk.new(started)
  expect not desk.press("Turn left on Al").contains("stops")
  expect desk.press("\x15Turn right on Alder")
    .contains("stops at sentence 2. Alder doesn't go right here. It goes left (east).")
}

test "Ctrl-G goes to a sentence that stops a trace" {
  var desk = Desk.new("{started}Team East\nTurn around.\n")
  expect desk.press("\x07").contains("Team East stops at sentence 1.")
  expect desk.press(up).contains("It stops further on")
}

test "long directions scroll to keep the caret in view" {
  var desk = Desk.new("{started}{"Note: on\n".repeat(100)}Note: last")
  expect desk.press("").contains("Note: last")
  expect desk.press("\x1b[1;5H").contains("Start at Alder")
}
