// Cuts text and puts it back, by the editor's keys.
import extra/term_ui as ui
import ./app { App }
import ./fixtures { riverside }
import ./view

const cut = "\x0b"
const put_back = "\x19"

type Desk { state: App, session: ui.Session }

fn Desk.new(text: Str, caret: Size) -> Desk {
  var state = App.new(riverside(), text)
  state.move_caret(caret)
  Desk { state, session: ui.Session.new((80, 24)) }
}

// Returns the text after these keys.
fn Desk.press(edit self, keys: Str) -> Text {
  @session.send_keys(keys)
  _ = @session.render((edit provider) => with ui.View = edit provider { view.show(edit @state) })
  @state.text()
}

const started = "Team West\nStart at Alder and First facing east.\n"
const shelter = "Note: Ask at the shelter.\n"
const gate = "Note: Gate code 4412.\n"

fn notes_after(keys: Str) -> Text {
  var desk = Desk.new(started + shelter + gate, started.size)
  desk.press(keys)[started.size..]
}

test "cuts in a row are put back together" {
  expect notes_after(cut.repeat(each(2, 4, 5)) + put_back) == shelter + gate
}

test "a whole line can be moved" {
  expect notes_after("{cut}{cut}\x1b[1;5F{put_back}") == gate + shelter
}

test "a cut after an arrow begins a new run" {
  expect notes_after("{cut}\x1b[C{cut}{put_back}") == "\n{gate}"
}
