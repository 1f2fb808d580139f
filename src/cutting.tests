// Cuts text and puts it back, by the editor's keys.
import extra/term_ui as ui
import ./app { App }
import ./fixtures { riverside }
import ./view

const cut = "\x0b"
const put_back = "\x19"

type Desk { state: App, session: ui.Session }

fn Desk.new(text: Str, caret: Size) -> Desk {
  var state = App.new(riverside(), text)
  state.move_caret(caret)
  Desk { state, session: ui.Session.new((80, 24)) }
}

// Returns the text after these keys.
fn Desk.press(edit self, keys: Str) -> Text {
  @session.send_keys(keys)
  _ = @session.render((edit provider) => with ui.View = edit provider { view.show(edit @state) })
  @state.text()
}

const started = "Team West\nStart at Alder and First facing east.\n"
const shelter = "Note: Ask at the shelter.\n"
const gate = "Note: Gate code 4412.\n"

fn notes_after(keys: Str) -> Text {
  var desk = Desk.new(started + shelter + gate, started.size)
  desk.press(keys)[started.size..]
}

test "cuts in a row are put back together" {
  expect notes_after(cut.repeat(each(2, 4, 5)) + put_back) == shelter + gate
}

test "a whole line can be moved" {
  expect notes_after("{cut}{cut}\x1b[1;5F{put_back}") == gate + shelter
}

test "a cut after an arrow begins a new run" {
  expect notes_after("{cut}\x1b[C{cut}{put_back}") == "\n{gate}"
}

// Some of these join into one character on the screen once a line break between them is cut.
const scraps = ["\n", "\n", "\n", "\r\n", "Turn around.", " ", "\t", "e", "\u{301}", "街", "🇫", "🇷"]

// The harm: what the coordinator typed is lost without a word.
test "any run of cuts, put back at once, leaves the text as it was" (picks: [u8; 12], presses: u8) {
  text = picks.map(pick => scraps[pick % scraps.size]).join("")
  for caret in 0..text.size {
    var desk = Desk.new(text, caret)
    expect desk.press(cut.repeat(1 + presses % 8)).size < text.size
    expect desk.press(put_back) == text
  }
}

test "any other key ends a run, even if it leaves the text and the caret alone" {
  key = each("\x01", "\x07", "\x0c", "\x10", "\x13", "\x15", "\x1b[Z", "\x1bOR", "\x1b[2~")
  expect notes_after("{cut}{cut}{key}{cut}{cut}{put_back}") == gate
}

test "a pause or a resize doesn't end a run" {
  var desk = Desk.new(shelter, 0)
  _ = desk.press(cut)
  desk.session.advance(10s)
  desk.session.resize((100, 30))
  _ = desk.press("")
  expect desk.press(cut + put_back) == shelter
}

// Ctrl-U, Ctrl-W, Alt-Backspace, Ctrl-Backspace and Alt-D
const other_cuts: List<Text> = ["\x15", "\x17", "\x1b\x7f", "\x1b[127;5u", "\x1bd"]

test "a press that cuts nothing forgets nothing, and nor does a deletion" {
  for keys in other_cuts + [cut, "x\x7f", "x\x01\x1b[3~"] {
    var desk = Desk.new(shelter, 0)
    expect desk.press("{cut}{cut}\x01{keys}{put_back}{put_back}") == shelter + shelter
  }
}

test "the latest cut is put back, whichever key made it" {
  for key in other_cuts {
    var desk = Desk.new("one two\n three", 3)
    expect desk.press(cut + cut + key).size < "one three".size
    expect desk.press(put_back) == "one three"
    expect desk.press("\x01{cut}{put_back}") == "one three"
  }
}

test "each cut is a step to undo, and so is putting them back" {
  keys = cut.repeat(3) + put_back
  expect notes_after("{keys}\x1a") == "\n" and notes_after("{keys}\x1a\x1a") == gate
}
