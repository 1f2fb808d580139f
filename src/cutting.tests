// Cuts text and puts it back, by the editor's keys.
import ./desk { Desk }
import ./fixtures { riverside, started }

const cut = "\x0b"
const put_back = "\x19"

fn desk_at(text: Str, caret: Size) -> Desk {
  var desk = Desk.new(riverside(), text)
  desk.state.move_caret(caret)
  desk
}

const shelter = "Note: Ask at the shelter.\n"
const gate = "Note: Gate code 4412.\n"

fn notes_after(keys: Str) -> Text {
  var desk = desk_at(started + shelter + gate, started.size)
  desk.text_after(keys)[started.size..]
}

test "cuts in a row are put back together" {
  expect notes_after(cut.repeat(each(2, 4, 5)) + put_back) == shelter + gate
}

test "a whole line can be moved" {
  expect notes_after("{cut}{cut}\x1b[1;5F{put_back}") == gate + shelter
}

test "a cut after an arrow begins a new run" {
  expect notes_after("{cut}\x1b[C{cut}{put_back}") == "\n{gate}"
}

// Some of these join into one character on the screen once a line break between them is cut.
const scraps = ["\n", "\n", "\n", "\r\n", "Turn around.", " ", "\t", "e", "\u{301}", "街", "🇫", "🇷"]

// The harm: what the coordinator typed is lost without a word.
test "any run of cuts, put back at once, leaves the text as it was" (picks: [u8; 12], presses: u8) {
  text = picks.map(pick => scraps[pick % scraps.size]).join("")
  for caret in 0..text.size {
    var desk = desk_at(text, caret)
    expect desk.text_after(cut.repeat(1 + presses % 8)).size < text.size
    expect desk.text_after(put_back) == text
  }
}

test "any other key ends a run, even if it leaves the text and the caret alone" {
  key = each("\x01", "\x07", "\x0c", "\x10", "\x13", "\x15", "\x1b[Z", "\x1bOR", "\x1b[2~")
  expect notes_after("{cut}{cut}{key}{cut}{cut}{put_back}") == gate
}

test "a pause or a resize doesn't end a run" {
  var desk = desk_at(shelter, 0)
  desk.press(cut)
  desk.session.advance(10s)
  desk.session.resize((100, 30))
  desk.press("")
  expect desk.text_after(cut + put_back) == shelter
}

// Ctrl-U, Ctrl-W, Alt-Backspace, Ctrl-Backspace and Alt-D
const other_cuts: List<Text> = ["\x15", "\x17", "\x1b\x7f", "\x1b[127;5u", "\x1bd"]

test "a press that cuts nothing forgets nothing, and nor does a deletion" {
  for keys in other_cuts + [cut, "x\x7f", "x\x01\x1b[3~"] {
    var desk = desk_at(shelter, 0)
    expect desk.text_after("{cut}{cut}\x01{keys}{put_back}{put_back}") == shelter + shelter
  }
}

test "the latest cut is put back, whichever key made it" {
  for key in other_cuts {
    var desk = desk_at("one two\n three", 3)
    expect desk.text_after(cut + cut + key).size < "one three".size
    expect desk.text_after(put_back) == "one three"
    expect desk.text_after("\x01{cut}{put_back}") == "one three"
  }
}

test "each cut is a step to undo, and so is putting them back" {
  keys = cut.repeat(3) + put_back
  expect notes_after("{keys}\x1a") == "\n" and notes_after("{keys}\x1a\x1a") == gate
}
