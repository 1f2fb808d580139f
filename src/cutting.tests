// Cuts text and puts it back, by the editor's keys.
import ./desk { Desk }
import ./fixtures { riverside, started }
import ./keyboard {
  alt_backspace, alt_d, backspace, ctrl_a, ctrl_backspace, ctrl_end, ctrl_g, ctrl_k, ctrl_l, ctrl_p,
  ctrl_s, ctrl_u, ctrl_w, ctrl_y, ctrl_z, delete, f3, insert, right, shift_tab,
}

fn desk_at(text: Str, caret: Size) -> Desk {
  var desk = Desk.new(riverside(), text)
  desk.state.move_caret(caret)
  desk
}

const shelter = "Note: Ask at the shelter.\n"
const gate = "Note: Gate code 4412.\n"

fn notes_after(keys: Str) -> Text {
  var desk = desk_at(started + shelter + gate, started.size)
  desk.text_after(keys)[started.size..]
}

test "cuts in a row are put back together" {
  expect notes_after(ctrl_k.repeat(each(2, 4, 5)) + ctrl_y) == shelter + gate
}

test "a whole line can be moved" {
  expect notes_after("{ctrl_k}{ctrl_k}{ctrl_end}{ctrl_y}") == gate + shelter
}

test "a cut after an arrow begins a new run" {
  expect notes_after("{ctrl_k}{right}{ctrl_k}{ctrl_y}") == "\n{gate}"
}

// Some of these join into one character on the screen once a line break between them is cut.
const scraps = ["\n", "\n", "\n", "\r\n", "Turn around.", " ", "\t", "e", "\u{301}", "街", "🇫", "🇷"]

// The harm: what the coordinator typed is lost without a word.
test "any run of cuts, put back at once, leaves the text as it was" (picks: [u8; 12], presses: u8) {
  text = picks.map(pick => scraps[pick % scraps.size]).join("")
  for caret in 0..text.size {
    var desk = desk_at(text, caret)
    expect desk.text_after(ctrl_k.repeat(1 + presses % 8)).size < text.size
    expect desk.text_after(ctrl_y) == text
  }
}

test "any other key ends a run, even if it leaves the text and the caret alone" {
  key = each(ctrl_a, ctrl_g, ctrl_l, ctrl_p, ctrl_s, ctrl_u, shift_tab, f3, insert)
  expect notes_after("{ctrl_k}{ctrl_k}{key}{ctrl_k}{ctrl_k}{ctrl_y}") == gate
}

test "a pause or a resize doesn't end a run" {
  var desk = desk_at(shelter, 0)
  desk.press(ctrl_k)
  desk.session.advance(10s)
  desk.session.resize((100, 30))
  desk.press("")
  expect desk.text_after(ctrl_k + ctrl_y) == shelter
}

const other_cuts: List<Text> = [ctrl_u, ctrl_w, alt_backspace, ctrl_backspace, alt_d]

test "a press that cuts nothing forgets nothing, and nor does a deletion" {
  for keys in other_cuts + [ctrl_k, "x{backspace}", "x{ctrl_a}{delete}"] {
    var desk = desk_at(shelter, 0)
    expect desk.text_after("{ctrl_k}{ctrl_k}{ctrl_a}{keys}{ctrl_y}{ctrl_y}") == shelter + shelter
  }
}

test "the latest cut is put back, whichever key made it" {
  for key in other_cuts {
    var desk = desk_at("one two\n three", 3)
    expect desk.text_after(ctrl_k + ctrl_k + key).size < "one three".size
    expect desk.text_after(ctrl_y) == "one three"
    expect desk.text_after("{ctrl_a}{ctrl_k}{ctrl_y}") == "one three"
  }
}

test "each cut is a step to undo, and so is putting them back" {
  keys = ctrl_k.repeat(3) + ctrl_y
  expect notes_after("{keys}{ctrl_z}") == "\n" and notes_after("{keys}{ctrl_z}{ctrl_z}") == gate
}
