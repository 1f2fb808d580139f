// Draws the help or the report, with each line fitted to the screen and its distances kept whole.
//
// A page is the finished text of the printout, whose layout is for paper and is proved as text. So
// the distances are found by how they look, which also keeps whole any that a note or a remark has.
import extra/term_ui as ui
import extra/tui
import ./app { Page }
import ./city { Unit }

const scroll_bar_columns = 1

// Rows are wrapped only at plain spaces, so this holds a number to its unit meanwhile.
const no_break_space = "\u{a0}"

pub fn show(page: Page, unit: Unit) {
  lines = page.lines.value
  ui.panel(page.title, () => ui.with_size((columns, _) => {
    room = max(columns - scroll_bar_columns, 1)
    ui.scroll_list("page", lines.size, at => ui.text(fitted(lines[at], unit, room)))
  }))
}

// Breaks a line into rows. A distance that ends it stands at the right of the last.
fn fitted(line: Str, unit: Unit, columns: Size) -> Text {
  tied = with_distances_tied(line, unit)
  if tied == line { return line }  // The widget can wrap this one itself.

  var rows = wrapped(tied, columns)
  if rows.size > 1 and split_margin(tied, unit) is some((text, distance)) {
    rows = wrapped_beside(text, distance, columns)
  }

  rows.join("\n").replace(no_break_space, " ")
}

// Puts a no-break space between each digit and a unit's symbol that follows it.
fn with_distances_tied(line: Str, unit: Unit) -> Text {
  var tied = ""
  for at, piece in line.split_text(" {unit.symbol}").list() {
    if at > 0 {
      is_after_digit = tied.bytes.last() is some(byte) and byte.is_digit()
      tied += "{if is_after_digit { no_break_space } else { " " }}{unit.symbol}"
    }

    tied += piece
  }

  tied
}

// Returns a line's text and the tied distance that ends it, if one does. This drops the padding
// that lines distances up on paper, which would push one onto a row of its own.
fn split_margin(tied: Str, unit: Unit) -> (Str, Str)? {
  if not tied.ends_with(no_break_space + unit.symbol) { return none }
  (text, distance) = tied.cut_last(' ')
  (text.trim_end(), try distance)
}

// Wraps the text short of a margin, and puts the distance there on the last row.
fn wrapped_beside(text: Str, distance: Str, columns: Size) -> List<Text> {
  room = max(columns - tui.display_width(distance) - 1, 1)
  var rows = wrapped(text, room)
  last = rows.pop() else ""
  rows.push("{last}{" ".repeat(max(room - tui.display_width(last), 0))} {distance}")
  rows
}

fn wrapped(text: Str, columns: Size) -> List<Text> {
  tui.wrap([tui.Run { text }], columns)
    .map(runs => "{runs.map(run => run.text).join("").trim_end()}")
}
