// Draws the help or the report, with each line fitted to the screen and its distances kept whole.
import extra/term_ui as ui
import extra/tui
import ./app { Page }
import ./city { Unit }

const scroll_bar_columns = 1
const no_break_space = "\u{a0}"

pub fn show(page: Page, unit: Unit) {
  lines = page.lines.value
  ui.panel(page.title, () => ui.with_size((columns, _) => {
    room = max(columns - scroll_bar_columns, 1)
    ui.scroll_list("page", lines.size, at => ui.text(fitted(lines[at], unit, room)))
  }))
}

// Breaks a line into rows. A distance that ends it stands at the right of the last.
fn fitted(line: Str, unit: Unit, columns: Size) -> Text {
  tied_unit = no_break_space + unit.symbol
  var tied: Text = line
  for digit in 0..=9 {
    tied = tied.replace("{digit} {unit.symbol}", "{digit}{tied_unit}")
  }

  if tied == line { return line }

  var rows = wrapped(tied, columns)
  if rows.size > 1 and tied.ends_with(tied_unit) and tied.cut_last(' ') is (text, some(distance)) {
    room = max(columns - tui.display_width(distance) - 1, 1)
    rows = wrapped(text.trim_end(), room)
    last = rows.pop() else ""
    rows.push("{last}{" ".repeat(max(room - tui.display_width(last), 0))} {distance}")
  }

  rows.join("\n").replace(no_break_space, " ")
}

fn wrapped(text: Str, columns: Size) -> List<Text> {
  tui.wrap([tui.Run { text }], columns)
    .map(runs => "{runs.map(run => run.text).join("").trim_end()}")
}
