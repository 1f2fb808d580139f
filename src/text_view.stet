// Draws the directions around the caret, with each line's distance in the margin.
import extra/tui { Frame, Run, Style, StyledRange }
import ./app { App }
import ./plan
import ./walker

const margin_columns = 9

pub fn text_columns(columns: Size) -> Size { max(columns - margin_columns, 2) }

data Row { runs: List<Run>, margin: Text = "", caret_column: Int? = none }

pub fn draw(edit frame: Frame, state: App) {
  text = state.text()
  var rows = List<Row>()
  for (start, end) in lines_around(text, state.caret(), frame.rows) {
    rows.append(rows_of_line(state, text[start..end], start, text_columns(frame.columns)))
  }

  caret_row =
    rows.find_where(row => row.caret_column is not none) else panic("the caret is on a line")
  top = max(min(caret_row - frame.rows / 2, rows.size - frame.rows), 0)
  for index, row in rows[top..].first_items(frame.rows) {
    frame.put_row(0, index, row.runs)
    frame.put(frame.columns - row.margin.size, index, row.margin, Style { dim: true })
    if row.caret_column is some(column) { frame.cursor = (column, index) }
  }
}

// Returns the start and end of the caret's line, and of up to `count` lines on each side of it.
fn lines_around(text: Str, caret: Size, count: Size) -> List<(Size, Size)> {
  var lines = List<(Size, Size)>(), start: Size = 0
  for line in text.split('\n') {
    lines.push((start, start + line.size))
    start += line.size + 1
  }

  current = lines.partition_point(((_, end)) => end < caret)
  lines[max(current - count, 0)..].first_items(2 * count + 1)
}

fn rows_of_line(state: App, line: Str, start: Size, columns: Size) -> List<Row> {
  (styles, length) = markings(state, line, start)
  has_caret = start <= state.caret() <= start + line.size

  // An editor of its own wraps the line exactly as Up and Down expect.
  var layout = tui.Editor.with_text(line, [])
  layout.set_cursor(if has_caret { state.caret() - start } else { 0 })
  (wrapped, (caret_column, caret_row)) = layout.visible_rows(columns, line.size + 1, styles)
  var rows = wrapped.map(runs => Row { runs })
  if has_caret { rows[caret_row].caret_column = caret_column }
  if length > 0 {
    rows[rows.size - 1].margin = state.town.distance_text(length)
  }

  rows
}

// Returns the styles of a line's sentences, and how far they walk.
fn markings(state: App, line: Str, start: Size) -> (List<StyledRange>, Int) {
  team = state.teams.value.last_where(each => each.start <= start) else return ([], 0)
  var styles = List<StyledRange>(), length = 0
  for index, sentence in team.sentences {
    if not start <= sentence.start <= start + line.size { continue }
    leg = team.walk.legs.get(index)
    style = match leg {
      some(walked) => Style { italic: walked.purpose is :passing }
      none if index > team.walk.legs.size => Style { dim: true }
      none if state.is_being_typed(sentence) => Style {}
      none => Style { color: :red, underline: true }
    }

    styles.push(StyledRange { start: sentence.start - start, end: sentence.end - start, style })
    if leg is some(walked) { length += walker.length_of(state.town.value, walked.steps) }
  }

  if plan.kind_of(line) is :heading(_) {
    name_end = styles.first()?.start else line.size
    styles.insert(0, StyledRange { start: 0, end: name_end, style: Style { bold: true } })
  }

  (styles, length)
}
