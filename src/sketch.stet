// Draws lines and labels in a terminal's cells. Level and upright lines use box characters, and the
// others use braille, which has two dots across a cell and four down.
import extra/tui { Frame, Style }

// A position in braille dots, from the top left. It may be far outside the frame.
pub data Dot { x: Int, y: Int }

pub fn Dot.column(self) -> Int { @x.floor_div(2) }

pub fn Dot.row(self) -> Int { @y.floor_div(4) }

// In braille, a line has a dot at every `spacing`, and a second line `spread` dots beside it.
pub table Pen | level: Str | upright: Str | spacing: Int | spread: Int {
  dotted      | "┄"        | "┆"          | 2            | 0
  thin        | "─"        | "│"          | 1            | 0
  double      | "═"        | "║"          | 1            | 2
  heavy       | "━"        | "┃"          | 1            | 1
  dashed      | "╍"        | "╏"          | 2            | 1
}

const braille_bits: [[u8; 2]; 4] = [[0x01, 0x08], [0x02, 0x10], [0x04, 0x20], [0x40, 0x80]]

// A cell that has been drawn in. `bits` are its braille dots. It's part of the backdrop if it's
// faint or in the top or bottom row, and isn't a label.
data Cell { bits: u8 = 0, is_backdrop: Bool = false }

// `cells` goes by column and row.
pub type Sketch { pub readonly frame: Frame, cells: Map<(Int, Int), Cell> = Map() }

pub fn Sketch.new(columns: Size, rows: Size) -> Sketch {
  Sketch { frame: Frame.new((columns, rows)) }
}

pub fn Sketch.path(edit self, dots: [Dot], pen: Pen, style: Style) {
  for index in 1..dots.size {
    (a, b) = (dots[index - 1], dots[index])

    // The short pieces of a curve look better in braille, even if they stay in one row.
    is_straight = dots.size == 2 or a.x == b.x or a.y == b.y
    if is_straight and a.row() == b.row() {
      (first, end) = visible(a.column(), b.column(), @frame.columns)
      for column in first..end { @mark(column, a.row(), pen.level, style) }
    } else if is_straight and a.column() == b.column() {
      (first, end) = visible(a.row(), b.row(), @frame.rows)
      for row in first..end { @mark(a.column(), row, pen.upright, style) }
    } else {
      @slant(a, b, pen, style)
    }

    if index > 1 and elbow(dots[index - 2], a, b) is some(glyph) {
      @mark(a.column(), a.row(), glyph, style)
    }
  }
}

// Returns the glyph for a square bend, or none for any other.
fn elbow(before: Dot, bend: Dot, after: Dot) -> Text? {
  (level, upright) = if before.y == bend.y { (before, after) } else { (after, before) }
  if level.y != bend.y or upright.x != bend.x { return none }
  match ((level.column() - bend.column()).sign(), (upright.row() - bend.row()).sign()) {
    (1, 1) => "╭"
    (-1, 1) => "╮"
    (1, -1) => "╰"
    (-1, -1) => "╯"
    else => none
  }
}

// Returns the range of positions from a to b, including both, that are within 0..limit.
fn visible(a: Int, b: Int, limit: Int) -> (Int, Int) {
  (max(min(a, b), 0), min(max(a, b) + 1, limit))
}

fn Sketch.slant(edit self, a: Dot, b: Dot, pen: Pen, style: Style) {
  // A steep line is worked out with its axes swapped.
  is_steep = (b.y - a.y).abs() > (b.x - a.x).abs()
  (from, to) = (swapped_if(is_steep, a), swapped_if(is_steep, b))
  (first, end) = visible(from.x, to.x, if is_steep { 4 * @frame.rows } else { 2 * @frame.columns })
  for x in first..end {
    if x % pen.spacing != 0 { continue }
    rise = (to.y - from.y).mul_div(x - from.x, to.x - from.x, :half_even)
      else panic("a slant has a length")
    for offset in [0, pen.spread] {
      @add_dot(swapped_if(is_steep, Dot { x, y: from.y + rise + offset }), style)
    }
  }
}

fn swapped_if(is_swapped: Bool, dot: Dot) -> Dot {
  if is_swapped { Dot { x: dot.y, y: dot.x } } else { dot }
}

fn Sketch.add_dot(edit self, dot: Dot, style: Style) {
  if not @shows(dot.column(), dot.row()) { return }
  place = (dot.column(), dot.row())
  bits = (@cells.get(place)?.bits else 0) | braille_bits[dot.y % 4][dot.x % 2]
  pattern = Char.of(0x2800 + u32(bits)) else panic("every braille pattern is a character")
  @mark(dot.column(), dot.row(), "{pattern}", style)
  @cells[place].bits = bits
}

pub fn Sketch.shows(self, column: Int, row: Int) -> Bool {
  0 <= column < @frame.columns and 0 <= row < @frame.rows
}

pub fn Sketch.mark(edit self, column: Int, row: Int, glyph: Str, style: Style) {
  if not @shows(column, row) { return }
  @cells[(column, row)] = Cell { is_backdrop: style.dim or row == 0 or row == @frame.rows - 1 }
  @frame.put(column, row, glyph, style)
}

// Writes the text only if all of it fits, with a blank cell on each side. Returns whether it did.
pub fn Sketch.label(
  edit self,
  column: Int,
  row: Int,
  text: Str,
  covers_backdrop: Bool = false,
) -> Bool {
  end = column + tui.display_width(text)
  if not @shows(column, row) or end > @frame.columns { return false }
  for each in column - 1..=end {
    if @cells.get((each, row)) is some(cell) and not (covers_backdrop and cell.is_backdrop) {
      return false
    }
  }

  for each in column..end { @cells[(each, row)] = Cell {} }
  @frame.put(column, row, text, Style {})
  true
}
