// Draws the map: every block by its status, and the current team's walk up to the caret.
import extra/tui { Frame, Style }
import ./app { App }
import ./city { BlockId, City, StreetId }
import ./coverage { Status }
import ./geometry { Bounds, Compass, Point }
import ./sketch { Dot, Pen, Sketch }
import ./walker { Purpose }

pub table status_look(status: Status) -> (Pen, Style) {
  :once   => (:thin, Style { color: :green })
  :missed => (:dotted, Style { color: :red })
  :twice  => (:double, Style { color: :magenta })
}

// Under the walk, a block that's missed or counted twice keeps its color.
pub fn walk_look(purpose: Purpose, status: Status) -> (Pen, Style) {
  color: tui.Color = if status is :once { :cyan } else { status_look(status).1.color }
  (if purpose is :counting { :heavy } else { :dashed }, Style { color, bold: true })
}

// Room around the streets for their names.
const margin_dots = Dot { x: 22, y: 12 }

// How many dots an average block takes close up, and how few still make it readable.
const close_block_dots = 28.0
const min_block_dots = 7.0

// `center` is the map's point that's drawn at `middle`.
data Viewport { center: (F64, F64), middle: Dot, dots_per_unit: F64 }

fn Viewport.dot(self, point: Point) -> Dot {
  Dot {
    x: @middle.x + whole((F64(point.x) - @center.0) * @dots_per_unit),
    y: @middle.y - whole((F64(point.y) - @center.1) * @dots_per_unit),
  }
}

fn whole(dots: F64) -> Int { dots.round().to_int() else panic("coordinates are bounded") }

fn fitting(frame: Frame, points: [Point]) -> Viewport {
  Bounds { low, high } = Bounds.of(points)
  across = F64(max(2 * frame.columns - margin_dots.x, 1)) / F64(max(high.x - low.x, 1))
  down = F64(max(4 * frame.rows - margin_dots.y, 1)) / F64(max(high.y - low.y, 1))
  Viewport {
    center: (F64(low.x + high.x) / 2.0, F64(low.y + high.y) / 2.0),
    // Most of the margin is on the left, where the names of level streets go.
    middle: Dot { x: frame.columns + margin_dots.x / 4, y: 2 * frame.rows },
    dots_per_unit: min(across, down),
  }
}

fn average_block(town: City) -> F64 {
  F64(town.blocks.sum(block => block.length)) / F64(town.blocks.size)
}

fn Viewport.is_readable(self, town: City) -> Bool {
  average_block(town) * @dots_per_unit >= min_block_dots
}

fn viewport(frame: Frame, state: App) -> Viewport {
  town = state.town.value
  team_points = if state.zoom is :whole_map { List<Point>() } else { points_of_team(state) }
  fitted = if team_points.is_empty() {
    fitting(frame, town.blocks.flat_map(block => block.points))
  } else {
    fitting(frame, team_points)
  }

  is_close = match state.zoom {
    :walker => true
    :area => team_points.is_empty() and not fitted.is_readable(town)
    :whole_map => false
  }

  if not is_close { return fitted }
  center = state.pose()
    .corner()
    .map(corner => (F64(town.corners[corner].point.x), F64(town.corners[corner].point.y)))
  Viewport {
    ..fitted,
    center: center else fitted.center,
    dots_per_unit: close_block_dots / average_block(town),
  }
}

// Returns the points of the team's area and of its whole walk, so that the map holds still as the
// caret moves. It's empty if the team has no area.
fn points_of_team(state: App) -> List<Point> {
  town = state.town.value
  team = state.current_team() else return []
  area = state.current_area() else return []
  var points = area.blocks.flat_map(block => town.blocks[block].points)
  for leg in team.walk.legs {
    if leg.pose.corner() is some(corner) { points.push(town.corners[corner].point) }
    for step in leg.steps { points.extend(town.blocks[step.block].points) }
  }

  points
}

pub fn draw(edit frame: Frame, state: App) {
  town = state.town.value
  view = viewport(frame, state)
  var drawing = Sketch.new(frame.columns, frame.rows)
  draw_blocks(edit drawing, view, state)
  for leg in state.legs_to_caret() {
    for step in leg.steps {
      (pen, style) = walk_look(leg.purpose, state.status(step.block))
      drawing.path(town.blocks[step.block].points.map(point => view.dot(point)), pen, style)
    }
  }

  if view.is_readable(town) {
    for corner in town.corners {
      dot = view.dot(corner.point)
      drawing.mark(dot.column(), dot.row(), "+", Style { dim: true })
    }
  }

  draw_names(edit drawing, view, town)
  if state.pose().corner() is some(corner) {
    dot = view.dot(town.corners[corner].point)
    arrow = if state.pose().heading() is some(heading) {
      Compass.nearest(heading).arrow
    } else {
      "o"
    }

    drawing.mark(dot.column(), dot.row(), arrow, Style { color: :cyan, bold: true, reverse: true })
  }

  frame.put_frame(0, 0, drawing.frame)
}

fn draw_blocks(edit drawing: Sketch, view: Viewport, state: App) {
  in_area = state.current_area().map(area => Set.of(area.blocks))

  // Where blocks share a cell, the one that needs attention is drawn last.
  for status in [Status.once, Status.twice, Status.missed] {
    (pen, style) = status_look(status)
    for id: BlockId, block in state.town.blocks {
      if state.status(id) != status { continue }
      dim = in_area is some(blocks) and not blocks.has(id)
      drawing.path(block.points.map(point => view.dot(point)), pen, Style { ..style, dim })
    }
  }
}

// Where a street's name can go, best first. `at_the_edge` is where the street leaves the picture.
type Placement = off_the_end | at_the_edge | beside

// Names each street once, if there's room.
fn draw_names(edit drawing: Sketch, view: Viewport, town: City) {
  nearby = town.blocks.filter(block => block.points.any(point => {
    dot = view.dot(point)
    drawing.shows(dot.column(), dot.row())
  }))

  var named = Set<StreetId>()
  for placement in Placement.all {
    for block in nearby {
      if named.has(block.street) { continue }
      name = town.street_name(block.street)
      width = tui.display_width(name)
      dots = block.points.map(point => view.dot(point))
      last = dots.size - 1
      spots = match placement {
        :off_the_end => [(block.from, 0, 1), (block.to, last, last - 1)]
          .filter(((corner, _, _)) => town.exit_count(corner, block.street) == 1)
          .flat_map(((_, end, inner)) => spots_beyond(dots[end], dots[inner], width))
        :at_the_edge => if last == 1 {
          spots_at_edge(drawing.frame, dots[0], dots[1], width)
        } else {
          []
        }
        :beside => spots_beside(dots[last / 2], dots[(last + 1) / 2], width)
      }

      for (column, row) in spots {
        if not drawing.label(column, row, name, placement is :at_the_edge) { continue }
        named.add(block.street)
        break
      }
    }
  }
}

fn spots_at_edge(frame: Frame, a: Dot, b: Dot, width: Int) -> List<(Int, Int)> {
  if a.row() == b.row() and min(a.column(), b.column()) <= 0 { return [(0, a.row())] }
  if a.column() != b.column() { return [] }
  crossed = [0, frame.rows - 1].filter(row => min(a.row(), b.row()) <= row <= max(a.row(), b.row()))
  crossed.map(row => (a.column() - width / 2, row))
}

// A name can stand in line with a level or upright street. One in line with a slant would mislead.
fn spots_beyond(end: Dot, inner: Dot, width: Int) -> List<(Int, Int)> {
  (column, row) = (end.column(), end.row())
  if end.y == inner.y {
    return [(if end.x < inner.x { column - 1 - width } else { column + 2 }, row)]
  }

  if column == inner.column() {
    return [(column - width / 2, if end.y < inner.y { row - 1 } else { row + 1 })]
  }

  []
}

fn spots_beside(a: Dot, b: Dot, width: Int) -> List<(Int, Int)> {
  middle = Dot { x: (a.x + b.x) / 2, y: (a.y + b.y) / 2 }
  (column, row) = (middle.column(), middle.row())
  sides: List<(Int, Int)> = [(column + 2, row), (column - 1 - width, row)]
  if a.column() == b.column() and a != b { return sides }
  above_and_below: List<(Int, Int)> = [(column - width / 2, row - 1), (column - width / 2, row + 1)]
  above_and_below + [(column + 1, row - 1), (column + 3, row), (column - 2 - width, row)]
}
