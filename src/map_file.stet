// Reads a map file, whose lines look like these:
//
//     units meters
//     street Alder: 0,0 120,0 240,0
//     area West: 0,0 240,300
import unicode
import ./city { City, StreetId, Unit }
import ./geometry { Coordinate, Point }
import ./words

pub table Problem | message: Str {
  unknown_line    | "expected \"street NAME: POINTS\", \"area NAME: POINTS\" or \"units NAME\""
  bad_units       | "the units are \"meters\" or \"feet\", and are given once"
  no_name         | "the name is missing"
  reserved_name   | "directions couldn't tell this name from \"the end\" or \"the fork\" of a street"
  bad_point       | "a point is two whole numbers within 100,000,000 of zero, such as 120,-80"
  too_few_points  | "it takes at least two points"
  repeated_point  | "a point comes twice in a row"
  repeated_area   | "there's already an area with this name"
  empty_area      | "this area has no blocks in it"
  overlap         | "this street runs on top of another, or of itself"
  cut_off         | "this street meets no other; streets meet only where both list the same point"
  no_streets      | "the map has no streets"
}

pub data Error { line_number: Int, problem: Problem }

pub Error is Shown {
  fn text(self) -> Text { "line {@line_number}: {@problem.message}" }
}

// The straight piece of a street between two of its points.
data Segment { street: StreetId, first: Point, second: Point, line_number: Int }

fn Segment.other_end(self, point: Point) -> Point {
  if point == @first { @second } else { @first }
}

// The streets as they're drawn, before they're cut into blocks.
type Drawing { segments: List<Segment> = [], segments_at: Map<Point, List<Size>> = Map() }

data Outline { name: Text, points: List<Point>, line_number: Int }

type Reader {
  town: City,
  drawing: Drawing = Drawing {},
  outlines: Map<Text, Outline> = Map(),
  has_units: Bool = false,
}

pub fn parse(text: Str) -> City {
  var reader = Reader { town: City.new() }
  for index, line in text.trim_prefix("\u{feff}").lines() {
    line_number = index + 1
    reader.read_line(line.trim(), line_number) catch problem { fail Error { line_number, problem } }
  }

  if reader.drawing.segments.is_empty() { fail Error { line_number: 1, problem: :no_streets } }
  if reader.drawing.find_cut_off() is some(segment) {
    fail Error { line_number: segment.line_number, problem: :cut_off }
  }

  var town = take reader.town
  reader.drawing.cut_into_blocks(edit town)
  for _, outline in reader.outlines {
    town.add_area(outline.name, outline.points)
    if town.areas[town.areas.size - 1].blocks.is_empty() {
      fail Error { line_number: outline.line_number, problem: :empty_area }
    }
  }

  town
}

fn Reader.read_line(edit self, line: Str, line_number: Int) {
  keyword = line.words().first() else return
  if keyword.starts_with("#") { return }
  rest = line[keyword.size..].trim()
  if keyword == "units" { return @read_units(rest) }

  if keyword is not "street" | "area" { fail Problem.unknown_line }
  (label, some(listed)) = rest.cut_last(':') else fail Problem.unknown_line
  name = unicode.words(label).join(" ")
  if words.key(name).is_empty() { fail Problem.no_name }
  var points = List<Point>()
  for word in listed.words() { points.push(parse_point(word) else fail Problem.bad_point) }
  if points.size < 2 { fail Problem.too_few_points }
  if keyword == "street" {
    @add_street(name, points, line_number)
  } else {
    @add_area(name, points, line_number)
  }
}

fn Reader.read_units(edit self, name: Str) {
  if @has_units { fail Problem.bad_units }
  @town.unit = Unit.from_name(name) else fail Problem.bad_units
  @has_units = true
}

fn parse_point(text: Str) -> Point? {
  (east, some(north)) = text.cut(',') else return none
  Point { x: try Coordinate.of(try east.to_int()), y: try Coordinate.of(try north.to_int()) }
}

fn Reader.add_street(edit self, name: Str, points: [Point], line_number: Int) {
  if words.key(name) is "the end " | "the fork " { fail Problem.reserved_name }
  street = @town.add_street(name)
  for index in 1..points.size {
    @drawing.add(Segment { street, first: points[index - 1], second: points[index], line_number })
  }
}

fn Reader.add_area(edit self, name: Str, listed: [Point], line_number: Int) {
  if @outlines.has(words.key(name)) { fail Problem.repeated_area }
  points: List<Point> = match listed {
    [a, b] => [a, Point { x: b.x, y: a.y }, b, Point { x: a.x, y: b.y }]
    else => listed
  }

  @outlines[words.key(name)] = Outline { name, points, line_number }
}

fn Drawing.add(edit self, segment: Segment) {
  if segment.first == segment.second { fail Problem.repeated_point }
  for point in [segment.first, segment.second] {
    way = point.to(segment.other_end(point))
    edit touching = @segments_at.get_or_insert(point, [])
    for other in touching {
      other_way = point.to(@segments[other].other_end(point))
      if geometry.is_same_direction(way, other_way) { fail Problem.overlap }
    }

    touching.push(@segments.size)
  }

  @segments.push(segment)
}

fn Drawing.is_crossing(self, point: Point) -> Bool {
  touching = @segments_at[point]
  touching.any(other => @segments[other].street != @segments[touching[0]].street)
}

fn Drawing.is_corner(self, point: Point) -> Bool {
  @segments_at[point].size != 2 or @is_crossing(point)
}

// A walk starts where two streets meet. Returns a segment that no such place leads to.
fn Drawing.find_cut_off(self) -> Segment? {
  var is_reached = List.filled(@segments.size, false)
  var pending = @segments_at.keys().filter(point => @is_crossing(point))
  while pending.pop() is some(point) {
    for index in @segments_at[point] {
      if not is_reached[index] { pending.push(@segments[index].other_end(point)) }
      is_reached[index] = true
    }
  }

  @segments[try is_reached.find(false)]
}

fn Drawing.cut_into_blocks(self, edit town: City) {
  var is_used = List.filled(@segments.size, false)
  for index, segment in @segments {
    for end in [segment.first, segment.second] {
      if not is_used[index] and @is_corner(end) {
        town.add_block(segment.street, @follow_to_corner(end, index, edit is_used))
      }
    }
  }
}

// Returns the points from `corner`, along this segment and around any bends, to the next corner.
fn Drawing.follow_to_corner(
  self,
  corner: Point,
  first_segment: Size,
  edit is_used: [Bool],
) -> List<Point> {
  var points: List<Point> = [corner], point = corner, segment = first_segment
  loop {
    is_used[segment] = true
    point = @segments[segment].other_end(point)
    points.push(point)
    if @is_corner(point) { return points }
    [one, other] = @segments_at[point] else panic("a bend joins two segments")
    segment = if one == segment { other } else { one }
  }
}
