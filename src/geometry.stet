// Points, directions and outlines on a flat map, where x grows to the east and y to the north.
// Everything that decides a turn is exact, so no rounding can swap left and right.

// Wide enough for any city's grid in feet, and narrow enough that products fit in an Int.
pub const max_coordinate = 100_000_000

pub type Coordinate = Int where -max_coordinate <= it <= max_coordinate
pub type Offset = Int where -2 * max_coordinate <= it <= 2 * max_coordinate

pub data Point { x: Coordinate, y: Coordinate }
pub data Vector { x: Offset, y: Offset }

pub Point is Shown {
  fn text(self) -> Text { "{@x},{@y}" }
}

pub fn Point.to(self, other: Point) -> Vector { Vector { x: other.x - @x, y: other.y - @y } }

pub fn Vector.reversed(self) -> Vector { Vector { x: -@x, y: -@y } }

pub fn Vector.length(self) -> F64 { F64(dot(self, self)).sqrt() }

fn dot(a: Vector, b: Vector) -> Int { a.x * b.x + a.y * b.y }

// This is positive if b is counterclockwise from a.
fn cross(a: Vector, b: Vector) -> Int { a.x * b.y - a.y * b.x }

pub fn is_same_direction(a: Vector, b: Vector) -> Bool { cross(a, b) == 0 and dot(a, b) > 0 }

pub table Side | words: Str {
  left         | "left"
  right        | "right"
  ahead        | "straight ahead"
  behind       | "back"
}

// Returns where `way` lies for a walker with this heading. A way that's within about 27 degrees of
// the walker's line is ahead or behind, so a slight kink in a street isn't a turn.
pub fn side_of(heading: Vector, way: Vector) -> Side {
  forward = dot(heading, way)
  leftward = cross(heading, way)
  if 2 * leftward.abs() <= forward.abs() {
    return if forward > 0 { :ahead } else { :behind }
  }

  if leftward > 0 { :left } else { :right }
}

// For someone who walks north, left is to the west and right is to the east.
pub proof fn left_of_north_is_west(heading: Vector, way: Vector) {
  require heading.x == 0 and heading.y > 0

  claim (side_of(heading, way) == :left) == (-2 * way.x > way.y.abs())
  claim (side_of(heading, way) == :right) == (2 * way.x > way.y.abs())
}

// Whatever the heading, a quarter turn counterclockwise is left, and one clockwise is right.
pub proof fn quarter_turns_are_left_and_right(heading: Vector) {
  require heading.x != 0 or heading.y != 0

  claim side_of(heading, Vector { x: -heading.y, y: heading.x }) == :left
  claim side_of(heading, Vector { x: heading.y, y: -heading.x }) == :right
}

// Says that `way` points at the spot that a walker reaches by some paces forward and then some to
// their left, which is a quarter turn counterclockwise. Paces back or to the right are negative.
spec fn points_at(heading: Vector, way: Vector, forward: Int, leftward: Int, scale: Int) -> Bool {
  scale > 0
    and scale * way.x == forward * heading.x - leftward * heading.y
    and scale * way.y == forward * heading.y + leftward * heading.x
}

// Whatever the heading and however a street slants, its side depends only on those paces.
pub proof fn sides_are_the_walkers_own(
  heading: Vector,
  way: Vector,
  forward: Int,
  leftward: Int,
  scale: Int,
) {
  require heading.x != 0 or heading.y != 0
  require forward != 0 or leftward != 0
  require points_at(heading, way, forward, leftward, scale)

  claim match side_of(heading, way) {
    :left => 2 * leftward > forward.abs()
    :right => -2 * leftward > forward.abs()
    :ahead => forward >= 2 * leftward.abs()
    :behind => -forward >= 2 * leftward.abs()
  }

  square = dot(heading, heading)

  // The two products that `side_of` compares are the paces, times one positive factor.
  prove scale * dot(heading, way) == forward * square
    and scale * cross(heading, way) == leftward * square
  same_sign(scale, dot(heading, way) + 2 * cross(heading, way), square, forward + 2 * leftward)
  same_sign(scale, dot(heading, way) - 2 * cross(heading, way), square, forward - 2 * leftward)
}

proof fn same_sign(a_scale: Int, a: Int, b_scale: Int, b: Int) {
  require a_scale > 0 and b_scale > 0 and a_scale * a == b_scale * b

  claim (a > 0) == (b > 0) and (a < 0) == (b < 0)
}

// There are such paces for every heading and way, so the rule above leaves no street out.
pub proof fn every_way_can_be_paced(heading: Vector, way: Vector) {
  require heading.x != 0 or heading.y != 0

  claim points_at(heading, way, dot(heading, way), cross(heading, way), dot(heading, heading))
}

// What's on the left going one way is on the right coming back.
pub proof fn turning_around_swaps_sides(heading: Vector, way: Vector) {
  claim (side_of(heading, way) == :left) == (side_of(heading.reversed(), way) == :right)
}

pub type Hand = left | right

// Of two ways that are straight ahead, returns whether the first is further to this hand.
pub fn Hand.prefers(self, way: Vector, other: Vector) -> Bool {
  match self {
    :left => cross(other, way) > 0
    :right => cross(other, way) < 0
  }
}

// At a fork too, left and right are the walker's own. The branch that's further left is the one
// that takes them more paces to their left for each pace forward, whatever their heading.
pub proof fn hands_are_the_walkers_own(heading: Vector, way: Vector, other: Vector) {
  require side_of(heading, way) == :ahead and side_of(heading, other) == :ahead

  claim Hand.left.prefers(way, other)
    == (cross(heading, way) * dot(heading, other) > cross(heading, other) * dot(heading, way))
  claim Hand.right.prefers(way, other)
    == (cross(heading, way) * dot(heading, other) < cross(heading, other) * dot(heading, way))

  same_sign(
    1,
    cross(heading, way) * dot(heading, other) - cross(heading, other) * dot(heading, way),
    dot(heading, heading),
    cross(other, way),
  )
}

pub table Compass | x: Offset | y: Offset | arrow: Str {
  north           | 0         | 1         | "↑"
  east            | 1         | 0         | "→"
  south           | 0         | -1        | "↓"
  west            | -1        | 0         | "←"
  northeast       | 1         | 1         | "↗"
  southeast       | 1         | -1        | "↘"
  southwest       | -1        | -1        | "↙"
  northwest       | -1        | 1         | "↖"
}

pub fn Compass.vector(self) -> Vector { Vector { x: @x, y: @y } }

// Returns the angle between this point of the compass and `way`, in radians.
fn Compass.angle_to(self, way: Vector) -> F64 { F64(@drift(way)).atan2(F64(@gain(way))) }

// Returns whether `way` is within 45 degrees of this point of the compass.
pub fn Compass.describes(self, way: Vector) -> Bool {
  claim result == match self {
    :north => way.y >= way.x.abs()
    :east => way.x >= way.y.abs()
    :south => -way.y >= way.x.abs()
    :west => -way.x >= way.y.abs()
    :northeast => way.x >= 0 and way.y >= 0
    :southeast => way.x >= 0 and way.y <= 0
    :southwest => way.x <= 0 and way.y <= 0
    :northwest => way.x <= 0 and way.y >= 0
  }

  @drift(way) <= @gain(way)
}

// The tangent of a tenth of a radian, which is about 6 degrees, in billionths.
const min_slope_between_ways = 100_334_672

// Of two ways that this point of the compass describes, returns whether the first is nearer to it
// by enough for a walker to tell.
pub fn Compass.is_plainly_nearer(self, way: Vector, other: Vector) -> Bool {
  // The nearer way is the one that drifts less to either side for each unit that it gains.
  claim if result and @describes(way) and @describes(other) {
    @drift(way) * @gain(other) < @drift(other) * @gain(way)
  }

  sine = i128(@drift(other)) * @gain(way) - i128(@drift(way)) * @gain(other)
  cosine = i128(@gain(way)) * @gain(other) + i128(@drift(way)) * @drift(other)
  sine * 1_000_000_000 > cosine * min_slope_between_ways
}

// These say how far `way` goes in this direction, and how far to either side of it.
fn Compass.gain(self, way: Vector) -> Int { dot(@vector(), way) }
fn Compass.drift(self, way: Vector) -> Int { cross(@vector(), way).abs() }

pub fn Compass.nearest(way: Vector) -> Compass {
  Compass.all.min_by(compass => compass.angle_to(way)) else panic("the compass has points")
}

// An upright rectangle, by its southwest and northeast corners.
pub data Bounds { low: Point, high: Point }

pub fn Bounds.of(points: [Point]) -> Bounds {
  require points.size > 0

  claim every point in points {
    result.low.x <= point.x <= result.high.x and result.low.y <= point.y <= result.high.y
  }

  var low = points[0], high = points[0]
  for point in points {
    low = Point { x: min(low.x, point.x), y: min(low.y, point.y) }
    high = Point { x: max(high.x, point.x), y: max(high.y, point.y) }
  }

  Bounds { low, high }
}

// A place that may lie between points. Its coordinates are in thousandths of a unit.
pub data Spot { x: Int, y: Int }

const parts_per_unit = 1000

pub fn exact_length(points: [Point]) -> F64 {
  var length = 0.0
  for index in 1..points.size { length += points[index - 1].to(points[index]).length() }
  length
}

// No point may come twice in a row. The result is exact for two points, and is otherwise rounded.
pub fn halfway_along(points: [Point]) -> Spot {
  require points.size >= 2

  var at = 0, piece = points[0].to(points[1]), left = exact_length(points) / 2.0
  while left > piece.length() {
    left -= piece.length()
    at += 1
    piece = points[at].to(points[at + 1])
  }

  share = left / piece.length()
  Spot { x: part_way(points[at].x, piece.x, share), y: part_way(points[at].y, piece.y, share) }
}

fn part_way(from: Coordinate, offset: Offset, share: F64) -> Int {
  parts = (share * F64(parts_per_unit * offset)).round()
  parts_per_unit * from + (parts.to_int() else panic("coordinates are bounded"))
}

// Returns whether the spot is in the rectangle once that has grown by a unit on each side.
pub fn Bounds.is_near(self, spot: Spot) -> Bool {
  parts_per_unit * (@low.x - 1) <= spot.x <= parts_per_unit * (@high.x + 1)
    and parts_per_unit * (@low.y - 1) <= spot.y <= parts_per_unit * (@high.y + 1)
}

// Returns how far east and north of the spot a point is, in thousandths of a unit.
fn Spot.to(self, point: Point) -> (Int, Int) {
  (parts_per_unit * point.x - @x, parts_per_unit * point.y - @y)
}

// Returns whether the spot is inside the outline or exactly on its edge.
pub fn encloses(outline: [Point], spot: Spot) -> Bool {
  var is_inside = false
  for index, corner in outline {
    (x1, y1) = spot.to(corner)
    (x2, y2) = spot.to(outline[(index + 1) % outline.size])
    turn = i128(x1) * y2 - i128(y1) * x2
    if turn == 0 and i128(x1) * x2 + i128(y1) * y2 <= 0 { return true }

    // A ray to the east crosses the outline an odd number of times only from inside.
    if (y1 > 0) != (y2 > 0) and (turn > 0) == (y2 > y1) { is_inside = not is_inside }
  }

  is_inside
}

// This is under a unit. It's more than the 0.71 by which a street's whole-numbered points may miss
// the slanted border that it follows.
const edge_leeway = 0.75

pub fn is_near_edge(outline: [Point], spot: Spot) -> Bool {
  for index, corner in outline {
    edge = corner.to(outline[(index + 1) % outline.size])
    if edge.x == 0 and edge.y == 0 { continue }
    (east, north) = spot.to(corner)
    (x, y) = (F64(east) / F64(parts_per_unit), F64(north) / F64(parts_per_unit))

    // The edge is nearest to the spot at this share of its length.
    share = (-(x * F64(edge.x) + y * F64(edge.y)) / F64(dot(edge, edge))).clamp(0.0, 1.0)
    if (x + share * F64(edge.x)).hypot(y + share * F64(edge.y)) <= edge_leeway { return true }
  }

  false
}
