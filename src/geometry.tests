test "left and right follow the heading" {
  west = Compass.west.vector()
  expect side_of(Compass.north.vector(), west) == :left
  expect side_of(Compass.south.vector(), west) == :right
  expect side_of(Compass.west.vector(), west) == :ahead
  expect side_of(Compass.east.vector(), west) == :behind
}

test "a kink isn't a turn, but a diagonal is" {
  north = Compass.north.vector()
  expect side_of(north, Vector { x: -50, y: 100 }) == :ahead
  expect side_of(north, Vector { x: -51, y: 100 }) == :left
  expect side_of(north, Vector { x: 100, y: -100 }) == :right
  expect side_of(north, Vector { x: 10, y: -100 }) == :behind
}

test "every way is straight ahead of its nearest compass point" (way: Vector) {
  if way.x == 0 and way.y == 0 { return }
  compass = Compass.nearest(way)
  expect compass.describes(way) and side_of(compass.vector(), way) == :ahead
}

test "an L-shaped outline holds its edges and not its notch" {
  corners: List<(Coordinate, Coordinate)> = [(0, 0), (4, 0), (4, 2), (2, 2), (2, 4), (0, 4)]
  var outline = corners.map(((x, y)) => Point { x, y })
  if each(false, true) { outline.reverse() }
  spot = Point { x: each(-1..6), y: each(-1..6) }
  expect encloses(outline, Spot { x: 1000 * spot.x, y: 1000 * spot.y })
    == (0 <= spot.x <= 4 and 0 <= spot.y <= 4 and (spot.x <= 2 or spot.y <= 2))
}

test "a way is plainly nearer when it's nearer by a tenth of a radian" (
  way: Vector,
  other: Vector,
) {
  if way == Vector { x: 0, y: 0 } or other == Vector { x: 0, y: 0 } { return }
  for compass in Compass.all {
    if not (compass.describes(way) and compass.describes(other)) { continue }
    gap = compass.angle_to(other) - compass.angle_to(way)
    expect compass.is_plainly_nearer(way, other) == (gap >= 0.1) or (gap - 0.1).abs() < 1e-9
  }
}

test "5.72 degrees isn't plainly nearer, and 5.74 is" {
  north = Compass.north.vector()
  side = each(-1, 1)
  expect not Compass.north.is_plainly_nearer(north, Vector { x: side * 1002, y: 10_000 })
  expect Compass.north.is_plainly_nearer(north, Vector { x: side * 1005, y: 10_000 })
}
