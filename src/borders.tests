// Which areas a block is in, on maps where a winding border divides West from East.
import random { Rng }
import ./fixtures { street, town_of }

type Line = List<(Int, Int)>

fn listed(path: Line) -> Text { path.map(((x, y)) => "{x},{y}").join(" ") }

// Goes north by a few straight pieces. Each has twelve strides, with room for a point after each.
fn random_path(edit rng: Rng, scale: Int) -> Line {
  var x = rng.between(-20, 20) * scale, y = 0
  var path: Line = [(x, y)]
  for _ in 0..rng.between(1, 4) {
    x += 12 * rng.between(-9 * scale, 9 * scale)
    y += 12 * rng.between(1, 9 * scale)
    path.push((x, y))
  }

  path
}

fn with_more_points(edit rng: Rng, path: Line) -> Line {
  var drawn: Line = [path[0]]
  for at in 1..path.size {
    ((x1, y1), (x2, y2)) = (path[at - 1], path[at])
    density = rng.float()
    for stride in 1..=12 {
      if stride == 12 or rng.chance(density) {
        drawn.push((x1 + (x2 - x1) / 12 * stride, y1 + (y2 - y1) / 12 * stride))
      }
    }
  }

  drawn
}

const far = 99_000_000

// Returns the names of the areas that a block along `path` is in.
fn areas_of(path: Line, border: Line) -> List<Text> {
  (start, top) = (path[0], border[border.size - 1].0)
  town = town_of("""
    street Lane: {listed(path)}
    street Base: {-far},{start.1} {listed([start])} {far},{start.1}
    street Rim: {-far},{start.1} {-far},{far}
    street Rim: {far},{start.1} {far},{far}
    area West: {listed(border)} {top},{far} {-far},{far} {-far},0
    area East: {listed(border)} {top},{far} {far},{far} {far},0
    """)
  town.areas
    .filter(area => area.blocks.any(block => town.blocks[block].street == street(town, "Lane")))
    .map(area => area.name)
}

// Finds the spot from which it's as far to one end as to the other, by bisecting its northing.
fn halfway(path: Line) -> (F64, F64) {
  var south = 0.0, north = F64(path[path.size - 1].1)
  for _ in 0..60 {
    middle = (south + north) / 2.0
    if 2.0 * length_up_to(path, middle) < length_up_to(path, F64(far)) {
      south = middle
    } else {
      north = middle
    }
  }

  (easting(path, south), south)
}

fn length_up_to(path: Line, y: F64) -> F64 {
  var length = 0.0
  for at in 1..path.size {
    ((x1, y1), (x2, y2)) = (path[at - 1], path[at])
    length += ((y - F64(y1)) / F64(y2 - y1)).clamp(0.0, 1.0) * F64(x2 - x1).hypot(F64(y2 - y1))
  }

  length
}

// Past its end, a path goes due north.
fn easting(path: Line, y: F64) -> F64 {
  at = path.find_where(point => F64(point.1) > y) else return F64(path[path.size - 1].0)
  ((x1, y1), (x2, y2)) = (path[at - 1], path[at])
  F64(x1) + F64(x2 - x1) * (y - F64(y1)) / F64(y2 - y1)
}

// Returns whether the border comes within a unit of the spot, both eastward and northward.
fn is_close(border: Line, x: F64, y: F64) -> Bool {
  levels = [y - 1.0, y + 1.0] + border.map(point => F64(point.1))
  nearby = levels.filter(level => y - 1.0 <= level <= y + 1.0).map(level => easting(border, level))
  nearby.any(east => east <= x + 1.0) and nearby.any(east => east >= x - 1.0)
}

const scales = [1, 30, 200_000]

test "a block is in the area of its halfway spot, however it's drawn" (seed: Int) {
  var rng = random.new(seed)
  for scale in scales {
    (path, border) = (random_path(edit rng, scale), random_path(edit rng, scale))
    (x, y) = halfway(path)
    for drawn in [path, with_more_points(edit rng, path), with_more_points(edit rng, path)] {
      found = areas_of(drawn, border)
      if is_close(border, x, y) {
        expect not found.is_empty()
      } else {
        expect found == if x < easting(border, y) { ["West"] } else { ["East"] }
      }
    }
  }
}

test "a block along a border is in both areas, however either is drawn" (seed: Int) {
  var rng = random.new(seed)
  for scale in scales {
    path = random_path(edit rng, scale)
    for drawn in [path, with_more_points(edit rng, path)] {
      expect areas_of(drawn, with_more_points(edit rng, path)) == ["West", "East"]
    }
  }
}

test "a halfway spot that's just over a unit from the border is in one area" {
  (side, area) = each((-1, "West"), (1, "East"))
  length = each(1000, 90_000_000)

  // This drifts two units over its last nine tenths, so its halfway spot is 1.11 from the border.
  path: Line = [(2 * side, 0), (2 * side, length / 10), (0, length)]
  expect areas_of(path, [(0, 0)]) == [area]
}

test "a halfway spot where a border meets the areas' outer edge is in both" {
  line: Line = [(0, -30), (0, each(-29..30)), (0, 30)]
  expect areas_of(line, [(0, 0)]) == ["West", "East"]
}

test "a block of two points has no leeway" {
  // Its halfway spot is less than a millionth of a unit from this border.
  border: Line = [(0, 0), (1, 2_000_000)]
  expect areas_of([(0, 0), (1, 1_999_999)], border) == ["East"]
  expect areas_of([(0, 0), (1, 2_000_001)], border) == ["West"]
  expect areas_of([(0, 0), (1, 2_000_000)], border) == ["West", "East"]
}
