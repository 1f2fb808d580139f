import random
import ./coverage
import ./fixtures { all_blocks, grid_map, town_of, trident }
import ./plan

// Finishes a lone team's walk, and expects the trace to bear out the addition's figures.
fn finished(town: City, text: Str) -> Addition {
  before = plan.teams_of(town, text)
  statuses = coverage.statuses(town.blocks.size, before)
  missed = all_blocks(town).filter(block => statuses[Int(block)] is :missed)
  done = before[0].walk.legs
  addition = Addition.of(town, before[0].walk.end(), missed)

  after = plan.teams_of(town, "{text}\n{addition.lines.join("\n")}")
  legs = after[0].walk.legs[done.size..]
  counted = legs.filter(leg => leg.purpose is :counting).flat_map(leg => leg.steps)
  expect legs.size == addition.lines.size and after[0].stop() is none
  expect counted.size == addition.block_count
  expect walker.length_of(town, counted) == addition.counting_length
  expect legs.sum(leg => walker.length_of(town, leg.steps))
    == addition.counting_length + addition.passing_length
  expect coverage.statuses(town.blocks.size, after).count(status => status is :missed)
    == addition.left_missed
  addition
}

fn Addition.starts(self) -> List<Text> { @lines.filter(line => line.starts_with("Start at")) }

test "a grid of ten streets by ten gets the least passing through" {
  tens = List.filled_by(10, at => 100 * at)
  town = town_of(grid_map(tens, tens))
  addition = finished(town, "Team A")
  expect addition.summary(town)
    == "Added 180 blocks, counting 18,000 m and passing through 1,500 m."
  expect addition.starts().size == 1
}

test "a crescent and a loop are counted with no other start" {
  town = town_of("""
    street Main: 0,0 100,0 300,0 400,0
    street Oak: 100,0 100,100 300,100 300,0
    street First: 0,0 0,100
    street Loop: 400,0 500,0 550,50 600,0 550,-50 500,0
    """)
  addition = finished(town, "Start at Main and First facing east.")
  expect (addition.block_count, addition.counting_length, addition.left_missed) == (7, 1283, 0)
  expect addition.starts().is_empty()
}

test "the middle one of three close branches is left missed" {
  (town, start) = (trident(), "Start at Park and First facing east.")
  addition = finished(town, start)
  expect addition.summary(town)
    == "Added 4 blocks, counting 600 m and passing through 300 m. "
      + "Left 1 block missed, which no sentence can count."
  expect finished(town, "{start}\n{addition.lines.join("\n")}").lines.is_empty()
}

const islands = """
  street Alder: 0,0 100,0
  street First: 0,0 0,100
  street Dock: 500,0 600,0
  street Pier: 500,0 500,100
  """

test "an island gets a start of its own" {
  town = town_of(islands)
  addition = finished(town, "Start at Alder and First facing east.")
  expect addition.starts() is [start] and start.contains("Dock") and start.contains("Pier")
  expect addition.summary(town)
    == "Added 4 blocks, counting 400 m and passing through 200 m. Added a start."
}

test "a team's first start isn't reported, but its second is" {
  addition = finished(town_of(islands), "Team A\nNote: Wrap up warm.")
  expect addition.starts().size == 2 and addition.restarts == 1
}

test "the walk goes on from a turn that stands alone" {
  town = town_of("street Alder: 0,0 100,0 200,0\nstreet First: 0,0 0,900\nstreet Elm: 200,0 200,5")
  expect finished(town, "Start at Alder and First facing north. Turn right on Alder.").lines == [
    "Continue to Elm.",
    "Turn left on Elm and continue to the end.",
    "Turn around and continue to Alder, just passing through.",
    "Turn right on Alder and continue to First, just passing through.",
    "Turn right on First and continue to the end.",
  ]
}

type Place = (Int, Int)

fn grid_distance(a: Place, b: Place) -> Int { (a.0 - b.0).abs() + (a.1 - b.1).abs() }

// Tries every way to pair off all but one of an odd number of corners. The walk ends at that one.
fn least_repeats(odd: [Place]) -> Int {
  if odd.size < 2 { return 0 }
  var best = if odd.size % 2 == 1 { least_repeats(odd[1..]) } else { Int.max_value() }
  for at in 1..odd.size {
    best = min(best, grid_distance(odd[0], odd[at]) + least_repeats(odd[1..at] + odd[at + 1..]))
  }

  best
}

test "an uneven grid in a larger town gets the shortest walk, from any start or none" (seed: Int) {
  var rng = random.new(seed), easts: List<Int> = [0], norths: List<Int> = [0]
  for at in 0..5 {
    easts.push(easts[at] + rng.between(1, 10 << rng.below(7)))
    norths.push(norths[at] + rng.between(1, 10 << rng.below(7)))
  }

  (xs, ys) = (easts[1..rng.between(3, 5)], norths[1..rng.between(3, 5)])
  (east, north) = (xs[xs.size - 1], ys[ys.size - 1])
  town = town_of("{grid_map(easts, norths)}area A: {xs[0]},{ys[0]} {east},{north}")
  corners = xs.flat_map(x => ys.map(y => (x, y)))
  odd = corners.filter(((x, y)) => (x == xs[0] or x == east) != (y == ys[0] or y == north))
  entrances = corners.map(corner => (corner, least_repeats(odd + [corner])))
  expect Addition.of(town, :nowhere, town.areas[0].blocks).passing_length
    == entrances.map(((_, repeats)) => repeats).min()

  start = city.CornerId.at(town.corners, rng.below(town.corners.size))
  point = town.corners[start].point
  expect Addition.of(town, :started(start, :north), town.areas[0].blocks).passing_length
    == entrances
      .map(((corner, repeats)) => grid_distance((point.x, point.y), corner) + repeats)
      .min()
}
