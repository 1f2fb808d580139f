// A plain model of a walker on winding streets, written from the rules in NOTES.md. It imports none
// of the program, measures bearings in degrees, and walks one straight piece of a street at a time.
import random { Rng }

pub const street_names: List<Text> = ["Ash", "Bay Road", "St. Cyr", "Dell", "Elm and Oak"]

// These go clockwise, 45 degrees apart.
pub const compass_names: List<Text> = [
  "north", "northeast", "east", "southeast", "south", "southwest", "west", "northwest",
]

pub data Spot { x: Int, y: Int }

// A straight piece of a street, walked in one direction. `piece` is the same in both.
pub data Way { piece: Int, street: Text, from: Spot, to: Spot }

fn Way.back(self) -> Way { Way { ..self, from: @to, to: @from } }

fn Way.bearing(self) -> F64 {
  F64(@to.x - @from.x).atan2(F64(@to.y - @from.y)).to_degrees()
}

fn Way.length(self) -> F64 { F64(@to.x - @from.x).hypot(F64(@to.y - @from.y)) }

pub data Streets { ways: List<Way> = [] }

// Draws strokes on a lattice of four by four, which may be warped. Each begins on an earlier one,
// and names are reused, so there are bends, forks, loops, dead ends, bridges and changes of name.
// A few pieces are then made into divided roads.
pub fn Streets.random(edit rng: Rng) -> Streets {
  warp = 24 * rng.below(2)
  var spots = List<Spot>()
  for at in 0..16 {
    spots.push(Spot {
      x: at % 4 * 100 + rng.between(-warp, warp),
      y: at / 4 * 100 + rng.between(-warp, warp),
    })
  }

  // Every map has St. Cyr, since its period would end a sentence on one that didn't.
  var streets = Streets {}, reached: List<Int> = [5]
  streets.add("Ash", spots[5], spots[4])
  streets.add("St. Cyr", spots[5], spots[1])
  for _ in 0..rng.between(3, 9) {
    street = street_names[rng.below(street_names.size)]
    var at = reached[rng.below(reached.size)]
    for _ in 0..rng.between(1, 7) {
      (x, y) = (at % 4 + rng.between(-1, 1), at / 4 + rng.between(-1, 1))
      if not (0 <= x < 4 and 0 <= y < 4) or y * 4 + x == at { continue }
      next = y * 4 + x
      if streets.leaving(spots[at]).any(way => way.to == spots[next]) { continue }
      streets.add(street, spots[at], spots[next])
      reached.push(next)
      at = next
    }
  }

  for _ in 0..rng.below(8) {
    streets.divide(streets.ways[rng.below(streets.ways.size)], rng.between(1, 9))
  }

  streets
}

// Adds another carriageway, which bows out a little from the way, unless it would lie on a street.
fn Streets.divide(edit self, way: Way, bow: Int) {
  middle = Spot {
    x: (way.from.x + way.to.x) / 2 + bow * (way.to.y - way.from.y).sign(),
    y: (way.from.y + way.to.y) / 2 - bow * (way.to.x - way.from.x).sign(),
  }

  halves = [Way { ..way, to: middle }, Way { ..way.back(), to: middle }]
  is_taken = halves.any(half => {
    @leaving(half.from).any(other => degrees_off(half.bearing(), other).abs() < 1e-6)
  })

  if is_taken or not @leaving(middle).is_empty() { return }
  for half in halves { @add(half.street, half.from, half.to) }
}

fn Streets.add(edit self, street: Str, from: Spot, to: Spot) {
  way = Way { piece: @ways.size / 2, street, from, to }
  @ways.append([way, way.back()])
}

pub fn Streets.map_text(self) -> Text {
  var text = ""
  for at in 0..@ways.size by 2 {
    way = @ways[at]
    text += "street {way.street}: {way.from.x},{way.from.y} {way.to.x},{way.to.y}\n"
  }

  text
}

pub fn Streets.leaving(self, spot: Spot) -> List<Way> { @ways.filter(way => way.from == spot) }

// A block, as its pieces in order.
pub data Stretch { ways: List<Way> }

fn Stretch.exact_length(self) -> F64 {
  var length = 0.0
  for way in @ways { length += way.length() }
  length
}

pub fn Stretch.length(self) -> Int {
  @exact_length().round().to_int() else panic("the map is small")
}

// Walks half of the block's length, and returns the east and north of that spot.
pub fn Stretch.halfway(self) -> (F64, F64) {
  var x = F64(@ways[0].from.x), y = F64(@ways[0].from.y), left = @exact_length() / 2.0
  for way in @ways {
    paces = min(left, way.length())
    x += paces * way.bearing().to_radians().sin()
    y += paces * way.bearing().to_radians().cos()
    left -= paces
  }

  (x, y)
}

pub fn Stretch.has(self, way: Way) -> Bool { @ways.any(each => each.piece == way.piece) }

fn Streets.is_bend(self, spot: Spot) -> Bool {
  @leaving(spot) is [one, other] and one.street == other.street
}

pub fn Streets.stretches(self) -> List<Stretch> {
  var found = List<Stretch>()
  for first in @ways {
    if @is_bend(first.from) or found.any(stretch => stretch.has(first)) { continue }
    var ways: List<Way> = [first]
    while @is_bend(ways[ways.size - 1].to) {
      ways.push(@way_after(ways[ways.size - 1]) else panic("a bend goes on"))
    }

    found.push(Stretch { ways })
  }

  found
}

// Returns how far clockwise the way is from the bearing, between -180 and 180 degrees.
fn degrees_off(bearing: F64, way: Way) -> F64 { (way.bearing() - bearing + 900.0) % 360.0 - 180.0 }

// A slope of one in two, with a little room for rounding.
const straight_degrees = 26.565_051_178

fn only_to(side: Str, bearing: F64?, ways: [Way]) -> Way? {
  facing = try bearing
  found = ways.filter(way => {
    off = degrees_off(facing, way)
    match side {
      "ahead" => off.abs() <= straight_degrees
      "behind" => off.abs() >= 180.0 - straight_degrees
      "right" => straight_degrees < off < 180.0 - straight_degrees
      else => straight_degrees < -off < 180.0 - straight_degrees
    }
  })

  if found is [only] { only } else { none }
}

fn nearest_to(compass: Int, ways: [Way]) -> Way? {
  bearing = 45.0 * F64(compass)
  near = ways.filter(way => degrees_off(bearing, way).abs() <= 45.000_000_001)
  best = try near.min_by(way => degrees_off(bearing, way).abs())
  rivals = near.count(
    way => degrees_off(bearing, way).abs() < degrees_off(bearing, best).abs() + 5.729_578
  )
  if rivals == 1 { best } else { none }
}

fn furthest_to(side: Str, bearing: F64?, ways: [Way]) -> Way? {
  facing = try bearing
  clockwise = ways
    .filter(way => degrees_off(facing, way).abs() <= straight_degrees)
    .sorted_by(way => degrees_off(facing, way))
  if clockwise.size < 2 { return none }
  if side == "left" { clockwise[0] } else { clockwise[clockwise.size - 1] }
}

fn Streets.way_after(self, came: Way) -> Way? {
  ways = @leaving(came.to).filter(way => way.street == came.street and way.piece != came.piece)
  if ways is [only] { only } else { only_to("ahead", came.bearing(), ways) }
}

// A rambler has either come by a way, or turned to face one, or has just started.
pub data Rambler { spot: Spot, bearing: F64?, came: Way? = none, faces: Way? = none }

pub fn Streets.start(self, first: Str, second: Str, compass: Int?) -> Rambler? {
  var spots = List<Spot>()
  for way in @ways {
    if way.street == first
        and first != second
        and @leaving(way.from).any(other => other.street == second) {
      spots.push_unique(way.from)
    }
  }

  [spot] = spots else return none
  Rambler { spot, bearing: compass.map(index => 45.0 * F64(index)) }
}

pub type Opening =
  | onward
  | around
  | onward_on(Text)
  | turn(side: Text, Text)
  | keep(side: Text, Text)
  | head(Int, Text)

pub fn Opening.words(self) -> Text {
  match self {
    :onward => "Continue"
    :around => "Turn around"
    :onward_on(street) => "Continue on {street}"
    :turn(side, street) => "Turn {side} on {street}"
    :keep(side, street) => "Keep {side} on {street}"
    :head(compass, street) => "Head {compass_names[compass]} on {street}"
  }
}

fn Streets.first_way(self, rambler: Rambler, opening: Opening) -> Way? {
  here = @leaving(rambler.spot)
  match opening {
    :onward if rambler.faces is some(way) => way
    :onward if rambler.came is some(way) => @way_after(way)
    :onward => only_to("ahead", rambler.bearing, here)
    :around if rambler.faces is some(way) => @way_after(way.back())
    :around if rambler.came is some(way) => way.back()
    :around => only_to("behind", rambler.bearing, here)
    :onward_on(street) if @first_way(rambler, :onward) is some(way) and way.street == street => way
    :onward_on(street) =>
      only_to("ahead", rambler.bearing, here.filter(way => way.street == street))
    :turn(side, street) => only_to(side, rambler.bearing, here.filter(way => way.street == street))
    :keep(side, street) =>
      furthest_to(side, rambler.bearing, here.filter(way => way.street == street))
    :head(compass, street) => nearest_to(compass, here.filter(way => way.street == street))
  }
}

// Returns the rambler after a sentence and the ways that they walk, or none if it's impossible.
// The goal is a street's name, "the end" or "the fork". With none, they only turn.
pub fn Streets.obey(
  self,
  rambler: Rambler,
  opening: Opening,
  goal: Text?,
) -> (Rambler, List<Way>)? {
  var way = try @first_way(rambler, opening), walked = List<Way>()
  wanted =
    goal else return (Rambler { spot: rambler.spot, bearing: way.bearing(), faces: way }, walked)
  while not walked.any(each => each.piece == way.piece) {
    walked.push(way)
    there = @leaving(way.to)
    is_there = match wanted {
      "the end" => there.count(each => each.street == way.street) == 1
      "the fork" => there.count(each => each.street == way.street) > 2
      else => wanted != way.street and there.any(each => each.street == wanted)
    }

    if is_there {
      return (Rambler { spot: way.to, bearing: way.bearing(), came: way }, walked)
    }

    way = try @way_after(way)
  }

  none
}

pub const goals: List<Text> = street_names + ["the end", "the fork"]

// A sentence that's followed. `rambler` is where it leaves the walker.
pub data Obeyed { text: Text, rambler: Rambler, walked: List<Way> = [], is_passing: Bool = false }

// `unread` is the impossible sentence, if there is one, and all that come after it.
pub data Ramble { team: Text, obeyed: List<Obeyed> = [], unread: List<Text> = [] }

pub fn Ramble.text(self) -> Text {
  (["Team {@team}"] + @obeyed.map(each => each.text) + @unread).join("\n") + "\n"
}

// Tries sentences at random. Few of the impossible ones are kept, or no walk would get far.
pub fn Ramble.random(edit rng: Rng, streets: Streets, team: Str) -> Ramble {
  var ramble = Ramble { team }
  for _ in 0..80 {
    (text, obeyed) = match ramble.obeyed.last() {
      some(last) if rng.below(25) > 0 => try_a_move(edit rng, streets, last.rambler)
      else => try_a_start(edit rng, streets)
    }

    if obeyed is some(sentence) {
      if ramble.unread.is_empty() { ramble.obeyed.push(sentence) } else { ramble.unread.push(text) }
    } else if rng.below(150) == 0 {
      ramble.unread.push(text)
    }
  }

  ramble
}

fn try_a_start(edit rng: Rng, streets: Streets) -> (Text, Obeyed?) {
  first = streets.ways[rng.below(streets.ways.size)].street
  second = streets.ways[rng.below(streets.ways.size)].street
  compass: Int? = if rng.below(5) > 0 { rng.below(8) } else { none }
  text = "Start at {first} and {second}{compass.map(at => " facing {compass_names[at]}") else ""}."
  (text, streets.start(first, second, compass).map(rambler => Obeyed { text, rambler }))
}

fn try_a_move(edit rng: Rng, streets: Streets, from: Rambler) -> (Text, Obeyed?) {
  near = if rng.below(8) > 0 { streets.leaving(from.spot) } else { streets.ways }
  street = near[rng.below(near.size)].street
  opening: Opening = match rng.below(15) {
    0 | 1 => :onward
    2 => :around
    3 | 4 => :onward_on(street)
    5 | 6 => :head(rng.below(8), street)
    7..=11 => :keep(if rng.chance(0.5) { "left" } else { "right" }, street)
    else => :turn(if rng.chance(0.5) { "left" } else { "right" }, street)
  }

  var text = opening.words(), goal: Text? = none, is_passing = false
  if opening is :onward or rng.below(8) > 0 {
    wanted = goals[rng.below(goals.size)]
    is_passing = rng.below(4) == 0
    text += "{if opening is :onward { "" } else { " and continue" }} to {wanted}"
    if is_passing { text += ", just passing through" }
    goal = wanted
  }

  text += "."
  (
    text,
    streets.obey(from, opening, goal)
      .map(((rambler, walked)) => Obeyed { text, rambler, walked, is_passing }),
  )
}
