// The street network: corners, the blocks between them, and the teams' areas.
import ./geometry { Bounds, Compass, Point, Spot, Vector }
import ./spelling { Spelling }
import ./words

pub type StreetId = index of City.streets
pub type CornerId = index of City.corners
pub type BlockId = index of City.blocks

pub table Unit | symbol: Str {
  meters       | "m"
  feet         | "ft"
}

pub data Street { name: Text, corners: List<CornerId> = [] }

// One block, walked in one direction. A block may bend, so the walker's heading as they leave its
// first corner can differ from the one that they arrive with.
pub data Step {
  block: BlockId,
  street: StreetId,
  from: CornerId,
  to: CornerId,
  leaving: Vector,
  arriving: Vector,
}

pub fn Step.reversed(self) -> Step {
  claim (result.block, result.street, result.from, result.to) == (@block, @street, @to, @from)
  claim (result.leaving.x, result.leaving.y) == (-@arriving.x, -@arriving.y)
  claim (result.arriving.x, result.arriving.y) == (-@leaving.x, -@leaving.y)

  Step {
    ..self,
    from: @to,
    to: @from,
    leaving: @arriving.reversed(),
    arriving: @leaving.reversed(),
  }
}

// A place where streets meet, or where one ends or forks.
pub data Corner { point: Point, exits: List<Step> = [] }

pub data Block {
  street: StreetId,
  from: CornerId,
  to: CornerId,
  points: List<Point>,
  length: Int,
  halfway: Spot,
}

pub data Area { name: Text, blocks: List<BlockId> }

pub type City {
  pub unit: Unit = :meters,
  pub readonly streets: List<Street> = [],
  pub readonly corners: List<Corner> = [],
  pub readonly blocks: List<Block> = [],
  pub readonly areas: List<Area> = [],
  pub readonly spelling: Spelling = Spelling.new(),
  streets_by_key: Map<Text, StreetId> = Map(),
  corners_by_point: Map<Point, CornerId> = Map(),
  areas_by_key: Map<Text, Size> = Map(),
}
  // Every exit leaves its own corner along a block, with the headings of that block's points.
  claim every id, corner in @corners {
    every exit in corner.exits { Int(exit.from) == id and is_along_block(@blocks, exit) }
  }

  // A block runs between the points of its two corners, and can be walked from either of them.
  claim every id, block in @blocks { is_joined(@corners, id, block) }

  // A street lists just the corners that it leaves, once each.
  claim every id, street in @streets { lists_its_corners(@corners, id, street) }
  claim every block in @blocks { Int(block.street) < @streets.size }

  // No two corners are at one point.
  claim every id, corner in @corners {
    @corners_by_point.get(corner.point) is some(found) and Int(found) == id
  }
  claim every point, id in @corners_by_point { @corners.get(Int(id))?.point == point }

spec fn is_way(way: Vector, from: Point, to: Point) -> Bool {
  way.x == to.x - from.x and way.y == to.y - from.y
}

spec fn goes_forward(block: Block, step: Step) -> Bool {
  last = block.points.size - 1
  last >= 1
    and (step.from, step.to) == (block.from, block.to)
    and is_way(step.leaving, block.points[0], block.points[1])
    and is_way(step.arriving, block.points[last - 1], block.points[last])
}

spec fn goes_backward(block: Block, step: Step) -> Bool {
  last = block.points.size - 1
  last >= 1
    and (step.from, step.to) == (block.to, block.from)
    and is_way(step.leaving, block.points[last], block.points[last - 1])
    and is_way(step.arriving, block.points[1], block.points[0])
}

pub spec fn is_along_block(blocks: [Block], step: Step) -> Bool {
  blocks.get(Int(step.block)) is some(block)
    and step.street == block.street
    and (goes_forward(block, step) or goes_backward(block, step))
}

spec fn is_joined(corners: [Corner], id: Int, block: Block) -> Bool {
  corners.get(Int(block.from)) is some(first)
    and corners.get(Int(block.to)) is some(last)
    and block.points.first() == first.point
    and block.points.last() == last.point
    and (any exit in first.exits { Int(exit.block) == id and goes_forward(block, exit) })
    and any exit in last.exits { Int(exit.block) == id and goes_backward(block, exit) }
}

pub spec fn is_on(corners: [Corner], corner: CornerId, street: Int) -> Bool {
  corners.get(Int(corner)) is some(place) and any exit in place.exits { Int(exit.street) == street }
}

spec fn lists_its_corners(corners: [Corner], id: Int, street: Street) -> Bool {
  (every corner: CornerId { street.corners.has(corner) == is_on(corners, corner, id) })
    and has_no_repeats(street.corners)
}

spec fn has_no_repeats(corners: [CornerId]) -> Bool {
  every j in 0..corners.size {
    every i in 0..j { corners[i] != corners[j] }
  }
}

pub fn City.new() -> City { City {} }

// Finds a street by the `words.key` of its name.
pub fn City.find_street(self, key: Str) -> StreetId? { @streets_by_key.get(key) }

pub fn City.find_area(self, name: Str) -> read Area? {
  @areas[try @areas_by_key.get(words.key(name))]
}

pub fn City.street_name(self, street: StreetId) -> Str { @streets[street].name }

pub fn City.exits_on(self, corner: CornerId, street: StreetId) -> List<Step> {
  @corners[corner].exits.filter(exit => exit.street == street)
}

pub fn City.exit_count(self, corner: CornerId, street: StreetId) -> Int {
  @corners[corner].exits.count(exit => exit.street == street)
}

// Returns the other streets that `street` meets at this corner.
pub fn City.cross_streets(self, corner: CornerId, street: StreetId) -> List<StreetId> {
  claim every other: StreetId {
    result.has(other) == (other != street and is_on(@corners, corner, Int(other)))
  }

  var found = List<StreetId>()
  for exit in @corners[corner].exits {
    if exit.street != street { found.push_unique(exit.street) }
  }

  found
}

pub fn City.meeting_corners(self, first: StreetId, second: StreetId) -> List<CornerId> {
  claim every corner: CornerId {
    result.has(corner)
      == (first != second
        and is_on(@corners, corner, Int(first))
        and is_on(@corners, corner, Int(second)))
  }

  claim has_no_repeats(result)

  @streets[first].corners.filter(corner => first != second and @exit_count(corner, second) > 0)
}

pub spec fn written_distance(unit: Unit, length: Int) -> [u8] {
  decimal_with_commas(length) + if unit == :meters { " m".bytes } else { " ft".bytes }
}

pub fn City.distance_text(self, length: Int) -> Text {
  claim result == written_distance(@unit, length)

  "{length.with_commas()} {@unit.symbol}"
}

// Names a block as a person would, such as "Alder from First to Second".
pub fn City.block_name(self, id: BlockId) -> Text {
  (from, to) = @end_names(id)
  "{@street_name(@blocks[id].street)} from {from} to {to}"
}

pub fn City.end_names(self, id: BlockId) -> (Text, Text) {
  block = @blocks[id]
  (
    @corner_name(block.from, block.street, block.to),
    @corner_name(block.to, block.street, block.from),
  )
}

// Names a corner for someone who walks to it along `street` from `origin`.
fn City.corner_name(self, corner: CornerId, street: StreetId, origin: CornerId) -> Text {
  if @cross_streets(corner, street).first() is some(other) { return @street_name(other) }
  if @exit_count(corner, street) > 1 { return "its fork" }
  "its {Compass.nearest(@corners[origin].point.to(@corners[corner].point)).name} end"
}

// Returns the street that has this name, and adds it if it's new.
pub fn City.add_street(edit self, name: Str) -> StreetId {
  key = words.key(name)
  if @find_street(key) is some(street) { return street }

  @spelling.add_name(name)
  @streets.push(Street { name })
  added = StreetId.at(@streets, @streets.size - 1)
  @streets_by_key[key] = added
  added
}

fn City.add_corner(edit self, point: Point) -> CornerId {
  claim @corners.get(Int(result))?.point == point and (old @corners).is_prefix_of(@corners)
  claim @blocks == old @blocks and @streets == old @streets

  if @corners_by_point.get(point) is some(corner) { return corner }
  @corners.push(Corner { point })
  added = CornerId.at(@corners, @corners.size - 1)
  @corners_by_point[point] = added
  added
}

// The first and last points are the block's corners, and any others are bends.
pub fn City.add_block(edit self, street: StreetId, points: [Point]) {
  require points.size >= 2

  claim @blocks.size == (old @blocks).size + 1 and @blocks[..@blocks.size - 1] == old @blocks
  claim @blocks.last() is some(added)
    and (added.street, added.points, added.length) == (street, points, length_along(points))

  last = points.size - 1
  from = @add_corner(points[0])
  to = @add_corner(points[last])
  @blocks.push(Block {
    street,
    from,
    to,
    points,
    length: length_along(points),
    halfway: geometry.halfway_along(points),
  })

  forward = Step {
    block: BlockId.at(@blocks, @blocks.size - 1),
    street,
    from,
    to,
    leaving: points[0].to(points[1]),
    arriving: points[last - 1].to(points[last]),
  }

  prove goes_forward(@blocks[@blocks.size - 1], forward)
  prove goes_backward(@blocks[@blocks.size - 1], forward.reversed())
  add_exit(edit @corners, edit @streets, forward)
  add_exit(edit @corners, edit @streets, forward.reversed())
  prove @corners[from].exits.has(forward) and @corners[to].exits.has(forward.reversed())
  prove is_joined(@corners, @blocks.size - 1, @blocks[@blocks.size - 1])
}

fn add_exit(edit corners: List<Corner>, edit streets: List<Street>, step: Step) {
  proved require every id, street in streets { lists_its_corners(corners, id, street) }

  claim corners.size == (old corners).size and streets.size == (old streets).size
  claim Int(step.from) < corners.size and Int(step.street) < streets.size
  claim every id, corner in corners {
    corner.point == (old corners)[id].point
      and corner.exits == (old corners)[id].exits + if id == Int(step.from) { [step] } else { [] }
  }

  claim every id, street in streets { lists_its_corners(corners, id, street) }

  corners[Int(step.from)].exits.push(step)
  streets[Int(step.street)].corners.push_unique(step.from)
}

// Each block is rounded once, here, so that printed distances always add up.
fn length_along(points: [Point]) -> Int {
  geometry.exact_length(points).round().to_int() else panic("coordinates are bounded")
}

// With more than two points the halfway spot is rounded, which mustn't take it off a border.
fn Block.is_in(self, outline: [Point]) -> Bool {
  geometry.encloses(outline, @halfway)
    or (@points.size > 2 and geometry.is_near_edge(outline, @halfway))
}

// An area has the blocks whose halfway spots are inside it or on its edge, so add the blocks first.
pub fn City.add_area(edit self, name: Str, outline: [Point]) {
  bounds = Bounds.of(outline)
  var blocks = List<BlockId>()
  for id: BlockId, block in @blocks {
    // Most blocks are far away, and an outline may have hundreds of edges.
    if bounds.is_near(block.halfway) and block.is_in(outline) { blocks.push(id) }
  }

  @areas_by_key[words.key(name)] = @areas.size
  @areas.push(Area { name, blocks })
}
