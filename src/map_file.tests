import ./fixtures { oddville, riverside }

fn block_names(town: City) -> List<Text> {
  List.filled_by(town.blocks.size, at => town.block_name(city.BlockId.at(town.blocks, at)))
}

test "streets are cut into blocks where they meet, and not where they bend" {
  town = riverside()
  expect town.blocks.size == 29 and town.unit == :meters
  expect block_names(town).last() == "River Road from Dogwood to Cedar"
  expect town.blocks[28].length == 284
}

test "loops and forks are blocks too" {
  names = block_names(oddville())
  expect names.has("Lollipop from Main to its fork") and names.has("Ring from Broadway to Broadway")
}

test "a street may be given in pieces, in any direction" {
  town = parse("street A: 5,0 0,0\nstreet a: 5,0 9,0\r\nstreet B: 9,0 9,9")
  expect block_names(town) == ["A from its west end to B", "B from A to its north end"]
}

test "streets that cross with no shared point are a bridge" {
  expect parse("street A: 0,5 9,5\nstreet B: 5,0 5,9\nstreet C: 9,5 5,9").blocks.size == 3
}

test "a block on the border of two areas is in both" {
  town = riverside()
  [west, east] = town.areas else panic("there are two areas")
  expect (west.blocks.size, east.blocks.size) == (17, 15)
  expect west.blocks.count(block => east.blocks.has(block)) == 3
}

fn areas_of(town: City, street: Str) -> List<Text> {
  id = fixtures.street(town, street)
  town.areas
    .filter(area => area.blocks.any(block => town.blocks[block].street == id))
    .map(area => area.name)
}

test "a long block whose bends are all at one end is in the area that has its halfway spot" {
  town = parse("""
    street Shore: 0,0 10,5 20,0 30,5 40,0 1000,0
    street First: 0,0 0,100
    street Ninth: 1000,0 1000,100
    area West: 0,0 50,100
    area East: 50,0 1000,100
    """)
  expect block_names(town)[0] == "Shore from First to Ninth" and town.blocks[0].length == 1005
  expect areas_of(town, "Shore") == ["East"]
}

test "a block along a bent and slanted border is in both areas" {
  town = parse("""
    street Creek: 0,0 30,70 100,100 130,300
    street Mill: 0,0 50,0
    area West: 0,0 30,70 100,100 130,300 -100,300 -100,0
    area East: 0,0 30,70 100,100 130,300 300,300 300,0
    """)
  expect areas_of(town, "Creek") == ["West", "East"]
}

test "a mistake is reported with its line" {
  cases: List<(Str, Problem)> = [
    ("road C: 0,0 1,1", :unknown_line),
    ("street C 0,0 1,1", :unknown_line),
    ("units miles", :bad_units),
    ("street . : 0,0 1,1", :no_name),
    ("street The End: 0,0 1,1", :reserved_name),
    ("street C: 0,0 1.5,1", :bad_point),
    ("street C: 0,0 100000001,1", :bad_point),
    ("street C: 0,0", :too_few_points),
    ("street C: 0,0 0,0", :repeated_point),
    ("area z: 0,0 1,1", :repeated_area),
    ("area Y: 50,50 60,60", :empty_area),
    ("street C: 0,0 4,0", :overlap),
    ("street A: 20,20 30,30", :cut_off),
    ("street C: 20,20 30,30 30,20 20,20", :cut_off),
  ]

  for (line, problem) in cases {
    _ = parse("street A: 0,0 9,0\nstreet B: 0,0 0,9\narea Z: 0,0 9,9\n{line}") catch e {
      expect e == Error { line_number: 4, problem }
      continue
    }

    panic("{line} was accepted")
  }

  expect parse("# nothing") fails Error { problem: :no_streets, .. }
}

type Small = Int where -1 <= it <= 1

test "every piece of a street ends up in one block" (streets: List<(Small, List<(Small, Small)>)>) {
  var text = "street Base: 0,0 1,2\n", segment_count = 1
  far = geometry.max_coordinate
  for (name, points) in streets {
    listed = points.map(((x, y)) => "{x * far},{y * far}").join(" ")
    line = "street {name}: 0,0 {listed}\n"
    town = parse(text + line) catch _ { continue }
    text += line
    segment_count += points.size
    expect town.blocks.sum(block => block.points.size - 1) == segment_count
  }
}
