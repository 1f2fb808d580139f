// Hook leaves Main to the north, and bends east to a dead end.
fn hook_town() -> City {
  var town = City.new()
  main_street = town.add_street("Main")
  hook = town.add_street("Hook")
  town.add_block(main_street, [Point { x: 0, y: 0 }, Point { x: 100, y: 0 }])
  town.add_block(hook, [Point { x: 100, y: 0 }, Point { x: 100, y: 30 }, Point { x: 300, y: 30 }])
  town
}

test "a block is named by its corners and measured along its bends" {
  town = hook_town()
  expect town.block_name(BlockId.at(town.blocks, 0)) == "Main from its west end to Hook"
  expect town.block_name(BlockId.at(town.blocks, 1)) == "Hook from Main to its east end"
  expect town.blocks.map(block => block.length) == [100, 230]
}

test "a walker leaves and arrives with the headings of a block's ends" {
  town = hook_town()
  [back] = town.corners[2].exits else panic("a dead end has one exit")
  expect Compass.nearest(back.leaving) == :west and Compass.nearest(back.arriving) == :south
}

test "a street is found whatever its case" {
  var town = hook_town()
  expect town.add_street("MAIN") == town.find_street(words.key("main")) and town.streets.size == 2
}

type Near = Int where -10_000 <= it <= 10_000

test "a block's length is the nearest whole number to the sum of its pieces" (
  first: (Near, Near),
  bends: List<(Near, Near)>,
  last: (Near, Near),
) {
  points = ([first] + bends + [last]).map(((x, y)) => Point { x, y })

  // Each piece is measured in hundred-thousandths and rounded down, with no floats.
  var least = 0
  for index in 1..points.size {
    (east, north) = (points[index].x - points[index - 1].x, points[index].y - points[index - 1].y)
    least += ((east * east + north * north) * 10_000_000_000).isqrt()
  }

  expect least - 50_000 <= length_along(points) * 100_000 <= least + points.size + 50_000
}
