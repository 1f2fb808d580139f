import ./fixtures { oddville, riverside, street }

fn start(town: City, first: Str, second: Str, facing: Compass?) -> Pose {
  follow(town, :nowhere, :start(street(town, first), street(town, second), facing)).pose
}

fn walked(town: City, pose: Pose, course: Course, goal: Goal) -> List<Text> {
  follow(town, pose, :walk(course, goal, :counting)).steps.map(step => town.block_name(step.block))
}

test "the same left turn goes west for one walker and east for another" {
  town = riverside()
  left = Course.turn(:left, street(town, "Birch"))
  expect walked(town, start(town, "Birch", "Second", :north), left, :end)
    == ["Birch from First to Second"]
  expect walked(town, start(town, "Birch", "Second", :south), left, :street(street(town, "Fourth")))
    == ["Birch from Second to Third", "Birch from Third to Fourth"]
}

test "the heading after a curve is the one at its end" {
  town = riverside()
  along_river = Move.walk(:head(:east, street(town, "River Road")), :end, :counting)
  pose = follow(town, start(town, "Dogwood", "Third", none), along_river).pose
  expect walked(town, pose, :turn(:right, street(town, "Cedar")), :end).size == 4

  // The road arrives 29 degrees off Fifth's line, which is just enough for a turn.
  expect walked(town, pose, :turn(:right, street(town, "Fifth")), :end).size == 2
}

test "where a street changes its name, the new one has to be named" {
  town = oddville()
  pose = follow(town, start(town, "Main", "Vee", :east), :walk(:onward, :end, :counting)).pose
  expect choose_exit(town, pose, :onward) fails :no_clear_way
  expect walked(town, pose, :onward_on(street(town, "Broadway")), :end)
    == ["Broadway from Main to Ring"]
}

test "impossible moves are refused" {
  town = riverside()
  (alder, cedar) = (street(town, "Alder"), street(town, "Cedar"))
  pose = start(town, "Alder", "First", :north)
  expect choose_exit(town, pose, :turn(:left, alder)) fails :wrong_way(..)
  expect choose_exit(town, pose, :head(:west, alder)) fails :wrong_way(..)
  expect choose_exit(town, pose, :turn(:right, cedar)) fails :not_here(_)
  expect choose_exit(town, pose, :around) fails :no_clear_way
  expect walked(town, pose, :onward, :street(alder)) fails :out_of_reach(..)
  expect choose_exit(town, :nowhere, :onward) fails :not_started
  expect choose_exit(
    town,
    start(town, "Alder", "First", none),
    :turn(:right, alder),
  ) fails :no_heading
  expect start(town, "Alder", "Cedar", none) fails :never_meet(..)
  expect start(town, "Alder", "Alder", none) fails :never_meet(..)
}

test "a move that could mean two things is refused" {
  town = oddville()
  vee = street(town, "Vee")
  pose = start(town, "Main", "Vee", :east)
  expect start(town, "Main", "Crescent", none) fails :meet_again(..)
  expect choose_exit(town, pose, :turn(:left, vee)) fails :two_ways(..)
  expect choose_exit(town, pose, :head(:north, vee)) fails :two_ways(..)
  expect walked(town, pose, :head(:northeast, vee), :end) == ["Vee from Main to its northeast end"]
}

test "a ring is walked once around, and has no end" {
  town = oddville()
  pose = start(town, "Broadway", "Ring", :north)
  expect walked(town, pose, :onward, :street(street(town, "Broadway"))).size == 1
  expect walked(town, pose, :onward, :end) fails :out_of_reach(..)
}

test "at a fork the walker needs a side, or can turn around" {
  town = oddville()
  pose =
    follow(town, start(town, "Main", "Lollipop", :north), :walk(:onward, :fork, :counting)).pose
  expect choose_exit(town, pose, :onward) fails :no_clear_way
  expect walked(town, pose, :turn(:left, street(town, "Lollipop")), :fork)
    == ["Lollipop from its fork to its fork"]
  expect walked(town, pose, :around, :end) == ["Lollipop from Main to its fork"]
}

test "of two branches that go north, \"Head north\" takes the plainly nearer" {
  (east, west) = each((10, -50), (50, -10), (30, -35))
  town = fixtures.town_of("street Main: 0,0 100,0\nstreet Vee: {east},100 0,0 {west},100")
  (pose, north) = (start(town, "Main", "Vee", none), Course.head(:north, street(town, "Vee")))
  if east == 30 {
    expect choose_exit(town, pose, north) fails :two_ways(..)
  } else {
    expect choose_exit(town, pose, north).leaving.x.abs() == 10
  }
}

test "of three branches, the outer ones are kept to, however close they are and however drawn" {
  (east, north) = each((1, 0), (0, 1), (-1, 0), (0, -1), (1, 1), (-1, 1), (-1, -1), (1, -1))
  var text = "street Main: {-east},{-north} 0,0\n"

  // Each branch ends a few paces to the walker's left, after nearly as many forward as can be.
  for paces in each([1, 0, -1], [0, -1, 1], [-1, 1, 0]) {
    text += "street Fan: 0,0 {99_000_000 * east - paces * north},{99_000_000 * north + paces * east}\n"
  }

  town = fixtures.town_of(text)
  facing = Compass.nearest(Vector { x: east, y: north })
  (hand, paces) = each((Hand.left, 1), (Hand.right, -1))
  way = choose_exit(
    town,
    start(town, "Main", "Fan", facing),
    :keep(hand, street(town, "Fan")),
  ).leaving
  expect (way.x, way.y) == (99_000_000 * east - paces * north, 99_000_000 * north + paces * east)
}
