import ./fixtures { at_the_fork, oddville, parkway, riverside, town_of, trident }
import ./plan
import ./walker { Leg }

fn legs_of(town: City, text: Str) -> List<Leg> {
  teams = plan.teams_of(town, text)
  expect teams[0].stop() is none
  teams[0].walk.legs
}

// Returns the first instruction for the blocks that `walk` takes after `before`.
fn retold(town: City, before: Str, walk: Str) -> Text? {
  done = legs_of(town, before)
  steps = legs_of(town, "{before} {walk}")[done.size..].flat_map(leg => leg.steps)
  var book = Phrasebook.new(town)
  (try book.instruction(done[done.size - 1].pose, steps, :counting)).lines.join(" ")
}

test "blocks in a row along one street are one sentence" {
  expect retold(
    riverside(),
    "Start at Alder and First facing south.",
    "Head east on Alder to Second. Continue to Third. Turn left on Third to Birch.",
  ) == "Turn left on Alder and continue to Third."
}

test "a sentence stops short if its goal would be met earlier, and not if it goes further" {
  (start, walk) = ("Start at Main and Lollipop facing west.", "Continue to Crescent. ".repeat(2))
  expect retold(oddville(), start, walk) == "Continue to Crescent."
  expect retold(oddville(), start, "{walk}Continue to the end.") == "Continue to the end."
}

test "a narrow fork is taken by keeping left or right" {
  sentence = "Keep {each("left", "right")} on Park and continue to Ninth."
  expect retold(parkway(), at_the_fork, sentence) == sentence
}

test "the walker turns on the spot if no one sentence can pick the branch" {
  town = town_of("""
    street First: 0,-100 0,0
    street Gate: 0,-100 50,-100
    street Park: 200,5 0,0 200,15
    street Elm: 0,0 200,50
    """)
  walk = "Turn right on Elm. Keep right on Park and continue to the end."
  expect retold(town, "Start at First and Gate facing north. Continue to Park.", walk) == walk
}

test "nothing leads onto the middle one of three close branches" {
  town = trident()
  pose = legs_of(town, at_the_fork)[1].pose
  exits = town.corners[pose.corner() else panic("the walk has begun")].exits
  var book = Phrasebook.new(town)
  for exit in exits {
    is_middle = exit.leaving == Vector { x: 200, y: 0 }
    expect (book.instruction(pose, [exit], :counting) is none) == is_middle
    expect book.can_head_onto(exit) == (exit.leaving.x < 0)
  }
}

test "a start faces its first block, and needs two streets that meet only there" {
  town = oddville()
  steps = legs_of(town, "Start at Lollipop and Main. Head west on Main to the end.")[1].steps
  var book = Phrasebook.new(town)
  expect book.start_for(steps, :counting)?.line == "Start at Main and Lollipop facing west."
  expect book.start_for(steps[1..], :counting) is none
}

test "the shortest walk goes past a corner that can't be named" {
  town = town_of("""
    street Main: 0,0 100,0 200,0
    street Oak: 0,0 0,100
    street Oak Passing Through: 100,0 100,100
    """)
  steps = legs_of(town, "Start at Main and Oak. Head east on Main to the end.")[1].steps
  var book = Phrasebook.new(town)
  expect book.shortest_walk(steps[0], :counting) == steps
  expect book.shortest_walk(steps[0], :passing) == steps[..1]
}
