// Checks F4 against its rules on random maps, by trying every sentence from every pose.
// This relies on the grammar and the walker, and on none of the code that F4 chooses sentences by.
import random { Rng }
import ./app { App }
import ./city { BlockId, City, Step }
import ./fixtures { town_of }
import ./geometry { side_of }
import ./plan
import ./rambler { Streets, compass_names, street_names }
import ./walk
import ./walker { Leg, Move, Pose }

// Each list takes the place of the rambler's five names.
const name_lists: List<List<Text>> = [
  ["Road to Nowhere", "Road", "Nowhere", "Road to the End", "Nowhere to Road"],
  ["Lewis and Clark", "Lewis", "Clark", "Clark and Lewis", "Lewis Facing West"],
  ["Canal St.", "Canal St. Walk", "Canal St. Turn Around", ".38 (Team)", "The Corner of Canal St"],
  ["Oak", "Oak Just", "Oak and Continue", "Note: Then E\u{301}\x01街,", "Oak and"],
  ["Oak", "Elm", "Oak Passing Through", "Ash", "Elm, Just Passing Through"],
  ["Oak", "Elm", "Oak Passing Through", "Oak Just Passing Through", "The End Passing Through"],
  ["Oak (North)", "Oak", "Oak St. (Turn Around)", "Oak St.", "(Elm)"],
]

// A sentence in all of its wordings, the usual one first.
type Wordings = List<Text>

fn followed_by(beginnings: [Text], endings: [Text]) -> Wordings {
  beginnings.flat_map(beginning => endings.map(ending => "{beginning} {ending}"))
}

fn all_sentences(names: [Text]) -> List<Wordings> {
  var found = List<Wordings>(), turns: List<Text> = ["turn around"]
  aims = ["continue", "turn left", "turn right", "keep left", "keep right"].map(aim => "{aim} on")
  turns += followed_by(aims + compass_names.map(compass => "head {compass} on"), names)
  var leads: List<Wordings> = [["continue to"]]
  for turn in turns {
    found.push([turn])
    leads.push(followed_by([turn], ["and continue to", "and walk to", "continue to", "to"]))
  }

  for lead in leads {
    for goal in names + ["the end", "the fork"] {
      counting = followed_by(lead, [goal])
      found += [counting, followed_by(counting, ["just passing through", "passing through"])]
    }
  }

  for first in names {
    for second in names {
      corner: List<Text> = ["{first} and {second}", "{first} & {second}"]
      start = followed_by(["start at", "start at the corner of"], corner)
      found += [start] + compass_names.map(compass => followed_by(start, ["facing {compass}"]))
    }
  }

  found
}

// `moves` has all that a line can mean on this map, each with a line that means it.
data World { town: City, moves: Map<Move, Text> }

fn World.random(edit rng: Rng, names: [Text]) -> World {
  streets = Streets.random(edit rng)
  var map = streets.map_text()
  for at, name in street_names { map = map.replace("street {name}:", "street  {names[at]}:") }

  // The middle one of three close branches is one-way. Either end of it may be joined to the rest.
  for y in -1..=1 { map += "street {names[0]}: 1000,0 1200,{y}\n" }
  map += "street {names[rng.between(1, 4)]}: 1200,0 1300,-50\n"
  for bridge in ["1000,0 1001,997", "1300,-50 1301,-997"] {
    spot = streets.ways[0].from
    if rng.chance(0.5) {
      map += "street {names[rng.below(5)]}: {bridge} {spot.x},{spot.y}\n"
    }
  }

  if rng.chance(0.5) {
    map += "area A: {50 * rng.below(6)},-100 2000,{50 * rng.between(1, 7)}\n"
  }

  town = town_of(map)
  var moves = Map<Move, Text>()
  for wordings in all_sentences(town.streets.map(street => street.name.replace(".", ""))) {
    for line in wordings {
      teams = plan.teams_of(town, line)
      if teams[0].sentences is [sentence] and sentence.move is not :unreadable(_) {
        moves[sentence.move] = line
        break
      }
    }
  }

  World { town, moves }
}

fn World.legs_from(self, pose: Pose) -> List<(Leg, Text)> {
  @moves.filter_map(
    (move, line) => (walker.follow(@town, pose, move) catch _ { return none }, line)
  )
}

// Returns whether some sentences lead from the pose to count a block that's left, and no other.
fn World.can_count(self, from: Pose, left: Set<BlockId>, may_start: Bool) -> Bool {
  var seen = Set.of([from]), pending: List<Pose> = [from]
  while not left.is_empty() and pending.pop() is some(pose) {
    for (leg, _) in @legs_from(pose) {
      if leg.purpose is :counting and leg.steps.size > 0 {
        if leg.steps.all(step => left.has(step.block)) { return true }
      } else if (may_start or leg.pose is not :started(..)) and seen.add(leg.pose) {
        pending.push(leg.pose)
      }
    }
  }

  false
}

fn World.random_walk(self, edit rng: Rng) -> Text {
  var text = "", pose = Pose.nowhere
  for _ in 0..rng.below(5) {
    options = @legs_from(pose)
    (leg, line) = rng.choice(options) else break
    (text, pose) = ("{text}\n{line}", leg.pose)
  }

  text
}

fn expect_the_rules(seed: Int, names: [Text]) {
  var rng = random.new(seed)
  world = World.random(edit rng, names)
  (own, other) = ("Team A{world.random_walk(edit rng)}", "\n\nTeam B{world.random_walk(edit rng)}")
  before = App.new(world.town, own + other)
  var after = copy before
  after.finish_walk()
  expect after.text().starts_with(own) and after.text().ends_with(other)
  expect after.teams.value[1].walk == before.teams.value[1].walk

  (done, legs) = (before.teams.value[0].walk.legs, after.teams.value[0].walk.legs)
  expect after.teams.value[0].stop() is none and legs[..done.size] == done

  var left = Set.of(before.missed_blocks()), passed = Set<BlockId>()
  for at in done.size..legs.size {
    pose = walk.pose_after(legs[..at])
    if legs[at].pose is :started(..) { expect not world.can_count(pose, left, may_start: false) }
    world.expect_no_longer_sentence(pose, legs[at..])
    for step in legs[at].steps {
      if legs[at].purpose is :passing {
        passed.add(step.block)
        continue
      }

      // NOTES.md has the exception to counting a block the first time that it's walked.
      expect left.swap_remove(step.block)
      expect not passed.has(step.block) or names.has("Oak Passing Through")
    }
  }

  expect not world.can_count(after.teams.value[0].walk.end(), left, may_start: true)
  expect Set.of(after.missed_blocks()) == left

  added = after.teams.value[0].sentences[done.size..].map(sentence => sentence.move)
  world.expect_turns_to_be_named(before.teams.value[0].walk.end(), added, legs[done.size..])
}

// Returns whether someone who goes straight on after this step is sure to be on another street.
fn World.misleads(self, step: Step) -> Bool {
  ahead =
    @town.corners[step.to].exits.filter(exit => side_of(step.arriving, exit.leaving) is :ahead)
  ahead.size > 0 and ahead.all(exit => exit.street != step.street)
}

// Returns whether a sentence sets off along the walker's street at such a corner, and names no
// turn.
fn World.opens_with_unspoken_turn(self, pose: Pose, move: Move) -> Bool {
  :face(course) | :walk(course, _, _) = move else return false
  match pose {
    :arrived(step) => (course is :onward or course == :onward_on(step.street)) and @misleads(step)
    :turned(step) => course is :around and @misleads(step.reversed())
    :nowhere | :started(..) => false
  }
}

fn World.spoken_legs_from(self, pose: Pose) -> List<Leg> {
  @moves.filter_map((move, _) => {
    if @opens_with_unspoken_turn(pose, move) { return none }
    walker.follow(@town, pose, move) catch _ { return none }
  })
}

// Returns whether any sentences set off as this leg does, with no unspoken turn.
fn World.can_speak(self, from: Pose, wanted: Leg) -> Bool {
  var seen = Set.of([from]), pending: List<Pose> = [from]
  while pending.pop() is some(pose) {
    for leg in @spoken_legs_from(pose) {
      if leg.steps.first() == wanted.steps[0] and leg.purpose == wanted.purpose { return true }
      if leg.pose is :turned(_) and seen.add(leg.pose) { pending.push(leg.pose) }
    }
  }

  false
}

// The harm: the volunteers go straight on, while the trace turns with the street.
fn World.expect_turns_to_be_named(self, from: Pose, moves: [Move], legs: [Leg]) {
  var pose = from, before_turns = from, is_unspoken = false
  for at, leg in legs {
    if @opens_with_unspoken_turn(pose, moves[at]) { is_unspoken = true }
    pose = leg.pose
    if pose is :turned(_) { continue }
    expect not (is_unspoken and @can_speak(before_turns, leg))
    (before_turns, is_unspoken) = (pose, false)

    // A sentence may go past such a corner only if none can end there.
    for step in leg.steps.filter(each => pose != :arrived(each) and @misleads(each)) {
      ending = Leg { steps: [step], purpose: leg.purpose, pose: :arrived(step) }
      expect not @spoken_legs_from(:turned(step)).has(ending)
    }
  }
}

// Expects that no one sentence does the work of the first two or more legs, and names their turns.
fn World.expect_no_longer_sentence(self, pose: Pose, legs: [Leg]) {
  possible = @spoken_legs_from(pose)
  var steps = copy legs[0].steps
  for leg in legs[1..] {
    if legs[0].pose is :started(..) or leg.pose is :started(..) { return }
    if steps.size > 0 and leg.steps.size > 0 and leg.purpose != legs[0].purpose { return }
    if steps.last() is some(last) and @misleads(last) { return }
    steps += leg.steps
    expect not possible.has(Leg { ..leg, steps })
    if legs[0].steps.is_empty() { return }
  }
}

test "F4 keeps its rules on winding streets" (seed: Int) { expect_the_rules(seed, street_names) }

test "F4 keeps its rules whatever the streets are called" (seed: Int) {
  set_time_limit(120s)
  for names in name_lists { expect_the_rules(seed, names) }
}

test "F4 keeps its rules where no sentence can name a turn on the spot" {
  expect_the_rules(-857, name_lists[0])
}
