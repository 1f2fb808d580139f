// One walker: where they stand, and what one sentence of directions makes them do.
import ./city { BlockId, City, CornerId, Step, StreetId }
import ./geometry { Compass, Hand, Side, Vector, side_of }
import ./meaning

// Which way to leave a corner.
pub type Course =
  | onward                   // "continue"
  | around                   // "turn around"
  | onward_on(StreetId)      // "continue on Alder"
  | turn(Side, StreetId)     // "turn left on Alder"
  | keep(Hand, StreetId)     // "keep left on Alder"
  | head(Compass, StreetId)  // "head north on Alder"

// Where to stop walking.
pub type Goal = street(StreetId) | end | fork

pub type Purpose = counting | passing

// What a sentence means.
pub type Move =
  | start(StreetId, StreetId, Compass?)
  | face(Course)
  | walk(Course, Goal, Purpose)
  | note
  | unreadable(reason: Text)

pub type Pose =
  | nowhere
  | started(CornerId, Compass?)
  | turned(Step)   // about to take this step
  | arrived(Step)  // having just taken this step

pub fn Pose.corner(self) -> CornerId? {
  match self {
    :nowhere => none
    :started(corner, _) => corner
    :turned(step) => step.from
    :arrived(step) => step.to
  }
}

pub fn Pose.heading(self) -> Vector? {
  match self {
    :nowhere => none
    :started(_, facing) => (try facing).vector()
    :turned(step) => step.leaving
    :arrived(step) => step.arriving
  }
}

// What one sentence walks, and how it leaves the walker.
pub data Leg { steps: List<Step> = [], purpose: Purpose = :counting, pose: Pose }

pub fn length_of(town: City, steps: [Step]) -> Int {
  claim result == meaning.distance(town, steps)

  steps.sum(step => town.blocks[step.block].length)
}

// Why a sentence can't be followed.
pub type Refusal =
  | unreadable(reason: Text)
  | not_started
  | never_meet(StreetId, StreetId)
  | meet_again(StreetId, StreetId)
  | no_heading
  | not_here(StreetId)
  | wrong_way(StreetId, wanted: Text)
  | two_ways(StreetId, wanted: Text)
  | no_clear_way
  | out_of_reach(StreetId, Goal)

pub fn follow(town: City, pose: Pose, move: Move) -> Leg {
  // Only a sentence that says to walk takes any steps, and it does so for the purpose that it
  // gives.
  claim if succeeds {
    if move is :walk(_, _, purpose) { result.purpose == purpose } else { result.steps.is_empty() }
  }

  // A walk leaves the walker at the end of its last block, facing the way that they came in. The
  // next claim doesn't cover this, since meaning.stet takes a pose's corner and heading on trust.
  claim if succeeds and move is :walk(..) {
    result.steps.size > 0
      and result.pose.corner() == result.steps[result.steps.size - 1].to
      and result.pose.heading() == result.steps[result.steps.size - 1].arriving
  }

  // It sets off on its course, keeps to its street, and stops at the first corner that's its goal.
  // It's refused only if no route leads there.
  claim if move is :walk(course, goal, _) {
    if succeeds {
      meaning.sets_off(town, pose, course, result.steps[0])
        and meaning.is_route_to(town, result.steps[0], goal, result.steps)
        and result.pose == :arrived(result.steps[result.steps.size - 1])
    } else {
      every first: Step {
        if meaning.sets_off(town, pose, course, first) {
          every steps: List<Step> { not meaning.is_route_to(town, first, goal, steps) }
        }
      }
    }
  }

  claim if succeeds and move is :face(course) {
    result.pose == :turned(choose_exit(town, pose, course))
      and result.pose.heading() == choose_exit(town, pose, course).leaving
  }

  // The harm: a block is counted though the volunteers can't get to it from where they are.
  claim if succeeds and meaning.is_on_map(town, pose) {
    meaning.has_no_jump(town, pose, result.steps)
      and meaning.is_on_map(town, result.pose)
      and if move is :face(_) { result.pose.corner() == pose.corner() }
  }

  // A start works just when its streets meet at one corner, and puts the walker there.
  claim if move is :start(first, second, facing) {
    if succeeds {
      result.pose.corner() is some(corner)
        and result.pose == :started(corner, facing)
        and result.pose.heading() == facing?.vector()
        and meaning.meet_only_at(town, corner, first, second)
    } else {
      every corner: CornerId { not meaning.meet_only_at(town, corner, first, second) }
    }
  }

  claim if move is :face(course) { succeeds == (choose_exit(town, pose, course) succeeds) }
  claim if move is :note { succeeds and result.pose == pose }
  claim if move is :unreadable(_) { fails }

  match move {
    :unreadable(reason) => fail Refusal.unreadable(reason)
    :note => Leg { pose }
    :start(first, second, facing) => Leg {
      pose: :started(find_corner(town, first, second), facing),
    }
    :face(course) => {
      exit = choose_exit(town, pose, course)
      proof meaning.sets_off_from_here(town, pose, course, exit)
      Leg { pose: :turned(exit) }
    }
    :walk(course, goal, purpose) => {
      exit = choose_exit(town, pose, course)
      steps = steps_to(town, exit, goal)

      // The first step leaves the walker's corner.
      proof meaning.sets_off_from_here(town, pose, course, exit)

      // Each of the others leaves the end of the one before.
      proof meaning.route_has_no_jump(town, exit, steps)
      Leg { steps, purpose, pose: :arrived(steps[steps.size - 1]) }
    }
  }
}

fn find_corner(town: City, first: StreetId, second: StreetId) -> CornerId {
  claim if succeeds { meaning.meet_only_at(town, result, first, second) }
  claim if fails {
    every corner: CornerId { not meaning.meet_only_at(town, corner, first, second) }
  }

  corners = town.meeting_corners(first, second)
  prove if corners.size > 1 {
    corners[0] != corners[1] and corners.has(corners[0]) and corners.has(corners[1])
  }

  match corners {
    [] => fail Refusal.never_meet(first, second)
    [corner] => corner
    else => fail Refusal.meet_again(first, second)
  }
}

// Returns the first step on this course.
pub fn choose_exit(town: City, pose: Pose, course: Course) -> Step {
  // Every course takes the way that it means, and is refused only if it means none.
  claim every exit: Step {
    meaning.sets_off(town, pose, course, exit) == (succeeds and result == exit)
  }

  corner = pose.corner() else fail Refusal.not_started
  exits = town.corners[corner].exits
  match course {
    :onward => way_onward(town, pose) else fail Refusal.no_clear_way
    :around => way_back(town, pose) else fail Refusal.no_clear_way
    :onward_on(street) if way_onward(town, pose) is some(step) and step.street == street => step
    :onward_on(street) => exit_to_side(exits, pose.heading(), :ahead, street)
    :turn(side, street) => exit_to_side(exits, pose.heading(), side, street)
    :keep(hand, street) => exit_at_fork(exits, pose.heading(), hand, street)
    :head(compass, street) => exit_by_compass(exits, compass, street)
  }
}

// The same, but none if the course is refused.
pub fn exit_for(town: City, pose: Pose, course: Course) -> Step? {
  choose_exit(town, pose, course) catch _ { return none }
}

// Returns the exits of any street that are straight ahead of the walker.
pub fn exits_ahead(town: City, pose: Pose) -> List<Step> {
  (some(corner), some(heading)) = (pose.corner(), pose.heading()) else return []
  town.corners[corner].exits.filter(exit => side_of(heading, exit.leaving) == :ahead)
}

fn exit_to_side(exits: [Step], heading: Vector?, side: Side, street: StreetId) -> Step {
  claim every exit: Step {
    (heading is some(facing) and meaning.is_only_way_on(exits, street, facing, side, exit))
      == (succeeds and result == exit)
  }

  if not exits.any(exit => exit.street == street) { fail Refusal.not_here(street) }
  facing = heading else fail Refusal.no_heading
  match exits.filter(exit => exit.street == street and side_of(facing, exit.leaving) == side) {
    [] => fail Refusal.wrong_way(street, side.words)
    [exit] => exit
    else => fail Refusal.two_ways(street, side.words)
  }
}

fn exit_at_fork(exits: [Step], heading: Vector?, hand: Hand, street: StreetId) -> Step {
  claim every exit: Step {
    (heading is some(facing) and meaning.is_outermost_way(exits, street, facing, hand, exit))
      == (succeeds and result == exit)
  }

  if not exits.any(exit => exit.street == street) { fail Refusal.not_here(street) }
  facing = heading else fail Refusal.no_heading
  ways = exits.filter(exit => exit.street == street and side_of(facing, exit.leaving) == :ahead)
  if ways.size < 2 { fail Refusal.wrong_way(street, "straight ahead in two ways") }

  prove every way in exits {
    meaning.is_outermost_way(exits, street, facing, hand, way)
      == (ways.has(way) and is_furthest(ways, hand, way))
  }

  // There's a tie only if two ways leave in one direction, which a map file can't say.
  ways.first_where(way => is_furthest(ways, hand, way))
    else fail Refusal.two_ways(street, hand.name)
}

fn is_furthest(ways: [Step], hand: Hand, way: Step) -> Bool {
  ways.all(other => other == way or hand.prefers(way.leaving, other.leaving))
}

fn exit_by_compass(exits: [Step], compass: Compass, street: StreetId) -> Step {
  claim every exit: Step {
    meaning.is_nearest_way(exits, street, compass, exit) == (succeeds and result == exit)
  }

  if not exits.any(exit => exit.street == street) { fail Refusal.not_here(street) }
  ways = exits.filter(exit => exit.street == street and compass.describes(exit.leaving))
  proof meaning.one_way_is_nearest(exits, street, compass)
  prove every way in exits {
    meaning.is_nearest_way(exits, street, compass, way)
      == (ways.has(way) and is_plain_choice(ways, compass, way))
  }

  if ways.is_empty() { fail Refusal.wrong_way(street, compass.name) }

  // A walker can't measure angles, so the nearest way has to be the plain choice.
  ways.first_where(way => is_plain_choice(ways, compass, way))
    else fail Refusal.two_ways(street, compass.name)
}

// No way is plainly nearer than itself, so that has to be the only one that rivals it.
fn is_plain_choice(ways: [Step], compass: Compass, way: Step) -> Bool {
  ways.count(other => not compass.is_plainly_nearer(way.leaving, other.leaving)) == 1
}

fn way_onward(town: City, pose: Pose) -> Step? {
  claim every exit: Step { meaning.goes_onward(town, pose, exit) == (result == exit) }

  match pose {
    :nowhere => none
    :started(corner, _) => only_exit(town.corners[corner].exits, try pose.heading(), :ahead)
    :turned(step) => step
    :arrived(step) => step_after(town, step)
  }
}

fn way_back(town: City, pose: Pose) -> Step? {
  claim every exit: Step { meaning.goes_back(town, pose, exit) == (result == exit) }

  match pose {
    :nowhere => none
    :started(corner, _) => only_exit(town.corners[corner].exits, try pose.heading(), :behind)
    :turned(step) => step_after(town, step.reversed())
    :arrived(step) => step.reversed()
  }
}

fn only_exit(exits: [Step], heading: Vector, side: Side) -> Step? {
  claim every exit: Step {
    meaning.is_only_way(exits, heading, side, exit) == (result == exit)
  }

  [only] = exits.filter(exit => side_of(heading, exit.leaving) == side) else return none
  only
}

// A street is followed wherever it bends. Where it forks, it's only followed straight ahead.
fn step_after(town: City, step: Step) -> Step? {
  claim every next: Step { meaning.leads_to(town, step, next) == (result == next) }

  ways = town.exits_on(step.to, step.street).filter(exit => exit != step.reversed())
  if ways is [only] { only } else { only_exit(ways, step.arriving, :ahead) }
}

// Returns the steps along a street, until it ends, forks or comes back to a block that it has had.
pub fn route_from(town: City, first: Step) -> List<Step> {
  claim meaning.is_whole_route(town, first, result)

  var route: List<Step> = [first], seen = Set.of([first.block]), latest = first
  while step_after(town, latest) is some(next) and not seen.has(next.block) {
    invariant route.size > 0 and route[0] == first and route[route.size - 1] == latest
    invariant meaning.is_route(town, first, route)
    invariant every block: BlockId {
      seen.has(block) == any step in route { step.block == block }
    }

    seen.add(next.block)
    route.push(next)
    latest = next
  }

  route
}

// Returns the goals at which a walker who takes this step would stop.
pub fn goals_after(town: City, step: Step) -> List<Goal> {
  claim every goal: Goal { result.has(goal) == meaning.is_at(town, step, goal) }

  var goals = town.cross_streets(step.to, step.street).map(street => Goal.street(street))
  ways = town.exit_count(step.to, step.street)
  if ways == 1 { goals.push(:end) }
  if ways > 2 { goals.push(:fork) }
  goals
}

fn steps_to(town: City, first: Step, goal: Goal) -> List<Step> {
  claim if succeeds { meaning.is_route_to(town, first, goal, result) }
  claim if fails {
    every steps: List<Step> { not meaning.is_route_to(town, first, goal, steps) }
  }

  route = route_from(town, first)
  proof meaning.passes_every_goal(town, first, route)
  last = route.find_where(step => goals_after(town, step).has(goal))
    else fail Refusal.out_of_reach(first.street, goal)
  route[..last + 1]
}

pub fn Goal.words(self, town: City) -> Text {
  match self {
    :street(street) => town.street_name(street)
    :end => "the end"
    :fork => "the fork"
  }
}
