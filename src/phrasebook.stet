// Finds sentences that take a walker along given blocks. This is the walker's job in reverse.
import ./city { City, Step, StreetId }
import ./geometry { Compass, Vector }
import ./walker { Course, Goal, Move, Pose, Purpose, exit_for }
import ./wording

// This remembers each move's line, since finding one means reading it back.
pub type Phrasebook { pub readonly town: read City, lines: Map<Move, Text?> = Map() }

pub fn Phrasebook.new(town: City) -> Phrasebook { Phrasebook { town } }

fn Phrasebook.line(edit self, move: Move) -> Text? {
  town = @town
  @lines.get_or_insert_by(move, () => wording.line_for(town, move))
}

// Returns the fewest steps, from `first` on, that a sentence can walk. That's just the one, unless
// no sentence can name the corner that it comes to.
pub fn Phrasebook.shortest_walk(edit self, first: Step, purpose: Purpose) -> List<Step>? {
  if @can_stop_after(first, purpose) { return [first] }
  route = walker.route_from(@town, first)
  route[..(try route.find_where(step => @can_stop_after(step, purpose))) + 1]
}

fn Phrasebook.can_stop_after(edit self, step: Step, purpose: Purpose) -> Bool {
  walker.goals_after(@town, step).any(goal => @line(:walk(:onward, goal, purpose)) is not none)
}

// Returns whether "Head" puts a walker on this step, which it does whichever way they're facing.
pub fn Phrasebook.can_head_onto(edit self, step: Step) -> Bool {
  Compass.all.any(compass => {
    course = Course.head(compass, step.street)
    compass.describes(step.leaving)
      and exit_for(@town, :started(step.from, none), course) == step
      and @line(:face(course)) is not none
  })
}

// One sentence that walks `step_count` steps, after any turns on the spot that it needs.
pub data Instruction { lines: List<Text>, step_count: Size }

// Returns an instruction that walks as many of these steps as any can, in as few lines as it can.
pub fn Phrasebook.instruction(
  edit self,
  pose: Pose,
  steps: [Step],
  purpose: Purpose,
) -> Instruction? {
  @instruction_using(pose, steps, purpose, (_, _) => true)
}

// The same, where a course may be taken from a pose only if it `is_allowed` there.
pub fn Phrasebook.instruction_using(
  edit self,
  pose: Pose,
  steps: [Step],
  purpose: Purpose,
  is_allowed: fn(Pose, Course) -> Bool,
) -> Instruction? {
  for last, goals in reverse goals_along(@town, steps) {
    lines = @lines_to(pose, steps[0], goals, purpose, is_allowed) else continue
    return Instruction { lines, step_count: last + 1 }
  }

  none
}

// Returns the goals that are first met after each step, for as long as the steps follow a street.
fn goals_along(town: City, steps: [Step]) -> List<List<Goal>> {
  var found = List<List<Goal>>(), met = Set<Goal>(), walked = Set<city.BlockId>()
  for at, step in steps {
    if not walked.add(step.block) { break }
    if at > 0 and exit_for(town, :arrived(steps[at - 1]), :onward) != step { break }
    found.push(walker.goals_after(town, step).filter(goal => met.add(goal)))
  }

  found
}

// Each turn on the spot gives the walker a new heading, from which other exits can be told apart.
fn Phrasebook.lines_to(
  edit self,
  from: Pose,
  first: Step,
  goals: [Goal],
  purpose: Purpose,
  is_allowed: fn(Pose, Course) -> Bool,
) -> List<Text>? {
  town = @town
  var poses: List<(Pose, List<Text>)> = [(from, [])], done = 0
  while done < poses.size {
    (pose, turns) = copy poses[done]
    for course in courses_on(first.street, first.leaving) {
      if exit_for(town, pose, course) != first or not is_allowed(pose, course) { continue }
      for goal in goals {
        if @line(:walk(course, goal, purpose)) is some(line) { return turns + [line] }
      }
    }

    for exit in town.corners[try pose.corner()].exits {
      if poses.any(((known, _)) => known == :turned(exit)) { continue }
      for course in courses_on(exit.street, exit.leaving) {
        if exit_for(town, pose, course) != exit or not is_allowed(pose, course) { continue }
        line = @line(:face(course)) else continue
        poses.push((:turned(exit), turns + [line]))
        break
      }
    }

    done += 1
  }

  none
}

// Returns every course that might lead this way along the street, the plainest first.
fn courses_on(street: StreetId, way: Vector) -> List<Course> {
  relative: List<Course> = [
    :turn(:left, street),
    :turn(:right, street),
    :onward,
    :around,
    :onward_on(street),
    :keep(:left, street),
    :keep(:right, street),
  ]
  relative + compass_points(way).map(compass => Course.head(compass, street))
}

// The one that's nearest to `way` comes first.
fn compass_points(way: Vector) -> List<Compass> {
  nearest = Compass.nearest(way)
  Compass.all.sorted_by(compass => compass != nearest)
}

pub data Start { line: Text, pose: Pose }

// Returns a "Start at" after which some instruction sets off along these steps.
pub fn Phrasebook.start_for(edit self, steps: [Step], purpose: Purpose) -> Start? {
  pairs = pairs_that_name(@town, steps[0])
  facings: List<Compass?> = compass_points(steps[0].leaving).map(compass => some(compass))
  for facing in facings + [none] {
    pose = Pose.started(steps[0].from, facing)
    for (first, second) in pairs {
      line = @line(:start(first, second, facing)) else continue
      if @instruction(pose, steps, purpose) is none { break }
      return Start { line, pose }
    }
  }

  none
}

// Returns the pairs of streets that meet only where this step begins. Its own street comes first.
fn pairs_that_name(town: City, step: Step) -> List<(StreetId, StreetId)> {
  streets = [step.street] + town.cross_streets(step.from, step.street)
  streets
    .flat_map(first => streets.map(second => (first, second)))
    .filter(((first, second)) => town.meeting_corners(first, second).size == 1)
}
