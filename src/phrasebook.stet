// Finds sentences that take a walker along given blocks. This is the walker's job in reverse.
import ./city { City, Step, StreetId }
import ./geometry { Compass, Vector, side_of }
import ./walker { Course, Goal, Move, Pose, Purpose }
import ./wording

// This remembers each move's line, since finding one means reading it back.
pub type Phrasebook { town: read City, lines: Map<Move, Text?> = Map() }

pub fn Phrasebook.new(town: City) -> Phrasebook { Phrasebook { town } }

fn Phrasebook.line(edit self, move: Move) -> Text? {
  town = @town
  @lines.get_or_insert_by(move, () => wording.line_for(town, move))
}

// Returns the fewest steps, from `first` on, that a sentence can walk. That's just the one, unless
// no sentence can name the corner that it comes to.
pub fn Phrasebook.shortest_walk(edit self, first: Step, purpose: Purpose) -> List<Step>? {
  if @can_stop_after(first, purpose) { return [first] }
  route = walker.route_from(@town, first)
  route[..(try route.find_where(step => @can_stop_after(step, purpose))) + 1]
}

fn Phrasebook.can_stop_after(edit self, step: Step, purpose: Purpose) -> Bool {
  walker.goals_after(@town, step).any(goal => @line(:walk(:onward, goal, purpose)) is not none)
}

// Returns whether "Head" puts a walker on this step, which it does whichever way they're facing.
pub fn Phrasebook.can_head_onto(edit self, step: Step) -> Bool {
  Compass.all.any(compass => {
    course = Course.head(compass, step.street)
    compass.describes(step.leaving)
      and exit_for(@town, :started(step.from, none), course) == step
      and @line(:face(course)) is not none
  })
}

// One sentence that walks `step_count` steps, after any turns on the spot that it needs.
pub data Instruction { lines: List<Text>, step_count: Size }

// Returns an instruction that walks as many of these steps as any can, with as few turns as that
// takes. With `names_turn`, it sets off by no course that hides a turn.
pub fn Phrasebook.instruction(
  edit self,
  pose: Pose,
  steps: [Step],
  purpose: Purpose,
  names_turn: Bool = false,
) -> Instruction? {
  for last, goals in reverse goals_along(@town, steps) {
    lines = @lines_to(pose, steps[0], goals, purpose, names_turn) else continue
    return Instruction { lines, step_count: last + 1 }
  }

  none
}

// Returns whether the street turns off between `before` and these steps, and an instruction can say
// so.
pub fn Phrasebook.has_turn_to_name(
  edit self,
  before: Step,
  steps: [Step],
  purpose: Purpose,
) -> Bool {
  turning_off(@town, before) == steps[0]
    and @instruction(:arrived(before), steps, purpose, names_turn: true) is not none
}

// Returns the street's next step if it turns off after this one, while another goes straight ahead.
fn turning_off(town: City, step: Step) -> Step? {
  next = try exit_for(town, :arrived(step), :onward)
  ahead = town.corners[step.to].exits.filter(exit => side_of(step.arriving, exit.leaving) is :ahead)
  if ahead.is_empty() or ahead.has(next) { none } else { next }
}

// Returns whether this course, on the way onto `first`, could make volunteers miss such a turn.
fn hides_turn(town: City, pose: Pose, course: Course, first: Step) -> Bool {
  match (pose, course) {
    // Facing another street first would only point them down it.
    (:arrived(step), :onward_on(street) | :turn(_, street) | :keep(_, street) | :head(_, street))
      if street != step.street => turning_off(town, step) == first
    (:arrived(step), :onward | :onward_on(_)) => turning_off(town, step) is not none
    (:turned(step), :around) => turning_off(town, step.reversed()) is not none
    else => false
  }
}

// Returns the goals that are first met after each step, for as long as the steps follow a street.
fn goals_along(town: City, steps: [Step]) -> List<List<Goal>> {
  var found = List<List<Goal>>(), met = Set<Goal>(), walked = Set<city.BlockId>()
  for at, step in steps {
    if not walked.add(step.block) { break }
    if at > 0 and exit_for(town, :arrived(steps[at - 1]), :onward) != step { break }
    found.push(walker.goals_after(town, step).filter(goal => met.add(goal)))
  }

  found
}

// Each turn on the spot gives the walker a new heading, from which other exits can be told apart.
fn Phrasebook.lines_to(
  edit self,
  from: Pose,
  first: Step,
  goals: [Goal],
  purpose: Purpose,
  names_turn: Bool,
) -> List<Text>? {
  town = @town
  var poses: List<(Pose, List<Text>)> = [(from, [])], done = 0
  while done < poses.size {
    (pose, turns) = copy poses[done]
    for course in courses_on(first.street, first.leaving) {
      if exit_for(town, pose, course) != first { continue }
      if names_turn and hides_turn(town, pose, course, first) { continue }
      for goal in goals {
        if @line(:walk(course, goal, purpose)) is some(line) { return turns + [line] }
      }
    }

    options =
      @turns_from(pose, course => not (names_turn and hides_turn(town, pose, course, first)))
    for (exit, line) in options {
      if not poses.any(((known, _)) => known == :turned(exit)) {
        poses.push((:turned(exit), turns + [line]))
      }
    }

    done += 1
  }

  none
}

// Returns each exit that an allowed course can make the walker face, with that course's sentence.
fn Phrasebook.turns_from(
  edit self,
  pose: Pose,
  is_allowed: fn(Course) -> Bool,
) -> List<(Step, Text)> {
  town = @town
  corner = pose.corner() else return []
  town.corners[corner].exits.filter_map(exit => {
    for course in courses_on(exit.street, exit.leaving) {
      if exit_for(town, pose, course) != exit or not is_allowed(course) { continue }
      if @line(:face(course)) is some(line) { return (exit, line) }
    }

    none
  })
}

// Returns every course that might lead this way along the street, the plainest first.
fn courses_on(street: StreetId, way: Vector) -> List<Course> {
  relative: List<Course> = [
    :turn(:left, street),
    :turn(:right, street),
    :onward,
    :around,
    :onward_on(street),
    :keep(:left, street),
    :keep(:right, street),
  ]
  relative + compass_points(way).map(compass => Course.head(compass, street))
}

// The one that's nearest to `way` comes first.
fn compass_points(way: Vector) -> List<Compass> {
  nearest = Compass.nearest(way)
  Compass.all.sorted_by(compass => compass != nearest)
}

fn exit_for(town: City, pose: Pose, course: Course) -> Step? {
  walker.choose_exit(town, pose, course) catch _ { return none }
}

pub data Start { line: Text, pose: Pose }

// Returns a "Start at" after which some instruction sets off along these steps.
pub fn Phrasebook.start_for(edit self, steps: [Step], purpose: Purpose) -> Start? {
  pairs = pairs_that_name(@town, steps[0])
  facings: List<Compass?> = compass_points(steps[0].leaving).map(compass => some(compass))
  for facing in facings + [none] {
    pose = Pose.started(steps[0].from, facing)
    for (first, second) in pairs {
      line = @line(:start(first, second, facing)) else continue
      if @instruction(pose, steps, purpose) is none { break }
      return Start { line, pose }
    }
  }

  none
}

// Returns the pairs of streets that meet only where this step begins. Its own street comes first.
fn pairs_that_name(town: City, step: Step) -> List<(StreetId, StreetId)> {
  streets = [step.street] + town.cross_streets(step.from, step.street)
  streets
    .flat_map(first => streets.map(second => (first, second)))
    .filter(((first, second)) => town.meeting_corners(first, second).size == 1)
}
