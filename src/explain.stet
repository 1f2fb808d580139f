// Says in words why a trace stopped, and what would work instead.
import ./city { City, Step, StreetId }
import ./geometry { Compass, side_of }
import ./plan { Team }
import ./walker { Course, Move, Pose, Refusal }

// Returns none if every sentence was followed.
pub fn why_stopped(town: City, team: Team) -> Text? {
  stop = try team.stop()
  sentence = stop.sentence
  pose = team.walk.end()

  // What's wrong with the sentence itself comes before what's wrong with its remark.
  if sentence.remarks.size > 0 {
    bare = sentence.bare_move(town)
    _ = walker.follow(town, pose, bare) catch own { return why_refused(town, pose, bare, own) }
  }

  why_refused(town, pose, sentence.move, stop.refusal)
}

fn why_refused(town: City, pose: Pose, move: Move, refusal: Refusal) -> Text {
  if move is :face(course) | :walk(course, _, _)
      and advice_at_fork(town, pose, course, refusal) is some(advice) {
    return advice
  }

  match refusal {
    :unreadable(reason) => reason
    :not_started => "The walk has to begin with \"Start at\" and two streets."
    :never_meet(first, second) => "{both(town, first, second)} don't meet."
    :meet_again(first, second) =>
      "{both(town, first, second)} meet more than once. Start at another corner."
    :no_heading =>
      "The walker isn't facing any way yet. Add \"facing\" to the start, or use \"Head\"."
    :not_here(street) => "{town.street_name(street)} isn't here. The walker is {place(town, pose)}."
    :wrong_way(street, wanted) =>
      "{town.street_name(street)} doesn't go {wanted} here. It goes {ways(town, pose, street)}."
    :two_ways(street, wanted) =>
      "{town.street_name(street)} goes {wanted} in two ways here: {ways(town, pose, street)}."
    :no_clear_way => "No one street leads that way. The walker is {place(town, pose)}."
    :out_of_reach(street, goal) =>
      "{town.street_name(street)} doesn't reach {goal.words(town)} in that direction."
  }
}

// Returns none unless the sentence was refused because its street goes straight ahead in two ways,
// either here or further on.
fn advice_at_fork(town: City, pose: Pose, course: Course, refusal: Refusal) -> Text? {
  if refusal is :out_of_reach(street, goal) {
    first = walker.choose_exit(town, pose, course) catch _ { panic("the walker did set off") }
    last = walker.route_from(town, first).last() else panic("a route has a first step")
    if walker.exits_ahead(town, :arrived(last)).count(exit => exit.street == street) < 2 {
      return none
    }

    name = town.street_name(street)
    return "{name} doesn't reach {goal.words(town)} before it forks. At the fork, try {keeping(name)}."
  }

  meant = walker.exits_ahead(town, pose).filter(exit => match course {
    :onward => if pose is :arrived(step) { exit.street == step.street } else { true }
    :onward_on(street) => exit.street == street
    :turn(_, street) => exit.street == street and refusal is :wrong_way(..)
    :head(compass, street) => exit.street == street and compass.describes(exit.leaving)
    :around | :keep(..) => false
  })

  branch = try meant.first_where(exit => meant.count(other => other.street == exit.street) >= 2)
  name = town.street_name(branch.street)
  "{name} goes straight ahead in two ways here. Try {keeping(name)}."
}

fn keeping(name: Str) -> Text { "\"Keep left on {name}\" or \"Keep right on {name}\"" }

// Says where the walker is, such as "at Alder and First, facing north".
pub fn place(town: City, pose: Pose) -> Text {
  corner = pose.corner() else return "not started"
  var names = List<Text>()
  for exit in town.corners[corner].exits { names.push_unique(town.street_name(exit.street)) }
  spot = match names {
    [only] if town.corners[corner].exits.size == 1 => "at the end of {only}"
    [only] => "at the fork of {only}"
    else => "at {names.join(" and ")}"
  }

  heading = pose.heading() else return spot
  "{spot}, facing {Compass.nearest(heading).name}"
}

fn both(town: City, first: StreetId, second: StreetId) -> Text {
  "{town.street_name(first)} and {town.street_name(second)}"
}

// Lists the ways that a street leaves the walker's corner, such as "left (west) and right (east)".
fn ways(town: City, pose: Pose, street: StreetId) -> Text {
  corner = pose.corner() else panic("only a walker who has started can turn the wrong way")
  described = town.exits_on(corner, street).map(exit => {
    compass = Compass.nearest(exit.leaving).name
    heading = pose.heading() else return "{compass}"
    "{side_of(heading, exit.leaving).words} ({compass})"
  })

  described.join(" and ")
}
