// Says in words why a trace stopped, and what would work instead.
import ./city { City, StreetId }
import ./geometry { Compass, side_of }
import ./walk { Walk }
import ./walker { Pose }

// Returns none if every sentence was followed.
pub fn why_stopped(town: City, traced: Walk) -> Text? {
  pose = walk.pose_after(traced.legs, traced.legs.size)
  match try traced.refusal {
    :unreadable(reason) => reason
    :not_started => "The walk has to begin with \"Start at\" and two streets."
    :never_meet(first, second) => "{both(town, first, second)} don't meet."
    :meet_again(first, second) =>
      "{both(town, first, second)} meet more than once. Start at another corner."
    :no_heading =>
      "The walker isn't facing any way yet. Add \"facing\" to the start, or use \"Head\"."
    :not_here(street) => "{town.street_name(street)} isn't here. The walker is {place(town, pose)}."
    :wrong_way(street, wanted) =>
      "{town.street_name(street)} doesn't go {wanted} here. It goes {ways(town, pose, street)}."
    :two_ways(street, wanted) =>
      "{town.street_name(street)} goes {wanted} in two ways here: {ways(town, pose, street)}."
    :no_clear_way => "No one street leads that way. The walker is {place(town, pose)}."
    :out_of_reach(street, goal) =>
      "{town.street_name(street)} doesn't reach {goal.words(town)} in that direction."
  }
}

// Says where the walker is, such as "at Alder and First, facing north".
pub fn place(town: City, pose: Pose) -> Text {
  corner = pose.corner() else return "not started"
  var names = List<Text>()
  for exit in town.corners[corner].exits { names.push_unique(town.street_name(exit.street)) }
  spot = match names {
    [only] if town.corners[corner].exits.size == 1 => "at the end of {only}"
    [only] => "at the fork of {only}"
    else => "at {names.join(" and ")}"
  }

  heading = pose.heading() else return spot
  "{spot}, facing {Compass.nearest(heading).name}"
}

fn both(town: City, first: StreetId, second: StreetId) -> Text {
  "{town.street_name(first)} and {town.street_name(second)}"
}

// Lists the ways that a street leaves the walker's corner, such as "left (west) and right (east)".
fn ways(town: City, pose: Pose, street: StreetId) -> Text {
  corner = pose.corner() else panic("only a walker who has started can turn the wrong way")
  described = town.exits_on(corner, street).map(exit => {
    compass = Compass.nearest(exit.leaving).name
    heading = pose.heading() else return "{compass}"
    "{side_of(heading, exit.leaving).words} ({compass})"
  })

  described.join(" and ")
}
