// What each sentence has to make a walker do, for the claims in walker.stet. This is written apart
// from the walker's code on purpose, so that one slip can't change both.
import ./city { City, CornerId, Step, StreetId }
import ./geometry { Compass, Side, Vector, side_of }
import ./walker { Course, Pose }

pub spec fn exits_at(town: City, corner: CornerId) -> [Step] {
  place = town.corners.get(Int(corner)) else return []
  place.exits
}

spec fn meet_at(town: City, corner: CornerId, first: StreetId, second: StreetId) -> Bool {
  first != second
    and city.is_on(town.corners, corner, Int(first))
    and city.is_on(town.corners, corner, Int(second))
}

// "Start at" means the one corner that's on both streets.
pub spec fn meet_only_at(town: City, corner: CornerId, first: StreetId, second: StreetId) -> Bool {
  meet_at(town, corner, first, second)
    and every other: CornerId { other == corner or not meet_at(town, other, first, second) }
}

// Says that `exit` is the only one of these that's on this side of the walker.
pub spec fn is_only_way(exits: [Step], heading: Vector, side: Side, exit: Step) -> Bool {
  exits.has(exit)
    and side_of(heading, exit.leaving) == side
    and exits.count(other => side_of(heading, other.leaving) == side) == 1
}

// The same, where only one street's exits matter.
pub spec fn is_only_way_on(
  exits: [Step],
  street: StreetId,
  heading: Vector,
  side: Side,
  exit: Step,
) -> Bool {
  exits.has(exit)
    and exit.street == street
    and side_of(heading, exit.leaving) == side
    and exits.count(other => other.street == street and side_of(heading, other.leaving) == side)
      == 1
}

// "Head north" means the street's branch that's within 45 degrees of north, and plainly nearer to
// north than all its others.
pub spec fn is_nearest_way(exits: [Step], street: StreetId, compass: Compass, exit: Step) -> Bool {
  exits.has(exit)
    and exit.street == street
    and compass.describes(exit.leaving)
    and exits.count(other => {
      other.street == street
        and compass.describes(other.leaving)
        and not compass.is_plainly_nearer(exit.leaving, other.leaving)
    }) == 1
}

pub proof fn one_way_is_nearest(exits: [Step], street: StreetId, compass: Compass) {
  claim every a in exits {
    every b in exits {
      if is_nearest_way(exits, street, compass, a) and is_nearest_way(exits, street, compass, b) {
        a == b
      }
    }
  } by {
    prove not compass.is_plainly_nearer(a.leaving, a.leaving)
    prove compass.is_plainly_nearer(a.leaving, b.leaving)
    prove not compass.is_plainly_nearer(b.leaving, b.leaving)
    prove compass.is_plainly_nearer(b.leaving, a.leaving)
  }
}

pub spec fn ways_on(town: City, step: Step) -> [Step] {
  exits_at(town, step.to)
    .filter(exit => exit.street == step.street)
    .filter(exit => exit != step.reversed())
}

// Says that someone who has taken `step` goes on by `next` if they keep to their street. They never
// double back, they follow a lone way on wherever it bends, and at a fork they go straight ahead.
pub spec fn leads_to(town: City, step: Step, next: Step) -> Bool {
  ways = ways_on(town, step)
  if ways.size == 1 { next == ways[0] } else { is_only_way(ways, step.arriving, :ahead, next) }
}

// "Continue"
pub spec fn goes_onward(town: City, pose: Pose, exit: Step) -> Bool {
  match pose {
    :nowhere | :started(_, none) => false
    :started(corner, some(facing)) =>
      is_only_way(exits_at(town, corner), facing.vector(), :ahead, exit)
    :turned(step) => exit == step
    :arrived(step) => leads_to(town, step, exit)
  }
}

// "Turn around"
pub spec fn goes_back(town: City, pose: Pose, exit: Step) -> Bool {
  match pose {
    :nowhere | :started(_, none) => false
    :started(corner, some(facing)) =>
      is_only_way(exits_at(town, corner), facing.vector(), :behind, exit)
    :turned(step) => leads_to(town, step.reversed(), exit)
    :arrived(step) => exit == step.reversed()
  }
}

// "Turn left on Alder"
pub spec fn turns_onto(town: City, pose: Pose, side: Side, street: StreetId, exit: Step) -> Bool {
  pose.corner() is some(corner)
    and pose.heading() is some(heading)
    and is_only_way_on(exits_at(town, corner), street, heading, side, exit)
}

// Says that a walker on this course leaves their corner by `exit`.
pub spec fn sets_off(town: City, pose: Pose, course: Course, exit: Step) -> Bool {
  match course {
    :onward => goes_onward(town, pose, exit)
    :around => goes_back(town, pose, exit)
    :turn(side, street) => turns_onto(town, pose, side, street, exit)
    // This is a plain "Continue" if that keeps to the street. Otherwise it has to be straight
    // ahead.
    :onward_on(street) => if any way: Step {
      goes_onward(town, pose, way) and way.street == street
    } {
      goes_onward(town, pose, exit)
    } else {
      turns_onto(town, pose, :ahead, street, exit)
    }
    :head(compass, street) => pose.corner() is some(corner)
      and is_nearest_way(exits_at(town, corner), street, compass, exit)
  }
}
