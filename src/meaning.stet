// What each sentence has to make a walker do, for the claims about walks. This is written apart
// from the walker's code on purpose, so that one slip can't change both.
import ./city { City, CornerId, Step, StreetId }
import ./geometry { Compass, Hand, Side, Vector, side_of }
import ./walker { Course, Goal, Pose }

pub spec fn exits_at(town: City, corner: CornerId) -> [Step] {
  place = town.corners.get(Int(corner)) else return []
  place.exits
}

spec fn meet_at(town: City, corner: CornerId, first: StreetId, second: StreetId) -> Bool {
  first != second
    and city.is_on(town.corners, corner, Int(first))
    and city.is_on(town.corners, corner, Int(second))
}

// "Start at" means the one corner that's on both streets.
pub spec fn meet_only_at(town: City, corner: CornerId, first: StreetId, second: StreetId) -> Bool {
  meet_at(town, corner, first, second)
    and every other: CornerId { other == corner or not meet_at(town, other, first, second) }
}

// Says that `exit` is the only one of these that's on this side of the walker.
pub spec fn is_only_way(exits: [Step], heading: Vector, side: Side, exit: Step) -> Bool {
  exits.has(exit)
    and side_of(heading, exit.leaving) == side
    and exits.count(other => side_of(heading, other.leaving) == side) == 1
}

// The same, where only one street's exits matter.
pub spec fn is_only_way_on(
  exits: [Step],
  street: StreetId,
  heading: Vector,
  side: Side,
  exit: Step,
) -> Bool {
  exits.has(exit)
    and exit.street == street
    and side_of(heading, exit.leaving) == side
    and exits.count(other => other.street == street and side_of(heading, other.leaving) == side)
      == 1
}

// "Head north" means the street's branch that's within 45 degrees of north, and plainly nearer to
// north than all its others.
pub spec fn is_nearest_way(exits: [Step], street: StreetId, compass: Compass, exit: Step) -> Bool {
  exits.has(exit)
    and exit.street == street
    and compass.describes(exit.leaving)
    and exits.count(other => {
      other.street == street
        and compass.describes(other.leaving)
        and not compass.is_plainly_nearer(exit.leaving, other.leaving)
    }) == 1
}

// Two nearest ways would each have to be plainly nearer than the other.
pub proof fn one_way_is_nearest(exits: [Step], street: StreetId, compass: Compass) {
  claim every a in exits {
    every b in exits {
      if is_nearest_way(exits, street, compass, a) and is_nearest_way(exits, street, compass, b) {
        a == b
      }
    }
  } by {
    prove not compass.is_plainly_nearer(a.leaving, a.leaving)
    prove compass.is_plainly_nearer(a.leaving, b.leaving)
  }
}

// "Keep left" means, of the street's two or more branches that are straight ahead, the one that's
// further left than all the others.
pub spec fn is_outermost_way(
  exits: [Step],
  street: StreetId,
  heading: Vector,
  hand: Hand,
  exit: Step,
) -> Bool {
  exits.has(exit)
    and exit.street == street
    and side_of(heading, exit.leaving) == :ahead
    and exits.count(other => other.street == street and side_of(heading, other.leaving) == :ahead)
      >= 2
    and every other in exits {
      if other != exit and other.street == street and side_of(heading, other.leaving) == :ahead {
        hand.prefers(exit.leaving, other.leaving)
      }
    }
}

spec fn ways_on(town: City, step: Step) -> [Step] {
  exits_at(town, step.to)
    .filter(exit => exit.street == step.street)
    .filter(exit => exit != step.reversed())
}

// Says that someone who has taken `step` goes on by `next` if they keep to their street. They never
// double back, they follow a lone way on wherever it bends, and at a fork they go straight ahead.
pub spec fn leads_to(town: City, step: Step, next: Step) -> Bool {
  ways = ways_on(town, step)
  if ways.size == 1 { next == ways[0] } else { is_only_way(ways, step.arriving, :ahead, next) }
}

// "Continue"
pub spec fn goes_onward(town: City, pose: Pose, exit: Step) -> Bool {
  match pose {
    :nowhere | :started(_, none) => false
    :started(corner, some(facing)) =>
      is_only_way(exits_at(town, corner), facing.vector(), :ahead, exit)
    :turned(step) => exit == step
    :arrived(step) => leads_to(town, step, exit)
  }
}

// "Turn around"
pub spec fn goes_back(town: City, pose: Pose, exit: Step) -> Bool {
  match pose {
    :nowhere | :started(_, none) => false
    :started(corner, some(facing)) =>
      is_only_way(exits_at(town, corner), facing.vector(), :behind, exit)
    :turned(step) => leads_to(town, step.reversed(), exit)
    :arrived(step) => exit == step.reversed()
  }
}

// "Turn left on Alder"
pub spec fn turns_onto(town: City, pose: Pose, side: Side, street: StreetId, exit: Step) -> Bool {
  pose.corner() is some(corner)
    and pose.heading() is some(heading)
    and is_only_way_on(exits_at(town, corner), street, heading, side, exit)
}

// Says that a walker on this course leaves their corner by `exit`.
pub spec fn sets_off(town: City, pose: Pose, course: Course, exit: Step) -> Bool {
  match course {
    :onward => goes_onward(town, pose, exit)
    :around => goes_back(town, pose, exit)
    :turn(side, street) => turns_onto(town, pose, side, street, exit)
    // This is a plain "Continue" if that keeps to the street. Otherwise it has to be straight
    // ahead.
    :onward_on(street) => if any way: Step {
      goes_onward(town, pose, way) and way.street == street
    } {
      goes_onward(town, pose, exit)
    } else {
      turns_onto(town, pose, :ahead, street, exit)
    }
    :keep(hand, street) => pose.corner() is some(corner)
      and pose.heading() is some(heading)
      and is_outermost_way(exits_at(town, corner), street, heading, hand, exit)
    :head(compass, street) => pose.corner() is some(corner)
      and is_nearest_way(exits_at(town, corner), street, compass, exit)
  }
}

// Says that someone who has taken `step` is at the goal.
pub spec fn is_at(town: City, step: Step, goal: Goal) -> Bool {
  branches = exits_at(town, step.to).count(exit => exit.street == step.street)
  match goal {
    :street(other) => other != step.street and city.is_on(town.corners, step.to, Int(other))
    :end => branches == 1
    :fork => branches >= 3
  }
}

// Says that these steps keep to a street from `first` on, and have no block twice.
pub spec fn is_route(town: City, first: Step, steps: [Step]) -> Bool {
  steps.size > 0
    and steps[0] == first
    and (every i in 1..steps.size { leads_to(town, steps[i - 1], steps[i]) })
    and every j in 0..steps.size {
      every i in 0..j { steps[i].block != steps[j].block }
    }
}

// "Continue to" means the route that ends at the goal, and hasn't been there before.
pub spec fn is_route_to(town: City, first: Step, goal: Goal, steps: [Step]) -> Bool {
  is_route(town, first, steps)
    and is_at(town, steps[steps.size - 1], goal)
    and every i in 0..steps.size - 1 { not is_at(town, steps[i], goal) }
}

// Says that a route can't go on without walking one of its blocks again.
pub spec fn is_whole_route(town: City, first: Step, route: [Step]) -> Bool {
  is_route(town, first, route) and every next: Step {
    if leads_to(town, route[route.size - 1], next) {
      any step in route { step.block == next.block }
    }
  }
}

// A street can be followed in only one way.
proof fn begins_the_whole_route(town: City, first: Step, steps: [Step], route: [Step]) {
  require is_route(town, first, steps), is_whole_route(town, first, route)
  decreases steps.size

  claim steps.size <= route.size and steps == route[..steps.size]

  if steps.size > 1 {
    last = steps.size - 1
    begins_the_whole_route(town, first, steps[..last], route)
    prove leads_to(town, route[last - 1], steps[last])
    prove last < route.size
    prove leads_to(town, route[last - 1], route[last])
    prove steps[last] == route[last]
  }
}

pub proof fn passes_every_goal(town: City, first: Step, route: [Step]) {
  require is_whole_route(town, first, route)

  claim every goal: Goal {
    every steps: List<Step> {
      if is_route_to(town, first, goal, steps) {
        any step in route { is_at(town, step, goal) }
      }
    }
  } by {
    begins_the_whole_route(town, first, steps, route)
  }
}

// Says that the walker's place and heading are those of one end of a real block.
pub spec fn is_on_map(town: City, pose: Pose) -> Bool {
  match pose {
    :nowhere | :started(..) => true
    :turned(step) | :arrived(step) => city.is_along_block(town.blocks, step)
  }
}

// Says that the steps are along real blocks, and that each begins where the walker is by then.
pub spec fn has_no_jump(town: City, pose: Pose, steps: [Step]) -> Bool {
  every i, step in steps {
    city.is_along_block(town.blocks, step)
      and if i == 0 { pose.corner() == step.from } else { steps[i - 1].to == step.from }
  }
}

proof fn leads_on_from_here(town: City, step: Step, next: Step) {
  require leads_to(town, step, next)

  claim step.to == next.from and city.is_along_block(town.blocks, next)
}

// Every course leaves the walker's own corner, along a real block.
pub proof fn sets_off_from_here(town: City, pose: Pose, course: Course, exit: Step) {
  require sets_off(town, pose, course, exit)

  claim if is_on_map(town, pose) {
    pose.corner() == exit.from and city.is_along_block(town.blocks, exit)
  }

  match pose {
    :arrived(step) if leads_to(town, step, exit) => leads_on_from_here(town, step, exit)
    :turned(step) if leads_to(town, step.reversed(), exit) =>
      leads_on_from_here(town, step.reversed(), exit)
    else => {}
  }
}

pub proof fn route_has_no_jump(town: City, first: Step, steps: [Step]) {
  require is_route(town, first, steps)

  claim every i in 1..steps.size {
    steps[i - 1].to == steps[i].from and city.is_along_block(town.blocks, steps[i])
  } by {
    leads_on_from_here(town, steps[i - 1], steps[i])
  }
}

pub spec fn distance(town: City, steps: [Step]) -> Int {
  steps.sum(step => town.blocks.get(Int(step.block))?.length else 0)
}
