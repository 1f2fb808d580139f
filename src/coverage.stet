// How often each block is counted, across all teams.
import ./city { BlockId }
import ./plan { Team }
import ./walker { Leg }

pub table Status | words: Str {
  once           | "counted once"
  missed         | "missed"
  twice          | "counted twice"
}

spec fn counts_in_leg(leg: Leg, block: Int) -> Int {
  if leg.purpose == :passing { 0 } else { leg.steps.count(step => Int(step.block) == block) }
}

spec fn counts_in_legs(legs: [Leg], block: Int) -> Int {
  legs.sum(leg => counts_in_leg(leg, block))
}

spec fn times_counted(teams: [Team], block: Int) -> Int {
  teams.sum(team => counts_in_legs(team.walk.legs, block))
}

// What the screen and the printout have to say of a block.
pub spec fn tally(teams: [Team], block: Int) -> Status {
  times = times_counted(teams, block)
  if times == 0 { :missed } else if times == 1 { :once } else { :twice }
}

spec fn is_counted_by_someone(teams: [Team], block: Int) -> Bool {
  any team in teams {
    any leg in team.walk.legs {
      leg.purpose == :counting and any step in leg.steps { Int(step.block) == block }
    }
  }
}

// Returns each block's status, in the order of the map's blocks.
pub fn statuses(block_count: Size, teams: [Team]) -> List<Status> {
  claim result.size == block_count
  claim every block, status in result { status == tally(teams, block) }

  // The harm: a block is shown as covered, and nobody is sent to count the people on it.
  claim every block, status in result { (status != :missed) == is_counted_by_someone(teams, block) }

  var counts = List.filled(block_count, 0)
  for done, team in teams {
    invariant counts.size == block_count
    invariant every block, count in counts { count == times_counted(teams[..done], block) }

    add_legs(edit counts, team.walk.legs)
  }

  counts.map(count => status_of(count))
}

table status_of(count: Int) -> Status {
  0    => :missed
  1    => :once
  else => :twice
}

fn add_legs(edit counts: [Int], legs: [Leg]) {
  claim every block, count in counts { count == (old counts)[block] + counts_in_legs(legs, block) }

  for leg in legs { add_leg(edit counts, leg) }
}

fn add_leg(edit counts: [Int], leg: Leg) {
  claim every block, count in counts { count == (old counts)[block] + counts_in_leg(leg, block) }

  if leg.purpose is :passing { return }
  for step in leg.steps { counts[Int(step.block)] += 1 }
}

// A sentence that counts a block, by its place in the plan.
pub data Visit { team: Size, sentence: Size }

// Returns the sentences that count each block, so that a double count can be tracked down.
pub fn visits(teams: [Team]) -> Map<BlockId, List<Visit>> {
  var found = Map<BlockId, List<Visit>>()
  for index, team in teams {
    for sentence, leg in team.walk.legs {
      if leg.purpose is :passing { continue }
      for step in leg.steps {
        found.get_or_insert(step.block, []).push(Visit { team: index, sentence })
      }
    }
  }

  found
}
