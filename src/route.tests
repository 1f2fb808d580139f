import ./fixtures { all_blocks, town_of, trident }
import ./plan

fn route_after(town: City, text: Str) -> Route {
  teams = plan.teams_of(town, text)
  var book = Phrasebook.new(town)
  Route.find(town, edit book, teams[0].walk.end(), all_blocks(town))
}

// Returns how many blocks are counted before any new start, and then after each.
fn Route.counts(self) -> List<Int> { ([@onward] + @fresh).map(hops => counted_by(hops).size) }

test "a branch that no sentence can enter is left out" {
  expect route_after(trident(), "Start at Park and First facing east.").counts() == [4]
  expect route_after(trident(), "Team A").counts() == [0, 4]
}

// The middle one of three close branches leads to Gate, so that can be left but not walked to.
const gated = """
  street Park: 0,0 100,0 300,10
  street Park: 100,0 300,0 400,0
  street Park: 100,0 300,-10
  street First: 0,0 0,100
  street Gate: 400,900 400,0 400,-900
  """

test "a new start comes only after all that the walker can reach" {
  expect route_after(town_of(gated), "Start at Park and First.").counts() == [4, 3]
}

test "what lies behind a one-way fork is counted before the walker leaves it" {
  expect route_after(town_of(gated), "Start at Park and Gate.").counts() == [7]
  expect route_after(town_of(gated), "Team A").counts() == [0, 7]
}

test "a count goes past a corner that it can't name, and the walker comes back to turn there" {
  town = town_of("""
    street Main: 0,0 100,0 900,0
    street Oak: 0,0 0,100
    street Oak Passing Through: 100,0 100,100
    """)
  hops = route_after(town, "Start at Main and Oak.").onward
  expect counted_by(hops).sorted() == all_blocks(town)
  for at, hop in hops { expect counted_by(hops[..at + 1]).has(hop.first().block) }
}
