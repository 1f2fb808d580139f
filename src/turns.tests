// every_sentence.tests checks the same rule on random maps.
import ./city { BlockId }
import ./finish { Addition }
import ./fixtures { town_of }
import ./plan

// Alder turns toward `point` where the other street goes straight on. The wanted blocks are
// numbered in the map's order, from 0.
fn lines_at_bend(point: Str, other: Str, typed: Str, wanted: [Int]) -> Text {
  town = town_of("""
    street Alder: 0,0 100,0 {point}
    street Birch: {point} 50,900
    street Oak: 0,0 0,-100
    street {other}: 100,0 200,0
    """)
  team = plan.teams_of(town, "Start at Alder and Oak facing east. {typed}")[0]
  blocks = wanted.map(at => BlockId.at(town.blocks, at))
  Addition.of(town, team.walk.end(), blocks).lines.join(" ")
}

test "a turn that could be missed is named, however sharp, and whoever walked up to it" {
  (point, turn) = each(
    ("100,-100", "Turn right on"),
    ("0,40", "Head northwest on"),
    ("0,5", "Turn around. Keep right on"),
  )
  last = "{turn} Alder and continue to Birch"
  expect lines_at_bend(point, "Elm", "", [0, 1]) == "Continue to Elm. {last}."
  expect lines_at_bend(point, "Elm", "Continue to Elm.", [1]) == "{last}."
  expect lines_at_bend(point, "Elm", "", [2])
    .starts_with("Continue to Elm, just passing through. {last}, just passing through.")
}

test "a second \"Turn around\" doesn't stand in for the turn" {
  expect lines_at_bend("0,40", "Elm", "Continue to Elm. Turn around.", [1])
    == "Keep right on Alder and continue to Birch."
}

test "going straight on to the other street needs no turn" {
  expect lines_at_bend("100,100", "Elm", "", [0, 4])
    == "Continue to Elm. Continue on Elm to the end."
}

test "a turn is left unspoken only if no sentence can end at its corner" {
  other = "Oak Passing Through"
  expect lines_at_bend("100,100", other, "", [0, 1]) == "Continue to Birch."
  expect lines_at_bend("100,100", other, "", [2]).contains("Turn left on Alder")
}
