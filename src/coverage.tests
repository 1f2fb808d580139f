import ./fixtures { riverside }

// Returns the statuses of Alder's five blocks, from west to east.
fn along_alder(text: Str) -> List<Status> {
  town = riverside()
  statuses(town.blocks.size, plan.teams_of(town, text))[..5]
}

const east_to_third = "Team A\nStart at Alder and First. Head east on Alder to Third."

test "with no directions every block is missed" {
  expect along_alder("") == [:missed, :missed, :missed, :missed, :missed]
}

test "two teams that meet head on count a block twice" {
  expect along_alder(
    "{east_to_third}\nTeam B\nStart at Alder and Fifth. Head west on Alder to Second."
  ) == [:once, :twice, :once, :once, :missed]
}

test "one team can count a block twice, or more" {
  expect along_alder("{east_to_third} Turn around to First. Turn around to Second.")
    == [:twice, :twice, :missed, :missed, :missed]
}

test "passing through neither counts a block nor counts it again" {
  expect along_alder("{east_to_third} Continue to Fourth, passing through. Continue to Fifth.")
    == [:once, :once, :missed, :once, :missed]
  expect along_alder("{east_to_third} Turn around to First, passing through.")
    == along_alder(east_to_third)
}

test "nothing counts from an impossible sentence on, not even its first blocks" {
  expect along_alder("{east_to_third} Continue to Cedar. Continue to Fifth.")
    == along_alder(east_to_third)
}
