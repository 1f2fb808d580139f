import ./explain
import ./fixtures { at_the_fork, oddville, parkway, riverside }

test "headings divide the text into teams" {
  text =
    "Start at Alder and First.\n\nTEAM West:\r\nNote: Stay together. Go.\nTurn around. Turn around."
  teams = teams_of(riverside(), text)
  expect teams.map(team => team.title()) == ["Unnamed team", "Team West"]
  expect teams[1].sentences.map(sentence => "{text[sentence.start..sentence.end]}")
    == ["Note: Stay together. Go.", "Turn around.", "Turn around."]
}

test "an impossible turn stops that team's trace, and no other's" {
  teams = teams_of(riverside(), """
    Team West
    Start at Alder and First facing north.
    Turn left on Alder and continue to Fifth.
    Start at Alder and First facing north.
    Continue to Birch.
    Team East
    Start at Alder and First facing south.
    Turn left on Alder and continue to Fifth.
    """)
  expect teams.map(team => team.walk.legs.map(leg => leg.steps.size)) == [[0], [0, 4]]
  expect teams[0].stop()?.sentence.text == "Turn left on Alder and continue to Fifth."
  expect teams[1].stop() is none
}

fn ending(text: Str) -> Text { ending_in(oddville(), text) }

fn ending_in(town: City, text: Str) -> Text {
  team = teams_of(town, text)[0]
  explain.why_stopped(town, team) else explain.place(town, team.walk.end())
}

test "a turn and its walk may be separate sentences" {
  expect ending(
    "Start at Main and Lollipop facing west. Turn right on Lollipop.\nNote: dark\nContinue to the fork"
  ) == "at the fork of Lollipop, facing north"
  expect ending("Start at Main and Vee. Head east on Main. Turn around. Continue to the end.")
    == "at the end of Main, facing west"
}

test "a stop is explained" {
  start = "Start at Main and Lollipop facing east."
  expect ending("{start} Turn right on Lollipop")
    == "Lollipop doesn't go right here. It goes left (north)."
  expect ending("{start} Turn left on Vee")
    == "Vee isn't here. The walker is at Main and Lollipop, facing east."
  expect ending("{start} Continue to Crescent") == "Main doesn't reach Crescent in that direction."
  expect ending("{start} Continue to Vee. Turn left on Vee")
    == "Vee goes left in two ways here: left (northwest) and left (northeast)."
  expect ending("Start at Main and Ring") == "Main and Ring don't meet."
}

test "an earlier result doesn't change how a text is read" {
  town = riverside()
  west = "Team West\nStart at Alder and First facing north. Continue to Birch.\n"
  earlier = teams_of(town, "Team East\n{west}")
  text = "{west}Team East\nTurn around.\n{west}"
  expect teams_of(town, text, earlier) == teams_of(town, text)
}

// Returns how far the last sentence walks and why, or none if the trace stops.
fn last_leg(text: Str) -> (Int, walker.Purpose)? {
  town = parkway()
  team = teams_of(town, text)[0]
  if team.stop() is not none { return none }
  leg = try team.walk.legs.last()
  (walker.length_of(town, leg.steps), leg.purpose)
}

test "keeping left or right takes that half of a divided road" {
  expect last_leg("{at_the_fork} Keep left on Park to Ninth.") == (521, :counting)
  expect last_leg("{at_the_fork} Keep right on Park and continue to Ninth.") == (511, :counting)
  expect last_leg("{at_the_fork} Keep right on Park. Continue to Ninth.") == (511, :counting)
  expect last_leg("{at_the_fork} Then keep right onto Park to Ninth.") == (511, :counting)
  expect last_leg(
    "Start at Park and Ninth facing west. Keep left on Park to the fork, just passing through."
  ) == (511, :passing)
}

test "keeping left needs a heading, and two branches ahead" {
  text = each(
    "Start at Park and First facing east. Keep left on Park to the fork.",
    "Start at Park and Ninth. Keep left on Park.",
    "Start at Park and Ninth facing east. Keep left on Park.",
    "{at_the_fork} Keep left on Ninth.",
  )
  expect last_leg(text) is none
}

const keeping = "\"Keep left on Park\" or \"Keep right on Park\"."

test "a sentence that's refused at a fork suggests keeping left or right" {
  start = each(at_the_fork, "Start at Park and Ninth facing west.")
  sentence = each("Continue to the end", "Continue on Park", "Turn left on Park to the end")
  expect ending_in(parkway(), "{start} {sentence}")
    == "Park goes straight ahead in two ways here. Try {keeping}"
  expect ending_in(parkway(), "{at_the_fork} Head east on Park").ends_with(keeping)
}

test "so does one that's refused at a fork further on" {
  expect ending_in(parkway(), "Start at Park and First facing east. Continue to Ninth.")
    == "Park doesn't reach Ninth before it forks. At the fork, try {keeping}"
}

test "keeping left or right isn't suggested where it's no help" {
  (text, reason) = each(
    ("Start at Park and Ninth facing east. Turn around.", "No one street leads that way."),
    (
      "Start at Park and Ninth facing north. Turn left on Park.",
      "Park goes left in two ways here:",
    ),
    ("{at_the_fork} Head north on Park.", "Park doesn't go north here."),
    ("{at_the_fork} Turn around to Ninth.", "Park doesn't reach Ninth in that direction."),
    ("Start at Park and Ninth. Keep left on Park.", "The walker isn't facing any way yet."),
    (
      "Start at Park and First facing east. Keep left on Park.",
      "Park doesn't go straight ahead in two ways here. It goes straight ahead (east).",
    ),
  )
  expect ending_in(parkway(), text).starts_with(reason)
}
