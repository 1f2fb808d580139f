import ./fixtures { at_the_fork, oddville, parkway, riverside }

const north_on_first = "Team West\nStart at Birch and First facing north.\n"

fn labels(town: City, before: Str) -> List<Text> {
  suggestions(town, before).map(each => each.label)
}

fn accepted(before: Str, suggestion: Suggestion) -> Text {
  "{before[..before.size - suggestion.typed_size]}{suggestion.text}"
}

fn after_tab(town: City, before: Str) -> Text { accepted(before, suggestions(town, before)[0]) }

test "a turn completes only the streets on that side" {
  expect labels(riverside(), "{north_on_first}Turn right on ") == ["Birch"]
  expect labels(riverside(), "{north_on_first}Turn left on ").is_empty()
  expect labels(riverside(), "{north_on_first}tu") == ["Turn right on", "Turn around"]
}

test "a goal completes only the streets ahead, nearest first, with their distances" {
  found = suggestions(riverside(), "{north_on_first}Continue to ")
  expect found.map(each => "{each.label} {each.detail}")
    == ["Cedar 100 m", "Dogwood 200 m", "the end 200 m"]
  expect labels(riverside(), "{north_on_first}Turn right on Birch to f") == ["Fourth", "Fifth"]
}

test "a start completes only streets that meet, and meet once" {
  expect labels(riverside(), "Start at Fourth and ") == ["Alder", "Birch", "Cedar"]
  expect labels(oddville(), "Start at Cr").is_empty()
}

test "nothing is completed after an impossible sentence, in a note or in a heading" {
  expect labels(riverside(), "{north_on_first}Turn left on Birch. Continue to ").is_empty()
  expect labels(riverside(), "{north_on_first}Note: ").is_empty()
  expect labels(riverside(), "Team ").is_empty()
}

test "an accepted suggestion is spaced and punctuated" {
  town = riverside()
  var text = "{north_on_first}t"
  for _ in 0..6 { text = after_tab(town, text) }
  expect text == "{north_on_first}Turn right on Birch and continue to Second. Turn left on "
  expect after_tab(town, "{north_on_first}Continue to Cedar, j")
    .ends_with("Cedar, just passing through")
  expect after_tab(oddville(), "Start at Main and st. é") == "Start at Main and St. Éloi St."
}

fn is_walkable(town: City, text: Str) -> Bool { pose_at(town, text, text.size) is not none }

const towns = [riverside(), oddville()]

test "taking suggestions never leads to a dead end" (is_odd: Bool, picks: [u8; 40]) {
  town = towns[if is_odd { 1 } else { 0 }]
  var text = ""
  for pick in picks {
    found = suggestions(town, text)
    if found.is_empty() {
      expect is_walkable(town, text)
      text += "\n"
    } else {
      text = accepted(text, found[pick % found.size])
    }
  }
}

test "a street is completed exactly when the sentence could be walked with it" {
  town = towns[each(0..2)]
  facing = each("north", "east", "south", "west")
  opening = each(
    "Turn left on",
    "Turn right on",
    "Continue on",
    "Head south on",
    "Continue to",
    "Turn around to",
  )
  for first in town.streets {
    for second in town.streets {
      start = "Start at {first.name} and {second.name} facing {facing}\n"
      if not is_walkable(town, start) { continue }
      offered = labels(town, "{start}{opening} ")
      for street in town.streets {
        expect offered.has(street.name) == is_walkable(town, "{start}{opening} {street.name}")
      }
    }
  }
}

test "a name's last period can be the full stop too" {
  town = oddville()
  ended = "Start at Main and Lollipop facing east. Continue to St. Éloi St."
  expect after_tab(town, ended) == "{ended} Turn left on "
  expect labels(town, ended).has(", just passing through")
  expect labels(town, "{ended} Tu") == ["Turn left on", "Turn right on", "Turn around"]
  expect plan.teams_of(town, "{ended} Tu")[0].walk.legs.size == 2
}

test "a sentence is completed past a period that the map leaves out" {
  town = fixtures.town_of("street St Mary: 0,0 9,0\nstreet Elm Ave: 0,0 0,9")
  expect after_tab(town, "Start at St.") == "Start at St Mary "
  there = "Start at St. Mary and Elm Ave. Head east on St. Mary to the end."
  expect labels(town, "{there} Turn around to Elm Ave.,") == [".", ", just passing through"]
}

test "keeping left or right is offered only at a fork, and only on the street that forks" {
  town = parkway()
  expect labels(town, "{at_the_fork} K") == ["Keep left on", "Keep right on"]
  expect labels(town, after_tab(town, "{at_the_fork} Keep l")) == ["Park"]
  expect not labels(town, "Start at Park and First facing east. ")
    .any(label => label.starts_with("Keep"))
}

test "the sentence after a remark is completed as it would be without the remark" {
  next = each(".", ". ", ". Tu", ". Turn right on ", "\n", ". Turn around (slowly). Continue to ")
  found = suggestions(riverside(), "{north_on_first}Continue to Cedar (Dark. Pair up.){next}")
  expect found.size > 0
  expect found == suggestions(riverside(), "{north_on_first}Continue to Cedar{next}")
}

test "nothing is completed after a remark until its sentence has ended" {
  sentence = each("Continue to Vee", "Continue to St. Éloi St.", "Turn around")
  ending = each("(dark)", "(dark.) ", "(dark.) Tu", "(dark.) Turn around to ")
  expect labels(oddville(), "Start at Main and Lollipop facing east. {sentence} {ending}")
    .is_empty()
}

test "a name is completed past its own parentheses" {
  town = fixtures.town_of("street Oak (N.) Side: 0,0 9,0\nstreet Elm (Old): 0,0 0,9")
  expect after_tab(town, "Start at Oak (N.)") == "Start at Oak (N.) Side "
  expect after_tab(town, "Start at Elm (Old)") == "Start at Elm (Old) and "
}
