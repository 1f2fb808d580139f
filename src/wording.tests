import ./fixtures { oddville, street, town_of }

// Each street crosses Main.
fn town_with(names: [Str]) -> City {
  var text = ""
  for at, each_name in names {
    text += "street Main: {at},0 {at + 1},0\nstreet {each_name}: {at},0 {at},9\n"
  }

  town_of(text)
}

test "each kind of move is put in its usual words, with the map's spelling" {
  town = oddville()
  line = each(
    "Start at Main and St. Éloi St. facing northeast.",
    "Start at Main and St. Éloi St.",
    "Turn left on St. Éloi St. and continue to the end.",
    "Turn right on Lewis and Clark.",
    "Turn around.",
    "Turn around and continue to Vee.",
    "Continue to St. Éloi St., just passing through.",
    "Continue on Broadway to Ring.",
    "Keep right on Vee.",
    "Head north on Lollipop and continue to the fork.",
  )
  expect line_for(town, grammar.parse(town, line.lower_ascii())) == line
}

test "a sentence that could mean two things is reworded" {
  town = town_with(["Lewis", "Clark", "Lewis and Clark", "Clark and Main", "Oak", "Oak Just"])
  expect line_for(town, :start(street(town, "Lewis and Clark"), street(town, "Main"), none))
    == "Start at Lewis and Clark & Main."
  expect line_for(town, :walk(:onward, :street(street(town, "Oak")), :passing))
    == "Continue to Oak, passing through."
}

test "a move has no line if every wording could mean two things" {
  town = town_with(["Road", "Nowhere", "Road to Nowhere"])
  course = Course.turn(:left, street(town, "Road to Nowhere"))
  expect line_for(town, :face(course)) is none
  expect line_for(town, :walk(course, :end, :counting))
    == "Turn left on Road to Nowhere and continue to the end."
}

test "a name loses its periods only if they would end the sentence" {
  town = town_with([".38 Road", "Canal St.", "Canal St. Walk"])
  expect line_for(town, :face(:turn(:left, street(town, "38 Road")))) == "Turn left on 38 Road."
  expect line_for(town, :walk(:onward_on(street(town, "Canal St. Walk")), :end, :counting))
    == "Continue on Canal St. Walk and continue to the end."
}

test "a name keeps its parentheses, beside one that has only the words before them" {
  town = town_with(["Oak", "Oak (North)", "Oak (S.)", "Oak (Old). Side"])
  line = "Continue to Oak {each("(North)", "(S.)", "(Old). Side")}."
  expect line_for(town, plan.teams_of(town, line)[0].sentences[0].move) == line
}
