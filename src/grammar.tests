import ./fixtures { oddville, riverside, street }

test "the spec's sentence is read however it's capitalized and punctuated" {
  town = riverside()
  text = each(
    "turn left on Alder and continue to Fifth",
    "Turn LEFT onto alder, and continue to fifth.",
    "Then turn left on Alder to Fifth",
  )
  expect parse(town, text)
    == :walk(:turn(:left, street(town, "Alder")), :street(street(town, "Fifth")), :counting)
}

test "each kind of sentence is read" {
  town = riverside()
  (alder, river) = (street(town, "Alder"), street(town, "River Road"))
  expect parse(town, "Start at Alder and River Road") == :start(alder, river, none)
  expect parse(town, "Start at Alder & River Road facing west") == :start(alder, river, :west)
  expect parse(town, "Turn right on Alder.") == :face(:turn(:right, alder))
  expect parse(town, "Head southeast on River Road") == :face(:head(:southeast, river))
  expect parse(town, "Continue on Alder to the end") == :walk(:onward_on(alder), :end, :counting)
  expect parse(town, "Continue to the fork (passing through)") == :walk(:onward, :fork, :passing)
  expect parse(town, "Turn around and continue to Alder, just passing through.")
    == :walk(:around, :street(alder), :passing)
}

test "a name may have \"and\" in it, and begin with another name" {
  town = oddville()
  (long, short) = (street(town, "Lewis and Clark"), street(town, "Lewis"))
  expect parse(town, "Start at Lewis and Clark and Lewis") == :start(long, short, none)
  expect parse(town, "Start at Lewis and Lewis and Clark") == :start(short, long, none)
}

test "a sentence that can't be read says what it lacks" {
  town = riverside()
  expect parse(town, "Turn left on") == :unreadable("It still needs a street on the map.")
  expect parse(town, "Turn left on Aldr")
    == :unreadable("Expected a street on the map, not \"Aldr\".")
}

test "a misspelled \"passing through\" isn't taken for counting" {
  expect parse(riverside(), "Continue to Fifth, just pasing through") is :unreadable(_)
}

test "a sentence that could mean two things isn't read as either" {
  town = fixtures.town_of("""
    street Road: 0,0 100,0
    street Nowhere: 100,0 100,100
    street Road to Nowhere: 0,0 -100,0
    street Road and Rail: 0,0 0,100
    street Rail and Nowhere: 100,0 200,0
    """)
  text = each("Turn left on Road to Nowhere", "Start at Road and Rail and Nowhere")
  expect parse(town, text) is :unreadable(reason) and reason.contains("could mean two things")

  // Each meaning can still be said in other words.
  (road, nowhere) = (street(town, "Road"), street(town, "Nowhere"))
  expect parse(town, "Turn left on Road and continue to Nowhere")
    == :walk(:turn(:left, road), :street(nowhere), :counting)
  expect parse(town, "Turn left on Road to Nowhere to the end")
    == :walk(:turn(:left, street(town, "Road to Nowhere")), :end, :counting)
  expect parse(town, "Start at Nowhere and Road and Rail")
    == :start(nowhere, street(town, "Road and Rail"), none)
}
