// A period may end a sentence or shorten a word of a name. These tests mix the two.
import random
import ./complete
import ./desk { Desk }
import ./fixtures { oddville, pages_of, town_of }
import ./keyboard { tab }
import ./plan
import ./scribbler { names, random_sentence, random_town, remarks, stairs, with_full_stop }
import ./walker { Move }

fn sentences(line: Str) -> List<Text> {
  split_sentences(oddville(), line).map(((start, end)) => "{line[start..end]}")
}

test "a period ends a sentence unless it's in a name" {
  expect sentences("  Turn around.  Continue to Vee ") == ["Turn around.", "Continue to Vee"]
  expect sentences("Turn left on St. Éloi St. and continue to the end.").size == 1
  expect sentences("Continue to St. Éloi St. Turn around")
    == ["Continue to St. Éloi St.", "Turn around"]
  expect sentences(" .. ").is_empty()
}

test "a name isn't cut at a word that could open a sentence" {
  town = town_of("street King Jr. Walk: 0,0 9,0\nstreet B: 0,0 0,9")
  expect split_sentences(town, "Start at King Jr. Walk and B").size == 1
}

test "a sentence may open with a word that follows a period in another street's name" {
  town = town_of("""
    street Canal St. Walk: 0,0 9,0
    street Elm St.: 0,0 0,9
    street River: 0,0 -9,0
    street River Walk: 0,0 0,-9
    """)
  expect split_sentences(town, "Turn left on {each("Elm St", "River")}. Walk to the end.").size == 2
}

test "a period in a name doesn't end the sentence just because the map leaves it out" {
  town = town_of("""
    street Main St: 0,0 100,0 200,0
    street First: 0,0 0,100
    street St Mary: 100,0 100,100
    street Elm Ave: 200,0 200,100
    """)
  (text, purpose) = each(
    (
      "Start at Main St and First facing east. Continue to Elm Ave., just passing through.",
      "passing",
    ),
    ("Start at Main St. and First facing east. Continue to St. Mary.", "counting"),
  )
  team = plan.teams_of(town, text)[0]
  expect team.stop() is none
    and team.walk.legs.size == 2
    and team.walk.legs[1].purpose.name == purpose
}

test "words that could be one sentence or two stop the trace" {
  town = town_of("""
    street First: 0,0 0,100
    street Canal St.: 0,0 -100,0
    street Canal St. Walk: 0,0 -100,40
    street Oak: -100,0 -100,40
    """)
  start = "Start at First and Canal St. facing north."
  expect plan.teams_of(town, "{start} Turn left on Canal St. Walk to Oak.")[0].stop()?.refusal
    is some(:unreadable(_))

  // Each meaning can still be said.
  (text, length) = each(
    ("Turn left on Canal St. Continue to Oak.", 100),
    ("Turn left on Canal St Walk to Oak.", 108),
    ("Turn left on Canal St. Walk and continue to Oak.", 108),
  )
  legs = plan.teams_of(town, "{start} {text}")[0].walk.legs
  expect legs.flat_map(leg => leg.steps).map(step => town.blocks[step.block].length) == [length]
}

test "a line means the same whatever periods its names have, there or on the map" (seed: Int) {
  var rng = random.new(seed), line = "", moves = List<Move>()
  town = random_town(edit rng)
  for _ in 0..4 {
    (sentence, move) = random_sentence(edit rng, town)
    line += "{with_full_stop(sentence)} "
    moves.push(move)
  }

  expect plan.teams_of(town, line)[0].sentences.map(sentence => sentence.move) == moves
}

test "two sentences are never taken to mean something else, even if a name spans them" (seed: Int) {
  var rng = random.new(seed)
  town = random_town(edit rng, names.map(name => "{name} Walk"))
  for _ in 0..10 {
    (sentence, move) = random_sentence(edit rng, town)
    line = "{with_full_stop(sentence)} Walk to the end."
    moves = plan.teams_of(town, line)[0].sentences.map(each => each.move)
    expect moves == [move, :walk(:onward, :end, :counting)] or moves is [:unreadable(_)]
  }
}

test "a remark changes no sentence's meaning, whatever periods the names have" (seed: Int) {
  var rng = random.new(seed), plain = "", line = ""
  town = random_town(edit rng, names.map(name => "{name} Walk"))
  for _ in 0..6 {
    sentence: Text = if rng.chance(0.2) {
      "Walk to the end"
    } else {
      random_sentence(edit rng, town).0
    }

    // A period that the map lacks would be a full stop.
    last = words.split(sentence).last() else panic("a sentence has words")
    ended: Text = if town.spelling.is_abbreviation(last) {
      sentence
    } else {
      sentence.trim_suffix(".")
    }

    remark = "({remarks[rng.below(remarks.size)]}. {remarks[rng.below(remarks.size)]})"
    plain += "{ended}. "
    line += "{ended} {remark}. "
  }

  sentences = plan.teams_of(town, line)[0].sentences
  expect sentences.map(each => each.move)
    == plan.teams_of(town, plain)[0].sentences.map(each => each.move)
  expect sentences.map(each => each.text).join(" ") == line.trim_end()
}

test "a letter after a name's period is completed as the rest of a longer name" {
  town = town_of("""
    street Main: 0,0 100,0 200,0
    street First: 0,0 0,100
    street Oak St.: 100,0 100,100
    street Oak St. West: 200,0 200,100
    """)
  start = "Start at Main and First facing east.\n"
  var desk = Desk.new(town, "{start}Continue to Oak St. W")
  expect desk.state.suggestions.value.map(each => "{each.label}, {each.detail}")
    == ["Oak St. West, 200 m"]
  expect desk.text_after(tab) == "{start}Continue to Oak St. West"
  expect pages_of(town, desk.state.text())[0].contains("Counting 200 m")
}

fn labels(town: City, before: Str) -> List<Text> {
  complete.suggestions(town, before).map(each => "{each.label.replace(".", "")}")
}

fn leg_count(town: City, text: Str) -> Int {
  plan.teams_of(town, text).sum(team => team.walk.legs.size)
}

// This follows suggestions on a map with no periods, and types the same words on one that has some.
test "periods in names never get in the way of typing a walk" (seed: Int) {
  var rng = random.new(seed), plain_text = "", text = "", finished = 0
  (plain, town) = (stairs(names), random_town(edit rng))
  for _ in 0..20 {
    // One that replaces more than a space lengthens the last name, which could have been picked
    // then.
    offered = complete.suggestions(plain, plain_text).filter(each => each.typed_size <= 1)
    choice = rng.choice(offered)
    if choice is none or choice?.label == "." {
      (plain_text, text) = ("{plain_text}. ", "{with_full_stop(text.trim_end())} ")
      finished = leg_count(plain, plain_text)
      continue
    }

    // The harm: a Tab too many marks a stretch as passing through.
    expect labels(town, text).first() != ", just passing through"

    label = choice?.label else panic("there's a choice")
    spelled: Text =
      town.find_street(words.key(label)).map(id => "{town.street_name(id)}") else label
    for typed in 0..spelled.trim_suffix(".").size {
      before = "{text}{spelled[..typed]}"
      expect labels(town, before).has(label) and leg_count(town, before) >= finished
    }

    (plain_text, text) = ("{plain_text}{label} ", "{text}{spelled} ")
  }
}
