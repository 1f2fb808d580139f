// A period may end a sentence or shorten a word of a name. These tests mix the two.
import random { Rng }
import ./city { City }
import ./complete
import ./fixtures { street, town_of }
import ./plan
import ./walker { Move }
import ./words

// Some begin or end with another's words, and some have a word that could open a sentence.
const names: List<Text> = [
  "Main St", "Main St West", "N Main St", "St Thomas", "Elm Ave", "King Jr Walk", "Broadway",
]

fn with_some_periods(edit rng: Rng, name: Str) -> Text {
  var spelled = List<Text>()
  for word in name.words() {
    spelled.push(if rng.chance(0.4) { "{word}." } else { word })
  }

  spelled.join(" ")
}

// Each street crosses the one before it, like a flight of stairs.
fn stairs(spellings: [Text]) -> City {
  var text = ""
  for at, name in spellings {
    text += "street {name}: {(at + 1) / 2},{at / 2} {at / 2 + 1},{(at + 1) / 2}\n"
  }

  town_of(text)
}

fn random_town(edit rng: Rng, more_names: [Text] = []) -> City {
  var spellings = List<Text>()
  for name in names + more_names { spellings.push(with_some_periods(edit rng, name)) }
  stairs(spellings)
}

fn random_sentence(edit rng: Rng, town: City) -> (Text, Move) {
  one = with_some_periods(edit rng, names[rng.below(names.size)])
  other = with_some_periods(edit rng, names[rng.below(names.size)])
  (a, b) = (street(town, one), street(town, other))
  match rng.below(8) {
    0 => ("Start at {one} and {other}", :start(a, b, none))
    1 => ("Start at {one} & {other} facing north", :start(a, b, :north))
    2 => ("Turn left on {one}", :face(:turn(:left, a)))
    3 => ("Head east on {one} to {other}", :walk(:head(:east, a), :street(b), :counting))
    4 => ("Continue on {one} and continue to the end", :walk(:onward_on(a), :end, :counting))
    5 => ("Continue to {one}", :walk(:onward, :street(a), :counting))
    6 => ("Continue to {one}, just passing through", :walk(:onward, :street(a), :passing))
    else => ("Then turn around to {one} (passing through)", :walk(:around, :street(a), :passing))
  }
}

fn with_full_stop(text: Str) -> Text {
  if text.ends_with(".") { text } else { "{text}." }
}

test "a line means the same whatever periods its names have, there or on the map" (seed: Int) {
  var rng = random.new(seed), line = "", moves = List<Move>()
  town = random_town(edit rng)
  for _ in 0..4 {
    (sentence, move) = random_sentence(edit rng, town)
    line += "{with_full_stop(sentence)} "
    moves.push(move)
  }

  expect plan.teams_of(town, line)[0].sentences.map(sentence => sentence.move) == moves
}

test "two sentences are never taken to mean something else, even if a name spans them" (seed: Int) {
  var rng = random.new(seed)
  town = random_town(edit rng, names.map(name => "{name} Walk"))
  for _ in 0..10 {
    (sentence, move) = random_sentence(edit rng, town)
    line = "{with_full_stop(sentence)} Walk to the end."
    moves = plan.teams_of(town, line)[0].sentences.map(each => each.move)
    expect moves == [move, :walk(:onward, :end, :counting)] or moves is [:unreadable(_)]
  }
}

// Some begin with a word that could carry on the sentence before, and some as a direction does.
const remarks: List<Text> = [
  "It's dark",
  "Just be careful",
  "To be safe, pair up",
  "A dog is loose",
  "And then wait",
  "Passing cars are fast",
  "Facing you is a park",
  "West of here is closed",
  "Meet at St. Thomas",
  "Turn around if the gate is shut",
  "Walk slowly",
  "Continue to Nowhere",
  "Then rest",
]

test "a remark changes no sentence's meaning, whatever periods the names have" (seed: Int) {
  var rng = random.new(seed), plain = "", line = ""
  town = random_town(edit rng, names.map(name => "{name} Walk"))
  for _ in 0..6 {
    sentence: Text = if rng.chance(0.2) {
      "Walk to the end"
    } else {
      random_sentence(edit rng, town).0
    }

    // A period that the map lacks would be a full stop.
    last = words.split(sentence).last() else panic("a sentence has words")
    ended: Text = if town.is_abbreviation(last) { sentence } else { sentence.trim_suffix(".") }
    remark = "({remarks[rng.below(remarks.size)]}. {remarks[rng.below(remarks.size)]})"
    plain += "{ended}. "
    line += "{ended} {remark}. "
  }

  sentences = plan.teams_of(town, line)[0].sentences
  expect sentences.map(each => each.move)
    == plan.teams_of(town, plain)[0].sentences.map(each => each.move)
  expect sentences.map(each => each.text).join(" ") == line.trim_end()
}

// Returns some sentences, and those of them that come before the first direction if there is one.
fn remarks_and_directions(edit rng: Rng, town: City) -> (Text, Text?) {
  var text = "", before: Text? = none
  for _ in 0..rng.between(1, 4) {
    if rng.chance(0.3) {
      if before is none { before = text }
      text += " {with_full_stop(random_sentence(edit rng, town).0)}"
    } else {
      text += " {remarks[rng.below(remarks.size)]}."
    }
  }

  if rng.chance(0.3) { text = "{text.trim_suffix(".")}" }
  (text, before)
}

// The harm: a page gives the volunteers a direction that the trace has passed over.
test "a note or a heading stops the trace just when it has a direction" (seed: Int) {
  var rng = random.new(seed)
  town = random_town(edit rng)
  for _ in 0..10 {
    (text, before) = remarks_and_directions(edit rng, town)
    name = with_full_stop(with_some_periods(edit rng, "St Mary"))
    var lines = "Note:{text}\nTeam {name}{text}"
    if rng.chance(0.3) { lines = lines.lower_ascii() }
    [noted, headed] = plan.teams_of(town, lines) else panic("there are two teams")
    expect (noted.walk.refusal is none) == (before is none)
    expect (headed.walk.refusal is none) == (before is none)
    expect headed.name.equals_no_case_ascii("{name}{before else text}".trim_suffix("."))
  }
}

const marks = "\"'“”‘’«»-–—!?¡…*_/[]&>•,;:⚠\u{fe0f}     \u{a0}".char_list()

fn punctuation(edit rng: Rng) -> Text {
  var text = ""
  for _ in 0..rng.below(4) { text.push_char(marks[rng.below(marks.size)]) }
  text
}

// What's put around a direction mustn't be mixed up with these names' own punctuation.
const punctuated_names: List<Text> = ["Westward Ho!", "St James'", "'Tis Row", "Route -", "\"É\""]

// Returns a direction, which may have a remark, with punctuation around it and no closing period.
fn punctuated_direction(edit rng: Rng, town: City) -> Text {
  var direction = random_sentence(edit rng, town).0
  if rng.chance(0.3) {
    direction = "Continue to {punctuated_names[rng.below(punctuated_names.size)]}"
  }

  if rng.chance(0.2) { direction += "{punctuation(edit rng)} (look twice)" }
  "{punctuation(edit rng)}{direction.trim_suffix(".")}{punctuation(edit rng)}"
}

// Returns whether a direction is noticed in this text, as a note, a heading and, if it can be one,
// a remark.
fn noticed(town: City, text: Str) -> List<Bool> {
  var lines: List<Text> = ["Note {text}", "Team West.{text}"]
  if not text.has('(') { lines.push("Continue to the end ({text}).") }
  lines.map(line => {
    plan.teams_of(town, line)[0].sentences.any(
      sentence => sentence.move is :unreadable(reason) and reason.starts_with("Put directions")
    )
  })
}

test "no punctuation around a direction hides it, but any other word makes it advice" (seed: Int) {
  var rng = random.new(seed)
  town = random_town(edit rng, punctuated_names)
  for _ in 0..10 {
    var before = "", after = ""
    if rng.chance(0.5) { before = "Say hello{punctuation(edit rng)}." }
    if rng.chance(0.7) { after = ".{punctuation(edit rng)}" }
    if rng.chance(0.5) {
      after = ".{punctuation(edit rng)} {remarks[rng.below(remarks.size)]}"
    }

    direction = punctuated_direction(edit rng, town)
    expect not noticed(town, before + direction + after).has(false)
    for advice in ["Never {direction}", "{direction} slowly"] {
      expect not noticed(town, before + advice.replace(".", "") + after).has(true)
    }
  }
}

fn labels(town: City, before: Str) -> List<Text> {
  complete.suggestions(town, before).map(each => "{each.label.replace(".", "")}")
}

fn leg_count(town: City, text: Str) -> Int {
  plan.teams_of(town, text).sum(team => team.walk.legs.size)
}

// This follows suggestions on a map with no periods, and types the same words on one that has some.
test "periods in names never get in the way of typing a walk" (seed: Int) {
  var rng = random.new(seed), plain_text = "", text = "", finished = 0
  (plain, town) = (stairs(names), random_town(edit rng))
  for _ in 0..20 {
    // One that replaces more than a space lengthens the last name, which could have been picked
    // then.
    offered = complete.suggestions(plain, plain_text).filter(each => each.typed_size <= 1)
    choice = rng.choice(offered)
    if choice is none or choice?.label == "." {
      (plain_text, text) = ("{plain_text}. ", "{with_full_stop(text.trim_end())} ")
      finished = leg_count(plain, plain_text)
      continue
    }

    // The harm: a Tab too many marks a stretch as passing through.
    expect labels(town, text).first() != ", just passing through"

    label = choice?.label else panic("there's a choice")
    spelled: Text =
      town.find_street(words.key(label)).map(id => "{town.street_name(id)}") else label
    for typed in 0..spelled.trim_suffix(".").size {
      before = "{text}{spelled[..typed]}"
      expect labels(town, before).has(label) and leg_count(town, before) >= finished
    }

    (plain_text, text) = ("{plain_text}{label} ", "{text}{spelled} ")
  }
}
