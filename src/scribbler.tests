// Writes random maps, sentences and advice, in which the names may have a period after any word.
import random { Rng }
import ./city { City }
import ./fixtures { street, town_of }
import ./walker { Move }

// Some begin or end with another's words, and some have a word that could open a sentence.
pub const names: List<Text> = [
  "Main St", "Main St West", "N Main St", "St Thomas", "Elm Ave", "King Jr Walk", "Broadway",
]

pub fn with_some_periods(edit rng: Rng, name: Str) -> Text {
  var spelled = List<Text>()
  for word in name.words() {
    spelled.push(if rng.chance(0.4) { "{word}." } else { word })
  }

  spelled.join(" ")
}

// Each street crosses the one before it, like a flight of stairs.
pub fn stairs(spellings: [Text]) -> City {
  var text = ""
  for at, name in spellings {
    text += "street {name}: {(at + 1) / 2},{at / 2} {at / 2 + 1},{(at + 1) / 2}\n"
  }

  town_of(text)
}

pub fn random_town(edit rng: Rng, more_names: [Text] = []) -> City {
  var spellings = List<Text>()
  for name in names + more_names { spellings.push(with_some_periods(edit rng, name)) }
  stairs(spellings)
}

pub fn random_sentence(edit rng: Rng, town: City) -> (Text, Move) {
  one = with_some_periods(edit rng, names[rng.below(names.size)])
  other = with_some_periods(edit rng, names[rng.below(names.size)])
  (a, b) = (street(town, one), street(town, other))
  match rng.below(8) {
    0 => ("Start at {one} and {other}", :start(a, b, none))
    1 => ("Start at {one} & {other} facing north", :start(a, b, :north))
    2 => ("Turn left on {one}", :face(:turn(:left, a)))
    3 => ("Head east on {one} to {other}", :walk(:head(:east, a), :street(b), :counting))
    4 => ("Continue on {one} and continue to the end", :walk(:onward_on(a), :end, :counting))
    5 => ("Continue to {one}", :walk(:onward, :street(a), :counting))
    6 => ("Continue to {one}, just passing through", :walk(:onward, :street(a), :passing))
    else => ("Then turn around to {one} (passing through)", :walk(:around, :street(a), :passing))
  }
}

pub fn with_full_stop(text: Str) -> Text {
  if text.ends_with(".") { text } else { "{text}." }
}

// Some begin with a word that could carry on the sentence before, and some as a direction does.
pub const remarks: List<Text> = [
  "It's dark",
  "Just be careful",
  "To be safe, pair up",
  "A dog is loose",
  "And then wait",
  "Passing cars are fast",
  "Facing you is a park",
  "West of here is closed",
  "Meet at St. Thomas",
  "Turn around if the gate is shut",
  "Walk slowly",
  "Continue to Nowhere",
  "Then rest",
]
