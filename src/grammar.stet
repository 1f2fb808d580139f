// The language of directions. A sentence is read a phrase or a street name at a time, and each of
// those leads from one Draft to the next. Reading and completing both go by these same steps.
import ./city { City, StreetId }
import ./geometry { Compass, Hand, Side }
import ./periods
import ./walker { Course, Goal, Move }
import ./words { Word }

// What a sentence has said so far.
pub type Draft =
  | empty
  | wants_first_street              // Start at
  | has_first_street(StreetId)      // Start at Alder
  | wants_second_street(StreetId)   // Start at Alder and
  | has_corner(StreetId, StreetId)  // Start at Alder and First
  | wants_street(Aim)               // Turn left on
  | has_course(Course)              // Turn left on Alder
  | wants_goal(Course)              // Turn left on Alder and continue to
  | has_goal(Course, Goal)          // Turn left on Alder and continue to Fifth
  | finished(Move)

// A course that has no street yet.
pub type Aim = onward | side(Side) | hand(Hand) | compass(Compass)

pub fn Aim.along(self, street: StreetId) -> Course {
  match self {
    :onward => :onward_on(street)
    :side(side) => :turn(side, street)
    :hand(hand) => :keep(hand, street)
    :compass(compass) => :head(compass, street)
  }
}

// Fixed words that lead to `next`. The editor offers `text`, and accepts any of the `keys`.
pub data Phrase { text: Text, keys: List<Text>, next: Draft }

fn phrase(text: Str, next: Draft, synonyms: [Str] = []) -> Phrase {
  Phrase { text, keys: [words.key(text)] + synonyms.map(synonym => "{synonym} "), next }
}

const openings = list_openings()

fn list_openings() -> List<Phrase> {
  var found = List<Phrase>()
  for side in [Side.left, Side.right] {
    found.push(phrase("Turn {side.name} on", :wants_street(:side(side)), ["turn {side.name} onto"]))
  }

  found.push(phrase("Continue to", :wants_goal(:onward), ["continue straight to", "walk to"]))
  found.push(phrase("Continue on", :wants_street(:onward), [
    "continue straight on",
    "continue onto",
    "continue straight onto",
  ]))
  for hand in Hand.all {
    found.push(phrase("Keep {hand.name} on", :wants_street(:hand(hand)), ["keep {hand.name} onto"]))
  }

  found.push(phrase("Turn around", :has_course(:around)))
  for compass in Compass.all {
    name = compass.name
    found.push(phrase("Head {name} on", :wants_street(:compass(compass)), [
      "go {name} on",
      "walk {name} on",
    ]))
  }

  found.push(phrase("Start at", :wants_first_street, ["start at the corner of"]))
  found
}

// Returns the fixed words that may come next.
pub fn Draft.phrases(self) -> List<Phrase> {
  match self {
    :empty => openings
    :has_first_street(first) => [phrase("and", :wants_second_street(first), ["&"])]
    :has_corner(first, second) => Compass.all.map(compass => {
      phrase("facing {compass.name}", :finished(:start(first, second, compass)))
    })
    :has_course(course) => [
      phrase("and continue to", :wants_goal(course), ["and walk to", "continue to", "to"]),
    ]
    :wants_goal(course) => [
      phrase("the end", :has_goal(course, :end)),
      phrase("the fork", :has_goal(course, :fork)),
    ]
    :has_goal(course, goal) => [
      phrase(", just passing through", :finished(:walk(course, goal, :passing)), [
        "passing through",
      ]),
    ]
    :wants_first_street | :wants_second_street(_) | :wants_street(_) | :finished(_) => []
  }
}

pub fn Draft.wants_a_street(self) -> Bool {
  self is :wants_first_street | :wants_second_street(_) | :wants_street(_) | :wants_goal(_)
}

// Returns the draft after this street is named, or none if a street can't come next.
pub fn Draft.after_street(self, street: StreetId) -> Draft? {
  match self {
    :wants_first_street => :has_first_street(street)
    :wants_second_street(first) => :has_corner(first, street)
    :wants_street(aim) => :has_course(aim.along(street))
    :wants_goal(course) => :has_goal(course, :street(street))
    else => none
  }
}

// Returns what the sentence means if it ends here, or none if it can't end here.
pub fn Draft.move(self) -> Move? {
  match self {
    :has_corner(first, second) => :start(first, second, none)
    :has_course(course) => :face(course)
    :has_goal(course, goal) => :walk(course, goal, :counting)
    :finished(move) => move
    else => none
  }
}

// One way to read a sentence's first `word_count` words.
pub data Reading { draft: Draft, word_count: Size }

// Returns every reading of every beginning of the sentence. There can be several of one length,
// since a street may be called "Lewis and Clark".
pub fn readings(town: City, sentence: [Word]) -> List<Reading> {
  skipped = if sentence.first() is some(first) and first.key == "then" { 1 } else { 0 }
  var found: List<Reading> = [Reading { draft: :empty, word_count: skipped }], done = 0
  while done < found.size {
    found.append(next_readings(town, sentence, found[done]))
    done += 1
  }

  found
}

fn next_readings(town: City, sentence: [Word], reading: Reading) -> List<Reading> {
  rest = sentence[reading.word_count..]
  var found = List<Reading>()
  for option in reading.draft.phrases() {
    for key in option.keys {
      if words.begin_with(rest, key) {
        found.push(Reading { draft: option.next, word_count: reading.word_count + key.count(" ") })
      }
    }
  }

  for count in 1..=min(rest.size, town.spelling.most_words_in_a_name) {
    street = town.find_street(words.joined(rest[..count])) else continue
    draft = reading.draft.after_street(street) else break
    found.push(Reading { draft, word_count: reading.word_count + count })
  }

  found
}

pub fn parse(town: City, text: Str) -> Move {
  // The harm: the volunteers read a sentence one way, and the trace reads it another.
  claim every reading in readings(town, words.split(text)) {
    if reading.word_count == words.split(text).size and reading.draft.move() is some(move) {
      result == move or result is :unreadable(_)
    }
  }

  sentence = words.split(text)
  found = readings(town, sentence)
  moves = found.filter_map(reading => if reading.word_count == sentence.size {
    reading.draft.move()
  } else {
    none
  })

  if moves.first() is some(move) {
    if moves.all(other => other == move) and not periods.could_be_two(town, text, sentence) {
      return move
    }

    return :unreadable("It could mean two things, as these streets' names run together. Reword it.")
  }

  furthest = furthest_of(found)
  wanted = furthest.draft.expectation()
  stuck = sentence.get(furthest.word_count) else return :unreadable("It still needs {wanted}.")
  :unreadable("Expected {wanted}, not \"{text[stuck.start..stuck.end]}\".")
}

pub fn furthest_of(found: [Reading]) -> Reading {
  found.max_by(reading => reading.word_count) else panic("the empty draft is a reading")
}

pub fn is_a_sentence(town: City, sentence: [Word]) -> Bool {
  readings(town, sentence)
    .any(reading => reading.word_count == sentence.size and reading.draft.move() is not none)
}

fn Draft.expectation(self) -> Text {
  match self {
    :empty => "an opening such as \"Turn left on\" or \"Continue to\""
    :wants_first_street | :wants_second_street(_) | :wants_street(_) => "a street on the map"
    :has_first_street(_) => "\"and\" and a cross street"
    :has_corner(..) => "a period, or a heading such as \"facing north\""
    :has_course(_) => "a period or \"and continue to\""
    :wants_goal(_) => "a street on the map or \"the end\""
    :has_goal(..) => "a period or \"just passing through\""
    :finished(_) => "a period"
  }
}

// Returns whether a sentence can begin with these letters.
pub fn opens_with(letters: Str) -> Bool {
  "then ".starts_with(letters)
    or openings.any(opening => opening.keys.any(key => key.starts_with(letters)))
}
