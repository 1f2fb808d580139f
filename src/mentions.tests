// Builds remarks around the words "passing through", from parts whose effect is known, and checks
// what each does to every kind of sentence.
import random { Rng }
import ./fixtures { riverside }
import ./plan

// A remark marks its stretch only if all of its parts are plain.
data Parts { plain: List<Text>, other: List<Text> }

const openings = Parts {
  plain: ["", " ", "just ", " just \u{a0}"],
  other: [
    "only ",
    "just just ",
    "we're just ",
    "just, ",
    "just-",
    "“",
    "_",
    "- ",
    ", ",
    "Dark. ",
    "counted? just ",
    "trucks, etc. ",
    "café/",
    "⚠\u{fe0f}",
  ],
}

const gaps = Parts {
  plain: [" ", "  ", "\t", "\u{a0}"],
  other: ["-", " — ", ", ", ". ", "_", "\" \"", "+", "\u{200b}"],
}

// None is empty, since a sentence may then read on through the parentheses.
const endings = Parts {
  plain: [", dark", ". Dark.", ": dark", " ; dark", "!", " - dark", "–dark", " —"],
  other: ["?", "? Ask.", " here", " it, go slow", "”", "\", dark", "/dark", "…", "*"],
}

// Returns a part, and whether it's plain.
fn pick(edit rng: Rng, parts: Parts) -> (Text, Bool) {
  is_plain = rng.chance(0.7)
  texts = if is_plain { parts.plain } else { parts.other }
  (texts[rng.below(texts.size)], is_plain)
}

fn in_any_case(edit rng: Rng, text: Str) -> Text {
  var mixed = ""
  for char in text.chars {
    mixed += if rng.chance(0.3) { "{char}".upper_ascii() } else { "{char}" }
  }

  mixed
}

type Outcome = counted | passed | stands | stops

fn outcome(sentence: Str, remark: Str) -> Outcome {
  text = "Start at Alder and First facing east.\n{sentence} ({remark})."
  legs = plan.teams_of(riverside(), text)[0].walk.legs
  leg = legs.get(1) else return :stops
  if leg.steps.is_empty() { :stands } else if leg.purpose is :passing { :passed } else { :counted }
}

const counting = ["Continue to Third", "Turn left on First and continue to the end"]
const marked = ["Continue to Third, just passing through", "Continue to Third (passing through)"]
const standing = ["Turn left on First", "Head east on Alder", "Start at Birch and Third"]

// The harm: the page tells the volunteers one thing about a stretch, and the count says another.
test "a mention marks its stretch if it's plain and first, and is never ignored" (seed: Int) {
  var rng = random.new(seed)
  for _ in 0..10 {
    parts = [pick(edit rng, openings), pick(edit rng, gaps), pick(edit rng, endings)]
    remark = in_any_case(edit rng, "{parts[0].0}passing{parts[1].0}through{parts[2].0}")
    expected: Outcome = if parts.all(part => part.1) { :passed } else { :stops }
    for sentence in counting { expect outcome(sentence, remark) == expected }
    for sentence in marked { expect outcome(sentence, remark) == :passed }
    for sentence in standing { expect outcome(sentence, remark) == :stops }
  }
}

test "words that are only like those change nothing" (seed: Int) {
  var rng = random.new(seed)
  for (first, second) in [
    ("trespassing", "through"),
    ("épassing", "through"),
    ("passing", "throughout"),
    ("through", "passing"),
    ("passing 2", "through"),
    ("passing right", "through"),
    ("pasing", "through"),
  ] {
    remark = "{pick(edit rng, openings).0}{first}{pick(edit rng, gaps).0}{second}"
    for sentence in counting { expect outcome(sentence, remark) == :counted }
    for sentence in standing { expect outcome(sentence, remark) == :stands }
  }
}
