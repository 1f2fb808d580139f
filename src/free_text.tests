// Directions that are written in a note, a heading or a remark, where they have to stop the trace.
import random { Rng }
import extra/tui { Frame }
import ./desk { Desk }
import ./explain
import ./fixtures { first_page, pages_of, riverside, started, stop, totals }
import ./keyboard { ctrl_g, ctrl_home }
import ./plan { teams_of }
import ./scribbler { random_sentence, random_town, remarks, with_full_stop, with_some_periods }

test "a direction in a note stops the trace, and the page says so" {
  note = each("Note: It's dark. Continue to Third.", "Note: Continue to Third.")
  [page, summary] = pages_of(riverside(), """
    Team West
    Start at Alder and First facing east.
    {note}
    Turn left on First and continue to Birch.
    """)
    else panic("one team makes two pages")
  expect page.contains("INCOMPLETE. They stop at sentence 2 of 3:\n  {note}\n")
  expect page.contains("a line of their own") and summary.contains("Blocks missed: 29\n")
}

test "a direction in a heading stops the trace, and isn't part of the team's name" {
  page =
    pages_of(riverside(), "Team West. Start at Alder and First facing east. Continue to Third.")[0]
  expect page.starts_with("Team West\n") and page.contains("INCOMPLETE")
  expect page.contains("a line of their own") and page.contains("Missed blocks in area West: 17\n")
}

test "a period in a team's name and advice in a note aren't directions" {
  expect pages_of(riverside(), """
    Team St. Mary
    Start at Alder and First facing east.
    Note: It's dark. Turn around if the gate is shut.
    Continue to Third.
    """)[0]
    .starts_with("""
      Team St. Mary

        1. Start at Alder and First facing east.
        2. Note: It's dark. Turn around if the gate is shut.
        3. Continue to Third.                                                   240 m

      Counting 240 m
      """)
}

fn underlined_text(frame: Frame) -> Text {
  frame.runs().join([]).filter(run => run.style.underline).map(run => run.text).join("")
}

test "a direction in a note or a heading is shown like any other stop" {
  (line, marked, message) = each(
    ("Note: Dark. Turn around.", "Note: Dark. Turn around.", "Team West stops at sentence 2."),
    ("Team East. Turn around.", "Turn around.", "Team East stops at sentence 1."),
  )
  var desk = Desk.new(riverside(), "{started}{line}\nTurn left on First.", (120, 30))
  frame = desk.frame_after("{ctrl_home}{ctrl_g}")
  expect desk.state.caret() == started.size + line.size
  expect frame.text().contains("1 team stopped") and frame.text().contains(message)
  expect frame.text().contains("Put directions on a line of their own.")
  expect underlined_text(frame) == marked
}

test "a note's direction is noticed even if it can't be walked, or could mean two things" {
  town = fixtures.town_of("""
    street Road: 0,0 100,0
    street Nowhere: 100,0 100,100
    street Road to Nowhere: 0,0 -100,0
    street Elm Ave.: 0,0 0,100
    """)
  (note, is_stopped) = each(
    ("Start at Nowhere and Elm Ave.", true),
    ("Turn left on Road to Nowhere.", true),
    ("Dark. (Then turn around.) Take care.", true),
    ("Continue to Elm Ave. It's dark.", true),
    ("Continue to Elm Ave. if the gate is shut.", false),
    (`"Continue to Elm Ave." if the gate is shut.`, false),
    ("Continue to Elm Ave. - it's dark.", true),
    (`"It's dark. Turn around." and wait`, true),
    ("(Turn around (slowly))!", true),
    ("Turn left on Road. and look under the bridge.", false),
    ("If it's shut, turn around.", false),
  )
  expect (teams_of(town, "Note: {note}")[0].stop() is not none) == is_stopped
}

test "a heading's name ends at the period before its first direction" {
  (heading, name, stray) = each(
    ("Team St. Mary. Turn around. Turn around.\r", "St. Mary", "Turn around. Turn around."),
    ("Team West. Night shift. (Turn around)", "West. Night shift", "Turn around)"),
    ("Team West. - “Turn around!”", "West", "“Turn around!”"),
    ("Team. Turn around", "", "Turn around"),
    ("Team Turn Around.", "Turn Around", ""),
  )
  team = teams_of(riverside(), "{heading}\n")[0]
  expect team.name == name and (team.stop()?.sentence.text else "") == stray
}

test "a whole direction in a remark stops the trace at the remark's sentence" {
  remark = each(
    "It's dark. Turn left on Third and continue to Birch.",
    "dark. continue to fifth. take care",
    "then turn around",
  )
  text = "Continue to Third ({remark}). Turn around."
  expect stop(text) == (2, "Put directions outside the parentheses. A remark isn't traced.")
  expect first_page(started + text).contains("sentence 2 of 3:\n  Continue to Third ({remark}).\n")
  expect totals(started + text) == [0, 29, 0]
}

test "a remark may begin as a direction does" {
  remark = each("Turn around if the gate is shut", "Dark. Keep left of the fence.", "walk to me")
  expect totals("{started}Continue to Third ({remark}).") == [2, 27, 0]
}

test "a remark doesn't hide a direction in a note or a heading" {
  line = each("Note:", "Note: It's dark.", "Team West.")
  ending = each(".", "", ". Take care.")
  team = teams_of(riverside(), "{line} Continue to Third (Dark. Look twice){ending}")[0]
  expect explain.why_stopped(riverside(), team) is some(why) and why.contains("a line of their own")
  expect stop("Note: Turn around (slowly) if the gate is shut (it often is).") is none
}

const then_north = "\nTurn left on First and continue to Birch."

test "punctuation doesn't hide a direction in a note or a remark" {
  line = each(
    `Note: Greet people with "Good evening." Continue to Third.`,
    `Note: Greet people with “Good evening.” Continue to Third.`,
    `Note - Continue to Third.`,
    `Note: "Continue to Third."`,
    `Continue to Third (Say "Good evening." Turn around).`,
    `Continue to Third (It's dark. Turn around!).`,
  )
  expect stop(line + then_north) is some((2, why)) and why.starts_with("Put directions")
  expect totals(started + line + then_north) == [0, 29, 0]
}

test "a direction with other words is advice, however it's punctuated" {
  line = each(
    `Note: Greet people with "Good evening." Turn around if the gate is shut.`,
    `Note: The sign says "Turn around".`,
  )
  expect stop(line + then_north) is none
  expect first_page(started + line + then_north).contains("Counting 100 m")
}

test "only a period begins or ends a note's sentence, and a quoted name isn't read" {
  line = each(
    "Note: It's dark! Continue to Third.",
    "Note: Turn around! Be careful.",
    `Note: Continue to "Third".`,
  )
  expect stop(line + then_north) is none
  expect first_page(started + line + then_north).contains("Counting 100 m")
}

// Returns some sentences, and those of them that come before the first direction if there is one.
fn remarks_and_directions(edit rng: Rng, town: City) -> (Text, Text?) {
  var text = "", before: Text? = none
  for _ in 0..rng.between(1, 4) {
    if rng.chance(0.3) {
      if before is none { before = text }
      text += " {with_full_stop(random_sentence(edit rng, town).0)}"
    } else {
      text += " {remarks[rng.below(remarks.size)]}."
    }
  }

  if rng.chance(0.3) { text = "{text.trim_suffix(".")}" }
  (text, before)
}

// The harm: a page gives the volunteers a direction that the trace has passed over.
test "a note or a heading stops the trace just when it has a direction" (seed: Int) {
  var rng = random.new(seed)
  town = random_town(edit rng)
  for _ in 0..10 {
    (text, before) = remarks_and_directions(edit rng, town)
    name = with_full_stop(with_some_periods(edit rng, "St Mary"))
    var lines = "Note:{text}\nTeam {name}{text}"
    if rng.chance(0.3) { lines = lines.lower_ascii() }
    [noted, headed] = teams_of(town, lines) else panic("there are two teams")
    expect (noted.stop() is none) == (before is none)
    expect (headed.stop() is none) == (before is none)
    expect headed.name.equals_no_case_ascii("{name}{before else text}".trim_suffix("."))
  }
}

const marks = "\"'“”‘’«»-–—!?¡…*_/[]&>•,;:⚠\u{fe0f}     \u{a0}".char_list()

fn some_marks(edit rng: Rng) -> Text {
  var text = ""
  for _ in 0..rng.below(4) { text.push_char(marks[rng.below(marks.size)]) }
  text
}

// What's put around a direction mustn't be mixed up with these names' own punctuation.
const punctuated_names: List<Text> = ["Westward Ho!", "St James'", "'Tis Row", "Route -", "\"É\""]

// Returns a direction, which may have a remark, with punctuation around it and no closing period.
fn punctuated_direction(edit rng: Rng, town: City) -> Text {
  var direction = random_sentence(edit rng, town).0
  if rng.chance(0.3) {
    direction = "Continue to {punctuated_names[rng.below(punctuated_names.size)]}"
  }

  if rng.chance(0.2) { direction += "{some_marks(edit rng)} (look twice)" }
  "{some_marks(edit rng)}{direction.trim_suffix(".")}{some_marks(edit rng)}"
}

// Returns whether a direction is noticed in this text, as a note, a heading and, if it can be one,
// a remark.
fn noticed(town: City, text: Str) -> List<Bool> {
  var lines: List<Text> = ["Note {text}", "Team West.{text}"]
  if not text.has('(') { lines.push("Continue to the end ({text}).") }
  lines.map(line => {
    teams_of(town, line)[0].sentences.any(
      sentence => sentence.move is :unreadable(reason) and reason.starts_with("Put directions")
    )
  })
}

test "no punctuation around a direction hides it, but any other word makes it advice" (seed: Int) {
  var rng = random.new(seed)
  town = random_town(edit rng, punctuated_names)
  for _ in 0..10 {
    var before = "", after = ""
    if rng.chance(0.5) { before = "Say hello{some_marks(edit rng)}." }
    if rng.chance(0.7) { after = ".{some_marks(edit rng)}" }
    if rng.chance(0.5) {
      after = ".{some_marks(edit rng)} {remarks[rng.below(remarks.size)]}"
    }

    direction = punctuated_direction(edit rng, town)
    expect not noticed(town, before + direction + after).has(false)
    for advice in ["Never {direction}", "{direction} slowly"] {
      expect not noticed(town, before + advice.replace(".", "") + after).has(true)
    }
  }
}
