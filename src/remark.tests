import ./fixtures { first_page, riverside, started, stop, totals, town_of }
import ./plan
import ./walker { Move }

fn moves(town: City, text: Str) -> List<Move> {
  plan.teams_of(town, text)[0].sentences.map(sentence => sentence.move)
}

test "a remark is printed with its sentence" {
  text = """
    Team West
    Start at Alder and First facing east (meet by the library).
    Continue to Third (look under the bridge).
    """
  expect first_page(text.replace("\n", each("\n", "\r\n"))).starts_with("""
    Team West

      1. Start at Alder and First facing east (meet by the library).
      2. Continue to Third (look under the bridge).                           240 m

    Counting 240 m
    """)
  expect totals(text) == [2, 27, 0]
}

test "a remark's periods don't end its sentence, and the end of the line does" {
  text = started
    + "Continue to Third (It's dark here. Bring a light, stay together, and look in every doorway.). "
    + "Turn left on Third and continue to Birch (both sides){each("", " ", "\r\n")}"
  expect first_page(text).contains("""
      2. Continue to Third (It's dark here. Bring a light, stay together,
         and look in every doorway.).                                         240 m
      3. Turn left on Third and continue to Birch (both sides)                100 m

    Counting 340 m
    """)
  expect totals(text) == [3, 26, 0]
}

test "a stretch that's passed through may have a remark" {
  mark = each(", just passing through", " (passing through)")
  text = "{started}Continue to Third{mark} (stay on the lit side)."
  expect first_page(text).contains("Counting 0 m, passing through 240 m.")
  expect totals(text) == [0, 29, 0]
}

test "a sentence with a remark is refused for the same reason as without" {
  turn = each("Turn right on Third", "Turn left on Thrid", "Turn left on")
  remark = each("by the church", "Dark. Turn around.")
  stopped = stop("Continue to Third.\n{turn} ({remark}).\nContinue to Birch.")
  expect stopped is some((3, _)) and stopped == stop("Continue to Third.\n{turn}.")
}

test "a mention of passing through comes after a sentence's own fault, and after a direction" {
  expect stop("Turn right on First (just passing through).")
    == (2, "First doesn't go right here. It goes left (north).")
  expect stop("Continue to Cedar (only passing through).")
    == (2, "Alder doesn't reach Cedar in that direction.")
  expect stop("Continue to Third (just passing through. Turn around).")
    == (2, "Put directions outside the parentheses. A remark isn't traced.")
}

test "a turn with a remark leads on to the next sentence" {
  text =
    "Continue to Third.\nTurn left on Third (by the church).{each("\n", " ")}Continue to Birch."
  expect stop(text) is none and first_page(started + text).contains("Counting 340 m")
}

test "other parentheses are read as if they were spaces" {
  (text, number) = each(
    ("Continue to Third (look under the bridge.", 2),
    ("Continue (carefully) to Third.", 2),
    ("(Look under the bridge).", 2),
    ("Continue to Third (look under\nthe bridge).", 2),
    ("Continue to Third (look (twice) under the bridge).", 2),
    ("Continue to Third (look under the bridge (twice)).", 2),
    ("Continue to Third (dark) (look under the bridge).", 2),
    ("Continue to Third (dark), just passing through.", 2),
    ("Continue to Third (It's dark.) Turn around.", 2),
    ("Continue to Third. (Look under the bridge).", 3),
    ("Continue to Third (dark). (Look under the bridge).", 3),
  )
  expect stop(text) is some((at, _)) and at == number
  expect stop(text) == stop(text.replace("(dark). ", ". ").replace("(", " ").replace(")", " "))
}

const bracketed = """
  street Main: 0,0 100,0 200,0 300,0 400,0
  street Oak: 0,0 0,100
  street Oak (North): 100,0 100,100
  street Elm Ave.: 200,0 200,100
  street Ash (Old). Side: 300,0 300,100
  street Pine (E.) Row: 400,0 400,100
  """

test "parentheses that a sentence reads on through aren't a remark" {
  town = town_of(bracketed)
  line = each(
    "Continue to Oak (North).",
    "Continue to Ash (Old). Side.",
    "Continue to Elm Ave. (just passing through).",
    "Continue to Elm Ave. (Turn around).",
    "Turn around. Start at Main and Oak (facing east).",
    "Turn left on Main (to Oak)",
    "Turn around (...).",
  )
  expect find_all(town, line).is_empty()
  expect not moves(town, line).any(move => move is :unreadable(_))
}

test "a remark may follow a name's own period or parentheses" {
  town = town_of(bracketed)
  sentence = each("Continue to Elm Ave.", "Continue to Oak (North)", "Continue to Oak")
  advice = each("walk slowly", "Just be careful.", "north side", "café")
  expect moves(town, "{sentence} ({advice}). Turn around") == moves(town, "{sentence}\nTurn around")
}

test "a sentence is carried on past a remark's period as it would be without the remark" {
  expect first_page("{started}Continue to Third (it's dark). Just passing through.")
    .contains("Counting 0 m, passing through 240 m.")
}

test "a remark that may or may not be that mark stops a sentence that would count" {
  remark = each(
    "we're just passing through",
    "Dark. Passing through here.",
    "It's dark. Just passing through!",
    "East counts it—passing through",
  )
  expect stop("Continue to Third ({remark}).") is some((2, why)) and why.contains("Is it counted?")
  expect stop("Continue to Third, just passing through ({remark}).") is none
}

test "any other mention of passing through stops the trace" {
  remark = each(
    "Already counted? Passing through",
    "only passing through",
    "just passing-through",
    "\"passing through\"",
    "dark/passing through",
    "watch for trucks, buses, etc. passing through",
    "watch for trucks passing through",
    "count everyone: sleeping, sitting, passing through",
  )
  text = "Continue to Third ({remark})."
  expect stop(text) is some((2, why)) and why.contains("Is it counted?")
  expect totals(started + text) == [0, 29, 0]
}

test "a remark that begins with the mark, or follows it, counts nothing" {
  ending = each(
    " (passing through)",
    " (just passing through, stay on the lit side)",
    " (Passing through. Stay together)",
    " (passing through, as are the trucks passing through)",
    ", just passing through (watch for trucks passing through)",
  )
  text = "Continue to Third{ending}."
  expect stop(text) is none
  expect first_page(started + text).contains("Counting 0 m, passing through 240 m.")
}

test "one of the mark's words is only advice" {
  expect first_page("{started}Continue to Third (watch for passing trucks).")
    .contains("Counting 240 m")
}

test "another wording of the mark is only advice" {
  expect first_page("{started}Continue to Third (don't count).").contains("Counting 240 m")
}

test "the mark stops a sentence that walks nothing" {
  (text, number) = each(
    ("facing east.\nTurn left on First (just passing through).", 2),
    ("facing east (just passing through).\nTurn left on First.", 1),
  )
  whole = "Team West\nStart at Alder and First {text}\nContinue to Cedar."
  expect first_page(whole).contains("They stop at sentence {number} of 3")
  expect first_page(whole).contains("belongs on a sentence that walks somewhere")
  expect totals(whole) == [0, 29, 0]
}

const scraps: List<Text> = [
  "(", ")", ".", " ", ", ", "é", " (dark)", "). ", "Continue to ", "Turn around", "Oak", "Elm Ave.",
  " (North)", "passing through", "Then ",
]

test "however parentheses are strewn, every word is in just one sentence" (picks: [u8; 24]) {
  line = picks.map(pick => scraps[pick % scraps.size]).join("")
  teams = plan.teams_of(town_of(bracketed), line)
  sentences = teams.flat_map(team => team.sentences)
  expect sentences.map(sentence => words.key(sentence.text)).join("") == words.key(line)
  for sentence in sentences {
    for each in sentence.remarks {
      expect sentence.text[each.start - 1] == '(' and sentence.text[each.end] == ')'
    }
  }
}
