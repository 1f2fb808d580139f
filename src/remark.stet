// Finds the remarks in parentheses that end a line's sentences. They're for the volunteers, so the
// grammar is given the line with their words blanked out.
import ./city { City }
import ./grammar
import ./walker { Move }
import ./words

// The byte offsets of what's between a pair of parentheses.
pub data Remark { start: Size, end: Size }

// A pair isn't a remark if its sentence reads on through it, as in "Continue to Main (North)" or
// "Continue to Third (passing through)".
pub fn find_all(town: City, line: Str) -> List<Remark> {
  if not line.has('(') { return [] }
  all = words.split(line)
  var found = List<Remark>(), first: Size = 0
  for word in all {
    (open, close) = grammar.closing_pair(town, line, word) else continue
    pair = Remark { start: open, end: close }
    from = all[first].start
    (start, _) =
      grammar.split_sentences(town, line[from..word.end]).last() else panic("there's a word")
    first = all.partition_point(each => each.start < from + start)
    next = all.partition_point(each => each.start < pair.end)
    if grammar.readings(town, all[first..]).any(reading => first + reading.word_count >= next) {
      continue
    }

    // The period of "Continue to Elm Ave. (Turn around)" is a full stop too.
    if line[word.end..].starts_with(".")
        and grammar.find_direction(town, line[pair.start..pair.end]) is not none {
      continue
    }

    found.push(pair)
    first = next
  }

  found
}

// Returns the text with spaces in place of its remarks, so that all else keeps its offset.
pub fn blank_out(text: Str, remarks: [Remark]) -> Text {
  var blanked = ""
  for remark in remarks {
    blanked.add(text[blanked.size..remark.start])
    blanked.add(" ".repeat(remark.end - remark.start))
  }

  blanked + text[blanked.size..]
}

// Whether a remark marks its stretch as passing through. "Watch for trucks passing through"
// doesn't, and "people just passing through" may or may not.
type Mark = absent | unclear | clear

const between_clauses = ascii_set(",.;:!-")

fn mark_in(remark: Str) -> Mark {
  dashed = remark.replace("—", "-").replace("–", "-")
  clauses = dashed.split_in(between_clauses).map(clause => words.key(clause))
  if clauses.any(key => key is "just passing through " | "passing through ") { return :clear }
  if clauses.any(
    key => key.contains("just passing through") or key.starts_with("passing through")
  ) {
    return :unclear
  }

  :absent
}

// Returns the move of a sentence that has this remark, given its move without it.
pub fn applied(town: City, remark: Str, bare: Move) -> Move {
  // Advice changes nothing.
  claim if grammar.find_direction(town, remark) is none and mark_in(remark) is :absent {
    result == bare
  }

  // The harms: the volunteers follow a direction that the trace has passed over, or they pass
  // through a block that's shown as counted, or a remark sends the trace another way.
  claim if grammar.find_direction(town, remark) is not none { result is :unreadable(_) }
  claim if result is :walk(_, _, :counting) { mark_in(remark) is :absent }
  claim result == bare
    or result is :unreadable(_)
    or (bare is :walk(course, goal, _) and result == :walk(course, goal, :passing))

  if grammar.find_direction(town, remark) is not none {
    return :unreadable("Put directions outside the parentheses. A remark isn't traced.")
  }

  :walk(course, goal, :counting) = bare else return bare
  match mark_in(remark) {
    :absent => bare
    :clear => :walk(course, goal, :passing)
    :unclear => :unreadable(
      "Is it counted? Put \"just passing through\" before the remark, or reword the remark."
    )
  }
}
