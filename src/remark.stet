// Finds the remarks in parentheses that end a line's sentences. They're for the volunteers, so the
// grammar is given the line with their words blanked out.
import unicode
import ./city { City }
import ./free_text
import ./grammar
import ./periods
import ./punctuation
import ./walker { Move }
import ./words { Word }

// The byte offsets of what's between a pair of parentheses.
pub data Remark { start: Size, end: Size }

// A pair isn't a remark if its sentence reads on through it, as in "Continue to Main (North)" or
// "Continue to Third (passing through)".
pub fn find_all(town: City, line: Str) -> List<Remark> {
  if not line.has('(') { return [] }
  all = words.split(line)
  var found = List<Remark>(), first: Size = 0
  for word in all {
    pair = closing_pair(town, line, word) else continue
    from = all[first].start
    (start, _) =
      periods.split_sentences(town, line[from..word.end]).last() else panic("there's a word")
    first = all.partition_point(each => each.start < from + start)
    next = all.partition_point(each => each.start < pair.end)
    if grammar.readings(town, all[first..]).any(reading => first + reading.word_count >= next) {
      continue
    }

    // The period of "Continue to Elm Ave. (Turn around)" is a full stop too.
    if line[word.end..].starts_with(".")
        and free_text.find_direction(town, line[pair.start..pair.end]) is not none {
      continue
    }

    found.push(pair)
    first = next
  }

  found
}

// Returns the parentheses straight after this word, if they're placed as a remark is: before a
// period or the end of the text. `free_text.is_rest_of_remark` is looser, and says why.
fn closing_pair(town: City, text: Str, word: Word) -> Remark? {
  var rest = text[word.end..]
  if rest.starts_with(".") and town.spelling.is_abbreviation(word) { rest = rest[1..] }
  opened =
    unicode.split_prefix_where(rest, char => words.is_separator(char) and char is not '.' | '(').1
  (inside, some(after)) = (try opened.strip_prefix("(")).cut(')') else return none
  if inside.has('(') or words.first(inside) is none { return none }
  next = unicode.split_prefix_where(after, char => char.is_space()).1
  if not (next.is_empty() or next.starts_with(".")) { return none }
  start = text.size - opened.size + 1
  Remark { start, end: start + inside.size }
}

// Returns the text with spaces in place of its remarks, so that all else keeps its offset.
pub fn blank_out(text: Str, remarks: [Remark]) -> Text {
  var blanked = ""
  for remark in remarks {
    blanked.add(text[blanked.size..remark.start])
    blanked.add(" ".repeat(remark.end - remark.start))
  }

  blanked + text[blanked.size..]
}

fn mentions_passing_through(remark: Str) -> Bool {
  bare = unicode.split_where(remark, punctuation.is_mark_or_space).join(" ")
  " {words.key(bare)}".contains(" passing through ")
}

fn begins_with_the_mark(remark: Str) -> Bool {
  (clause, _) = unicode.split_prefix_where(remark, char => not ends_a_clause(char))
  unicode.name_key(unicode.words(clause).join(" ")) is "passing through" | "just passing through"
}

fn ends_a_clause(char: Char) -> Bool {
  char is ',' | '.' | ':' | ';' | '!' or unicode.category(char) is :dash_punctuation
}

// Returns the move of a sentence that has this remark, given its move without it.
pub fn applied(town: City, remark: Str, bare: Move) -> Move {
  // Advice changes nothing.
  claim if free_text.find_direction(town, remark) is none and not mentions_passing_through(remark) {
    result == bare
  }

  // The harms: the volunteers follow a direction that the trace has passed over, or they pass
  // through a block that's shown as counted, or a remark sends the trace another way.
  claim if free_text.find_direction(town, remark) is not none { result is :unreadable(_) }
  claim if mentions_passing_through(remark) { result is :walk(_, _, :passing) | :unreadable(_) }
  claim result == bare
    or result is :unreadable(_)
    or (begins_with_the_mark(remark)
      and bare is :walk(course, goal, _)
      and result == :walk(course, goal, :passing))

  if free_text.find_direction(town, remark) is not none {
    return :unreadable("Put directions outside the parentheses. A remark isn't traced.")
  }

  if not mentions_passing_through(remark) { return bare }
  match bare {
    :walk(_, _, :passing) | :unreadable(_) => bare
    :walk(course, goal, :counting) if begins_with_the_mark(remark) => :walk(course, goal, :passing)
    :walk(_, _, :counting) => :unreadable(
      "Is it counted? If so, reword the remark without \"passing through\". If not, begin it with those words and a comma."
    )
    :start(..) | :face(_) | :note => :unreadable(
      "The \"passing through\" mark belongs on a sentence that walks somewhere. Move it there, or reword the remark."
    )
  }
}
