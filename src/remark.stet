// Finds the remarks in parentheses that end a line's sentences. They're for the volunteers, so the
// grammar is given the line with their words blanked out.
import unicode
import ./city { City }
import ./grammar
import ./words { Word }

// The byte offsets of what's between a pair of parentheses.
pub data Remark { start: Size, end: Size }

// Returns the pair that comes straight after this word, if a period or the text's end comes next.
fn pair_after(town: City, text: Str, word: Word) -> Remark? {
  var rest = text[word.end..]
  if rest.starts_with(".") and town.is_abbreviation(word) { rest = rest[1..] }
  opened =
    unicode.split_prefix_where(rest, char => words.is_separator(char) and char is not '.' | '(').1
  (inside, some(after)) = (try opened.strip_prefix("(")).cut(')') else return none
  if inside.has('(') or words.first(inside) is none { return none }
  next = unicode.split_prefix_where(after, char => char.is_space()).1
  if not (next.is_empty() or next.starts_with(".")) { return none }
  start = text.size - opened.size + 1
  Remark { start, end: start + inside.size }
}

// A pair isn't a remark if its sentence reads on through it, as in "Continue to Main (North)" or
// "Continue to Third (passing through)".
pub fn find_all(town: City, line: Str) -> List<Remark> {
  if not line.has('(') { return [] }
  all = words.split(line)
  var found = List<Remark>(), first: Size = 0
  for word in all {
    pair = pair_after(town, line, word) else continue
    from = all[first].start
    (start, _) =
      grammar.split_sentences(town, line[from..word.end]).last() else panic("there's a word")
    first = all.partition_point(each => each.start < from + start)
    next = all.partition_point(each => each.start < pair.end)
    if grammar.readings(town, all[first..]).any(reading => first + reading.word_count >= next) {
      continue
    }

    // The period of "Continue to Elm Ave. (Turn around)" is a full stop too.
    if line[word.end..].starts_with(".")
        and grammar.find_direction(town, line[pair.start..pair.end]) is not none {
      continue
    }

    found.push(pair)
    first = next
  }

  found
}

// Returns the text with spaces in place of its remarks, so that all else keeps its offset.
pub fn blank_out(text: Str, remarks: [Remark]) -> Text {
  var blanked = ""
  for remark in remarks {
    blanked.add(text[blanked.size..remark.start])
    blanked.add(" ".repeat(remark.end - remark.start))
  }

  blanked + text[blanked.size..]
}
