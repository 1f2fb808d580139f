// Whether a period is a full stop, or only shortens a word of a name, as in "Main St. and First".
//
// The test to use depends on what's being read:
// - A line of directions is cut by `split_sentences`, wherever `is_full_stop` says. That goes by
//   the grammar and the map's names, and the other three build on it.
// - A sentence that it has left whole is refused if it `could_be_two`.
// - In a note, a heading or a remark, a direction also ends where a period `looks_like_full_stop`.
//   That goes by the capitals too, since the next word needn't be one of the grammar's.
// - At the caret, the next word isn't there yet, so `starts_while_typing` may give both answers.
import unicode
import ./city { City }
import ./grammar
import ./words { Word }

// Returns the byte offsets at which each of a line's sentences starts and ends.
pub fn split_sentences(town: City, line: Str) -> List<(Size, Size)> {
  all = words.split(line)
  var spans = List<(Size, Size)>(), first: Size = 0
  for index, word in all {
    next = all.get(index + 1)
    gap = line[word.end..(next?.start else line.size)]
    if next is some(following)
        and not (gap.contains(".") and is_full_stop(town, all[first..index + 1], following)) {
      continue
    }

    spans.push((all[first].start, word.end + gap.trim_end().size))
    first = index + 1
  }

  spans
}

// Returns whether a period after these words ends their sentence. It may only shorten a word of a
// name, as in "St. Mary" or "Main St. and First", whether or not the map has it there.
fn is_full_stop(town: City, before: [Word], next: Word) -> Bool {
  var in_names = List<Text>(), in_phrases = List<Text>()
  for reading in grammar.readings(town, before) {
    unread = before[reading.word_count..]
    if unread.is_empty() {
      in_phrases.append(reading.draft.phrases().flat_map(option => option.keys))
    } else if reading.draft.wants_a_street() {
      in_names.append(town.spelling.words_after(unread))
    }
  }

  is_whole = grammar.is_a_sentence(town, before)
  is_abbreviation = town.spelling.is_abbreviation(before[before.size - 1])

  // "King Jr. Walk" is one name. But if the map has no "River.", then "River. Walk" is two
  // sentences, even beside a River Walk.
  if grammar.opens_with("{next.key} ") {
    return not in_names.has(next.key) or (is_whole and not is_abbreviation)
  }

  // The next word may be only half typed.
  if is_whole and not in_names.has(next.key) and grammar.opens_with(next.key) { return true }
  not is_abbreviation and not (in_names + in_phrases).any(key => key.starts_with(next.key))
}

// Returns whether a period that's taken as part of a name could be a full stop instead.
pub fn could_be_two(town: City, text: Str, sentence: [Word]) -> Bool {
  for at in 1..sentence.size {
    if has_period_before(text, sentence, at)
        and grammar.is_a_sentence(town, sentence[..at])
        and grammar.is_a_sentence(town, sentence[at..]) {
      return true
    }
  }

  false
}

pub fn has_period_before(text: Str, all: [Word], at: Size) -> Bool {
  text[all[at - 1].end..all[at].start].contains(".")
}

// Returns whether a reader would end these words at a period in `gap`, the punctuation between them
// and the next word. The grammar carries on past the period of "Continue to Third. Just be
// careful", but a reader goes by the capitals.
pub fn looks_like_full_stop(town: City, text: Str, sentence: [Word], gap: Str) -> Bool {
  period = gap.find('.') else return false
  last = sentence[sentence.size - 1]

  // A closing quotation mark shows that a period is a full stop, unless the period is a name's own.
  var beyond = text[last.end + period..]
  if town.spelling.is_abbreviation(last) and gap[period..].find(' ') is some(space) {
    beyond = beyond[space..]
  }

  next = words.first(beyond) else panic("a word follows the gap")
  is_lower(text, sentence[0]) or not is_lower(beyond, next) or is_full_stop(town, sentence, next)
}

fn is_lower(text: Str, word: Word) -> Bool {
  text.decode_char(word.start) is some((char, _)) and unicode.is_lower(char)
}

// Returns where the sentence that's being typed starts, which is the line's end after a full stop.
// A period such as that of "Oak St." may or may not be one. Then there are two, the likelier first.
// `spans` is what `split_sentences` makes of the line.
pub fn starts_while_typing(town: City, line: Str, spans: [(Size, Size)]) -> List<Size> {
  require spans.size > 0

  (start, _) = spans[spans.size - 1]
  spelling = town.spelling
  all = words.split(line)
  last = all[all.size - 1]
  gap = line[last.end..].trim_end()
  if not gap.contains(".") or gap.ends_with(",") or gap.ends_with("(") {
    // The W of "Oak St. W" may begin "Walk" or "West".
    is_in_doubt =
      last.start == start and spans.size > 1 and spelling.is_abbreviation(all[all.size - 2])
    return if is_in_doubt { [start, spans[spans.size - 2].0] } else { [start] }
  }

  is_abbreviation = spelling.is_abbreviation(last)
  match grammar.parse(town, line[start..]) {
    :unreadable(_) if is_abbreviation or not spelling.words_after([last]).is_empty() => [start]
    _ if not is_abbreviation => [line.size]
    // The next sentence comes first, so that a Tab too many doesn't mark this as passing through.
    :walk(..) => [line.size, start]
    else => [start, line.size]
  }
}
