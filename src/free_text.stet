// Looks for directions in free text, which is a note, a heading or a remark. Volunteers would
// follow one there, so it has to stop the trace.
import unicode
import ./city { City }
import ./grammar
import ./periods
import ./punctuation
import ./words { Word }

// Returns the byte offset of the first sentence of free text that reads as a whole direction,
// whatever punctuation is around it.
pub fn find_direction(town: City, text: Str) -> Size? {
  var all = words.split(text), is_new_sentence = true
  for at in 0..all.size {
    if at > 0 and periods.has_period_before(text, all, at) { is_new_sentence = true }
    if not is_new_sentence { continue }
    start = all[at].start
    all[at] = punctuation.trim_word_start(text, all[at]) else continue
    if begins_with_direction(town, text, all[at..]) { return start }
    is_new_sentence = false
  }

  none
}

// Of the phrases that can end a sentence, the longest is "just passing through".
const most_words_in_an_ending = 3

fn begins_with_direction(town: City, text: Str, rest: [Word]) -> Bool {
  // Punctuation after a direction can only keep its last name or phrase from being read.
  reach = grammar.furthest_of(grammar.readings(town, rest)).word_count
    + max(town.spelling.most_words_in_a_name, most_words_in_an_ending)
  for at, last in rest.first_items(reach) {
    for key in town.spelling.keys_before_punctuation(last) {
      sentence = rest[..at] + [Word { ..last, key }]
      if could_end(town, text, sentence) and grammar.is_a_sentence(town, sentence) { return true }
    }
  }

  false
}

// Returns whether a reader could end a sentence after these words: at the end of the text, at a
// remark or at a period.
fn could_end(town: City, text: Str, sentence: [Word]) -> Bool {
  after = text[sentence[sentence.size - 1].end..]
  gap = punctuation.leading(after)
  gap == after
    or (gap.find_last('(') is some(open) and is_rest_of_remark(after[open + 1..]))
    or periods.looks_like_full_stop(town, text, sentence, gap)
}

// Returns whether the parentheses that open just before this text end their sentence.
//
// This is looser than `remark.closing_pair`, and allows any punctuation after them, as in
// `Note: "Turn around (slowly)"!`. Each errs toward stopping the trace: this by noticing a
// direction, and that by leaving the parentheses for the grammar to refuse.
fn is_rest_of_remark(text: Str) -> Bool {
  (_, rest) = unicode.split_prefix_where(text, char => char is not '(' | ')')
  gap = punctuation.leading(rest)
  rest.starts_with(")") and (gap == rest or gap.has('.'))
}
