// Punctuation in the wide sense: quotation marks, dashes, "!", symbols and emoji, as well as the
// separators of words.stet.
//
// In a line of directions only the separators are passed over, and any other mark is part of a
// word, as in "Westward Ho!". This wider kind is for notes, headings and remarks, where no mark may
// hide a direction or a mention of passing through.
import unicode
import ./words { Word }

// This takes in the characters that can't be seen too, such as those that join emoji.
pub fn is_mark_or_space(char: Char) -> Bool {
  char.is_space() or unicode.is_punctuation_or_symbol(char) or unicode.is_default_ignorable(char)
}

// Returns the marks and spaces that the text begins with.
pub fn leading(text: Str) -> Str { unicode.split_prefix_where(text, is_mark_or_space).0 }

pub fn trim_end(text: Str) -> Str { unicode.split_suffix_where(text, is_mark_or_space).0 }

// Returns none if the word is all marks.
pub fn trim_word_start(text: Str, word: Word) -> Word? {
  start = word.start + leading(text[word.start..word.end]).size
  if start == word.end { none } else { words.word_at(text, start, word.end) }
}

expect leading("“ - Turn") == "“ - " and trim_end("ho!” ") == "ho"
