// Splits text into words, so that names and sentences match whatever their case and separators.
import unicode

// `start` and `end` are byte offsets in the text that was split.
pub data Word { key: Text, start: Size, end: Size }

// These are never part of a word. Every other mark is, so "Third!" isn't "Third". Free text is read
// more loosely, with the help of punctuation.stet.
pub fn is_separator(char: Char) -> Bool {
  char.is_space() or char is '.' | ',' | ';' | ':' | '(' | ')'
}

pub fn split(text: Str) -> List<Word> {
  var found = List<Word>(), start: Size = 0
  for (at, char) in unicode.char_indices(text) {
    if not is_separator(char) { continue }
    if start < at { found.push(word_at(text, start, at)) }
    start = at + char.utf8_size()
  }

  if start < text.size { found.push(word_at(text, start, text.size)) }
  found
}

pub fn first(text: Str) -> Word? {
  (skipped, rest) = unicode.split_prefix_where(text, is_separator)
  (word, _) = unicode.split_prefix_where(rest, char => not is_separator(char))
  if word.is_empty() { none } else { word_at(text, skipped.size, skipped.size + word.size) }
}

pub fn word_at(text: Str, start: Size, end: Size) -> Word {
  Word { key: unicode.name_key(text[start..end]), start, end }
}

// Every word is followed by a space, so that one key begins with another only at a whole word.
pub fn joined(words: [Word]) -> Text {
  var text = ""
  for word in words { text.add("{word.key} ") }
  text
}

pub fn key(text: Str) -> Text { joined(split(text)) }

// This takes no longer if there are many more words, as there may be in a note.
pub fn begin_with(words: [Word], phrase: Str) -> Bool {
  var at = 0
  for wanted in phrase.words() {
    if not (at < words.size and words[at].key == wanted) { return false }
    at += 1
  }

  true
}

expect key("  St. JOHN'S  (Café),") == "st john's café "
expect key(" . ") == ""
expect split("é b").map(word => (word.start, word.end)) == [(0, 2), (3, 4)]

test "the first word is found without splitting the rest" (text: Text) {
  expect first(text) == split(text).first()
}
