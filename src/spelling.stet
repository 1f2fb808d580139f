// How the map spells its streets' names, which shows where one may end in a line of text.
import ./punctuation
import ./words { Word }

// Words are held by their keys.
pub type Spelling {
  pub readonly most_words_in_a_name: Size = 0,
  abbreviations: Set<Text> = Set(),
  punctuated_words: Set<Text> = Set(),       // those that end with a mark, as "ho!" does
  next_words: Map<Text, Set<Text>> = Map(),  // for each beginning of a name
}

pub fn Spelling.new() -> Spelling { Spelling {} }

pub fn Spelling.add_name(edit self, name: Str) {
  name_words = words.split(name)
  @most_words_in_a_name = max(@most_words_in_a_name, name_words.size)
  for index, word in name_words {
    if name[word.end..].starts_with(".") { @abbreviations.add(word.key) }
    if punctuation.trim_end(word.key) != word.key { @punctuated_words.add(word.key) }
    if index > 0 {
      @next_words.get_or_insert(words.joined(name_words[..index]), Set()).add(word.key)
    }
  }
}

// Returns whether some street's name has a period after this word.
pub fn Spelling.is_abbreviation(self, word: Word) -> Bool { @abbreviations.has(word.key) }

// Returns the keys that a word can have once any punctuation after it is left out. There may be
// several, since some of that may be a name's own, as in "Westward Ho!".
pub fn Spelling.keys_before_punctuation(self, word: Word) -> List<Text> {
  bare: Text = punctuation.trim_end(word.key)
  if bare == word.key { return [bare] }
  [bare]
    + @punctuated_words.keys().filter(key => key.size > bare.size and word.key.starts_with(key))
}

// Returns the keys of the words that can come next in a street's name that begins with these.
pub fn Spelling.words_after(self, beginning: [Word]) -> List<Text> {
  @next_words.get(words.joined(beginning))?.keys() else []
}
