// The coordinator's text, divided into teams and sentences and traced on the map.
import ./city { City }
import ./grammar
import ./walk { Walk }
import ./walker { Move }
import ./words

// Here and in Team, `start` and `end` are byte offsets in the whole text.
pub data Sentence { text: Text, start: Size, end: Size, move: Move }

pub data Team { name: Text, start: Size, sentences: List<Sentence>, walk: Walk }

pub fn Team.title(self) -> Text {
  if @name.is_empty() { "Unnamed team" } else { "Team {@name}" }
}

// Returns the sentence at which the trace stops, if it does.
pub fn Team.stopping_sentence(self) -> read Sentence? { @sentences.get(@walk.legs.size) }

pub type LineKind = heading(name: Str) | note | sentences

pub fn kind_of(line: Str) -> LineKind {
  first = words.split(line).first() else return :sentences
  match first.key {
    "team" => :heading(line[first.end..].trim_chars(around_a_name))
    "note" => :note
    else => :sentences
  }
}

const around_a_name = ascii_set(" \t\r:.")

data Section { name: Text, start: Size, sentences: List<Sentence> = [] }

pub fn teams_of(town: City, text: Str) -> List<Team> {
  var teams = List<Team>()
  for section in take sections_of(town, text) {
    Section { name, start, sentences } = take section
    traced = Walk.of(town, sentences.map(sentence => sentence.move))
    teams.push(Team { name, start, sentences, walk: traced })
  }

  teams
}

fn sections_of(town: City, text: Str) -> List<Section> {
  var sections = List<Section>(), start: Size = 0
  for line in text.split('\n') {
    match kind_of(line) {
      :heading(name) => sections.push(Section { name, start })
      :note => add(edit sections, Sentence {
        text: line.trim(),
        start,
        end: start + line.size,
        move: :note,
      })
      :sentences => for (from, to) in grammar.split_sentences(town, line) {
        move = grammar.parse(town, line[from..to])
        add(edit sections, Sentence {
          text: line[from..to],
          start: start + from,
          end: start + to,
          move,
        })
      }
    }

    start += line.size + 1
  }

  sections
}

fn add(edit sections: List<Section>, take sentence: Sentence) {
  if sections.is_empty() { sections.push(Section { name: "", start: 0 }) }
  sections[sections.size - 1].sentences.push(sentence)
}
