// The coordinator's text, divided into teams and sentences and traced on the map.
import unicode
import ./city { City }
import ./free_text
import ./grammar
import ./periods
import ./remark { Remark }
import ./walk { Walk }
import ./walker { Move, Refusal }
import ./words

// Here and in Team, `start` and `end` are byte offsets in the whole text. A remark's are in `text`.
pub data Sentence { text: Text, start: Size, end: Size, move: Move, remarks: List<Remark> = [] }

// Returns what a sentence of directions would mean without its remark.
pub fn Sentence.bare_move(self, town: City) -> Move {
  grammar.parse(town, remark.blank_out(@text, @remarks))
}

// Returns whether this offset in the whole text is between the parentheses of the sentence's
// remark.
pub fn Sentence.has_remark_at(self, offset: Size) -> Bool {
  @remarks.any(each => each.start <= offset - @start <= each.end)
}

pub data Team { name: Text, text: Text, start: Size, sentences: List<Sentence>, walk: Walk }

pub fn Team.title(self) -> Text {
  if @name.is_empty() { "Unnamed team" } else { "Team {@name}" }
}

// The sentence at which a trace stops. `number` counts from 1, as the screen and the pages do.
pub data Stop { sentence: read Sentence, number: Int, refusal: read Refusal }

// Returns none if every sentence was followed.
pub fn Team.stop(self) -> Stop? {
  claim (result is none) == (@walk.refusal is none)

  followed = @walk.legs.size
  Stop { refusal: try @walk.refusal, sentence: @sentences[followed], number: followed + 1 }
}

// Returns where the team's last line that isn't blank ends, and the line break to use after it.
pub fn Team.last_line_end(self) -> (Size, Str) {
  written = unicode.split_suffix_where(@text, char => char.is_space()).0.size
  end = written + @text[written..].find_or_end('\n')
  if @text.bytes[end - 1..].starts_with("\r\n") {
    (@start + end - 1, "\r\n")
  } else {
    (@start + end, "\n")
  }
}

// `rest` is all that follows the word "Team" or "Note".
pub type LineKind = heading(rest: Str) | note(rest: Str) | sentences

pub fn kind_of(line: Str) -> LineKind {
  first = words.first(line) else return :sentences
  match first.key {
    "team" => :heading(line[first.end..])
    "note" => :note(line[first.end..])
    else => :sentences
  }
}

const around_a_name = ascii_set(" \t\r:.")

// Returns a heading's name, and the rest of its line from the first direction after a period.
fn split_heading(town: City, rest: Str) -> (Str, Str?) {
  if rest.cut('.').1 is some(later) and free_text.find_direction(town, later) is some(at) {
    start = rest.size - later.size + at
    return (rest[..start].cut_last('.').0.trim_chars(around_a_name), rest[start..])
  }

  (rest.trim_chars(around_a_name), none)
}

// The volunteers would follow a direction in a note or a heading, so the trace can't pass over it.
const misplaced =
  Move.unreadable("Put directions on a line of their own. A note or a heading isn't traced.")

// Says that the team's walk is the one that its sentences make on this map.
pub spec fn is_traced(town: City, team: Team) -> Bool {
  team.walk == Walk.of(town, team.sentences.map(sentence => sentence.move))
}

// A team that's in `earlier` with the same text isn't traced again, which keeps typing quick in a
// long plan. `earlier` has to be a result for the same map.
pub fn teams_of(town: City, text: Str, earlier: [Team] = []) -> List<Team> {
  proved require every team in earlier { is_traced(town, team) }

  claim every team in result { is_traced(town, team) }

  var known = Map<Text, Size>()
  for index, team in earlier { known[team.text] = index }

  team_spans(text).map(((start, end)) => {
    index = known.get(text[start..end]) else return Team.of(town, text[start..end], start)
    moved(earlier[index], start)
  })
}

// Returns where each team's text starts and ends. Any words above the first heading are a team too.
fn team_spans(text: Str) -> List<(Size, Size)> {
  var starts = List<Size>(), offset: Size = 0
  for line in text.split('\n') {
    if kind_of(line) is :heading(_) or (starts.is_empty() and words.first(line) is not none) {
      starts.push(offset)
    }

    offset += line.size + 1
  }

  List.filled_by(starts.size, index => (starts[index], starts.get(index + 1) else text.size))
}

fn Team.of(town: City, text: Str, start: Size) -> Team {
  claim is_traced(town, result)

  var name = "", sentences = List<Sentence>(), offset = start
  for line in text.split('\n') {
    match kind_of(line) {
      :heading(rest) => {
        (heading, directions) = split_heading(town, rest)
        name = heading
        if directions is some(stray) {
          end = offset + line.size
          sentences.push(Sentence {
            text: stray.trim(),
            start: end - stray.size,
            end,
            move: misplaced,
          })
        }
      }
      :note(rest) => sentences.push(Sentence {
        text: line.trim(),
        start: offset,
        end: offset + line.size,
        move: if free_text.find_direction(town, rest) is none { :note } else { misplaced },
      })
      :sentences => sentences.append(sentences_of(town, line, offset))
    }

    offset += line.size + 1
  }

  traced = Walk.of(town, sentences.map(sentence => sentence.move))
  Team { name, text, start, sentences, walk: traced }
}

fn sentences_of(town: City, line: Str, offset: Size) -> List<Sentence> {
  all = remark.find_all(town, line)
  bare = remark.blank_out(line, all)
  periods.split_sentences(town, bare).map(((from, to)) => {
    var move = grammar.parse(town, bare[from..to]), remarks = List<Remark>()
    for each in all[all.partition_point(other => other.start < from)..] {
      if each.start >= to { break }
      move = remark.applied(town, line[each.start..each.end], move)
      remarks.push(Remark { start: each.start - from, end: each.end - from })
    }

    Sentence { text: line[from..to], start: offset + from, end: offset + to, move, remarks }
  })
}

fn moved(take team: Team, start: Size) -> Team {
  claim result.walk == team.walk
  claim result.sentences.map(sentence => sentence.move)
    == team.sentences.map(sentence => sentence.move)

  shift = start - team.start
  for edit sentence in team.sentences {
    sentence.start += shift
    sentence.end += shift
  }

  team.start = start
  team
}
