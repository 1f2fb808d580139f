// Puts a move into words, by the same phrases that the grammar reads.
import ./city { City, StreetId }
import ./grammar { Aim, Draft }
import ./periods
import ./plan
import ./remark
import ./walker { Course, Move }

// Returns a line that means this move, or none if the streets' names spoil every wording of it.
pub fn line_for(town: City, move: Move) -> Text? {
  // The harm: a street's name makes the trace stop at the line, or read it as something else.
  claim if result is some(line) {
    periods.split_sentences(town, line) == [(0, line.size)] and grammar.parse(town, line) == move
  }

  // No part of a name is taken for a remark.
  claim if result is some(line) { remark.find_all(town, line).is_empty() }

  parts = try parts_of(town, move)
  first_readable(town, move, "", parts)
    else first_readable(town, move, "", parts.map(part => part.map(text => without_periods(text))))
}

// The ways to say one part of a sentence, the most usual first.
type Part = List<Text>

fn first_readable(town: City, move: Move, beginning: Str, parts: [Part]) -> Text? {
  claim if result is some(line) { reads_as(town, line, move) }

  if parts.is_empty() {
    line = "{beginning[..1].upper_ascii()}{beginning[1..].trim_suffix(".")}."
    return if reads_as(town, line, move) { line } else { none }
  }

  for text in parts[0] {
    gap = if beginning.is_empty() or text.starts_with(",") { "" } else { " " }
    if first_readable(town, move, "{beginning}{gap}{text}", parts[1..]) is some(line) {
      return line
    }
  }

  none
}

fn reads_as(town: City, line: Str, move: Move) -> Bool {
  plan.kind_of(line) is :sentences
    and remark.find_all(town, line).is_empty()
    and periods.split_sentences(town, line) == [(0, line.size)]
    and grammar.parse(town, line) == move
}

fn without_periods(text: Str) -> Text { text.replace(".", " ").words().list().join(" ") }

fn parts_of(town: City, move: Move) -> List<Part>? {
  match move {
    :start(first, second, facing) => {
      var parts: List<Part> = [
        phrase(:empty, :wants_first_street),
        name(town, first),
        phrase(:has_first_street(first), :wants_second_street(first)),
        name(town, second),
      ]
      if facing is not none {
        parts.push(phrase(:has_corner(first, second), :finished(move)))
      }

      parts
    }
    :face(course) => course_parts(town, course)
    :walk(course, goal, purpose) => {
      var parts = course_parts(town, course) else []
      var link =
        phrase(if parts.is_empty() { :empty } else { :has_course(course) }, :wants_goal(course))

      // "Continue on Alder to Fifth" reads better than saying "continue" twice.
      if course is :onward_on(_) { link.sort_by(text => text != "to") }
      parts.push(link)
      parts.push(match goal {
        :street(street) => name(town, street)
        :end | :fork => phrase(:wants_goal(course), :has_goal(course, goal))
      })

      if purpose is :passing { parts.push(phrase(:has_goal(course, goal), :finished(move))) }
      parts
    }
    :note | :unreadable(_) => none
  }
}

// Returns none for a plain "Continue", which has no words apart from those that lead to its goal.
fn course_parts(town: City, course: Course) -> List<Part>? {
  (aim, street) = match course {
    :onward => return none
    :around => return [phrase(:empty, :has_course(course))]
    :onward_on(street) => (Aim.onward, street)
    :turn(side, street) => (Aim.side(side), street)
    :keep(hand, street) => (Aim.hand(hand), street)
    :head(compass, street) => (Aim.compass(compass), street)
  }

  [phrase(:empty, :wants_street(aim)), name(town, street)]
}

fn name(town: City, street: StreetId) -> Part { [town.street_name(street)] }

fn phrase(from: Draft, to: Draft) -> Part {
  options = from.phrases()
  found = options.first_where(option => option.next == to) else return []
  comma = if found.text.starts_with(",") { ", " } else { "" }
  [found.text] + found.keys[1..].map(synonym => "{comma}{synonym.trim_end()}")
}
