// Suggests how a sentence can go on. Whatever is suggested leads to a sentence that can be walked.
import ./city { City, StreetId }
import ./geometry { Compass }
import ./grammar { Draft }
import ./plan
import ./walk
import ./walker { Course, Move, Pose }
import ./words { Word }

// Accepting this replaces the last `typed_size` bytes before the caret with `text`.
pub data Suggestion { label: Text, detail: Text, typed_size: Size, text: Text }

data Choice { label: Text, next: Draft }

// `before` is the text up to the caret. It needn't reach back further than the team's heading.
pub fn suggestions(town: City, before: Str) -> List<Suggestion> {
  line = before.cut_last('\n').1 else before
  if plan.kind_of(line) is not :sentences { return [] }
  sentence = unfinished_sentence(town, line)
  pose = final_pose(town, before[..before.size - sentence.size]) else return []
  typed_words = words.split(sentence)

  var found = List<Suggestion>()
  for reading in grammar.readings(town, typed_words).sorted_by(each => -each.word_count) {
    partial = typed_words[reading.word_count..]
    for choice in choices(town, pose, reading.draft) {
      if not is_begun(choice.label, partial, sentence) { continue }
      if not can_finish(town, pose, choice.next) { continue }
      (typed_size, text) = if partial.first() is some(first) {
        (sentence.size - first.start, "{choice.label.trim_prefix(", ")}")
      } else {
        appended(line, choice.label)
      }

      found.push(Suggestion {
        label: choice.label,
        detail: detail(town, pose, choice.next),
        typed_size,
        text: if choice.next.move() is none { text + " " } else { text },
      })
    }
  }

  found
}

// Returns the sentence at the end of the line, which is empty just after a full stop.
fn unfinished_sentence(town: City, line: Str) -> Str {
  (start, _) = grammar.split_sentences(town, line).last() else return ""
  last = words.split(line).last() else panic("a sentence has a word")
  is_over = line[last.end..].contains(".") and town.words_after_abbreviation(last.key) is none
  if is_over { "" } else { line[start..] }
}

// Returns where the last team's walker is after this text, or none if the trace has stopped.
fn final_pose(town: City, text: Str) -> Pose? {
  teams = plan.teams_of(town, text)
  team = teams.last() else return Pose.nowhere
  if team.walk.refusal is not none { return none }
  walk.pose_after(team.walk.legs, team.walk.legs.size)
}

fn choices(town: City, pose: Pose, draft: Draft) -> List<Choice> {
  var found = List<Choice>()
  for street in nearby_streets(town, pose, draft) {
    next = draft.after_street(street) else panic("only a draft that wants a street has any nearby")
    found.push(Choice { label: town.street_name(street), next })
  }

  // This comes first, so that one Tab too many doesn't mark a stretch as passing through.
  if draft is :has_goal(..) and draft.move() is some(move) {
    found.push(Choice { label: ".", next: :finished(move) })
  }

  found + draft.phrases().map(phrase => Choice { label: phrase.text, next: phrase.next })
}

// Returns the streets that are worth trying next. Cross streets come in the order that they're met.
fn nearby_streets(town: City, pose: Pose, draft: Draft) -> List<StreetId> {
  var found = Set<StreetId>()
  match draft {
    :wants_first_street => for id: StreetId, _ in town.streets { found.add(id) }
    :wants_second_street(first) => for corner in town.streets[first].corners {
      found.extend(town.cross_streets(corner, first))
    }
    :wants_street(_) => {
      corner = pose.corner() else return []
      for exit in town.corners[corner].exits { found.add(exit.street) }
    }
    :wants_goal(course) => for step in route_on(town, pose, course) {
      found.extend(town.cross_streets(step.to, step.street))
    }
    else => {}
  }

  found.keys()
}

// This is empty if the course is impossible.
fn route_on(town: City, pose: Pose, course: Course) -> List<city.Step> {
  first = walker.choose_exit(town, pose, course) catch _ { return [] }
  walker.route_from(town, first)
}

fn is_possible(town: City, pose: Pose, move: Move) -> Bool {
  _ = walker.follow(town, pose, move) catch _ { return false }
  true
}

// Returns whether the draft is a sentence that can be walked, or the beginning of one.
fn can_finish(town: City, pose: Pose, draft: Draft) -> Bool {
  if draft.move() is some(move) { return is_possible(town, pose, move) }
  choices(town, pose, draft).any(choice => can_finish(town, pose, choice.next))
}

// Returns whether the sentence's last words are the beginning of `label`, and not yet all of it.
fn is_begun(label: Str, partial: [Word], sentence: Str) -> Bool {
  (key, typed) = (words.key(label), words.joined(partial))
  last = partial.last() else return label != "." or not sentence.trim_end().ends_with(".")
  key != typed and key.starts_with(if last.end == sentence.size { typed.trim_end() } else { typed })
}

// Returns how many bytes to remove from the end of the line, and what to add, so that `label`
// follows it with the right spacing.
fn appended(line: Str, label: Str) -> (Int, Text) {
  kept = line.trim_end()
  if label.starts_with(",") or label == "." {
    if not (kept.ends_with(",") or kept.ends_with("(")) { return (line.size - kept.size, label) }
  }

  needs_space = not line.is_empty() and line == kept and not line.ends_with("(")
  (0, "{if needs_space { " " } else { "" }}{label.trim_prefix(", ")}")
}

fn detail(town: City, pose: Pose, draft: Draft) -> Text {
  move = draft.move() else return ""
  leg = walker.follow(town, pose, move) catch _ { panic("only possible moves are suggested") }
  match (draft, leg.pose) {
    (:has_goal(..), _) => town.distance_text(walker.length_of(town, leg.steps))
    (_, :turned(step)) => Compass.nearest(step.leaving).name
    (_, :arrived(_)) => if leg.purpose is :counting { "counted" } else { "not counted" }
    else => ""
  }
}
