// Suggests how a sentence can go on. Whatever is suggested leads to a sentence that can be walked.
import ./city { City, CornerId, Step, StreetId }
import ./geometry { Compass }
import ./grammar { Draft }
import ./meaning
import ./periods
import ./plan
import ./remark
import ./walk
import ./walker { Course, Goal, Move, Pose }
import ./words { Word }

// Accepting this replaces the last `typed_size` bytes before the caret with `text`.
pub data Suggestion { label: Text, detail: Text, typed_size: Size, text: Text }

data Choice { label: Text, next: Draft }

spec fn can_start(town: City, first: StreetId, second: StreetId) -> Bool {
  any corner: CornerId { meaning.meet_only_at(town, corner, first, second) }
}

spec fn can_set_off(town: City, pose: Pose, course: Course) -> Bool {
  any exit: Step { meaning.sets_off(town, pose, course, exit) }
}

spec fn can_walk_to(town: City, pose: Pose, course: Course, goal: Goal) -> Bool {
  any steps: List<Step> {
    steps.size > 0
      and meaning.sets_off(town, pose, course, steps[0])
      and meaning.is_route_to(town, steps[0], goal, steps)
  }
}

// Says that the sentence can be walked from here if it names this street next.
spec fn can_reach(town: City, pose: Pose, draft: Draft, street: StreetId) -> Bool {
  match draft {
    :wants_first_street => any second: StreetId { can_start(town, street, second) }
    :wants_second_street(first) => can_start(town, first, street)
    :wants_street(aim) => can_set_off(town, pose, aim.along(street))
    :wants_goal(course) => can_walk_to(town, pose, course, :street(street))
    else => false
  }
}

spec fn is_name_of(town: City, street: StreetId, label: Text) -> Bool {
  town.streets.get(Int(street))?.name == label
}

// `before` is the text up to the caret. It needn't reach back further than the team's heading.
pub fn suggestions(town: City, before: Str) -> List<Suggestion> {
  line = before.cut_last('\n').1 else before
  if plan.kind_of(line) is not :sentences { return [] }
  unfinished_starts(town, line).flat_map(start => ways_to_go_on(town, before, line, line[start..]))
}

// The sentence is the end of the line, which is the end of `before`.
fn ways_to_go_on(town: City, before: Str, line: Str, sentence: Str) -> List<Suggestion> {
  pose = pose_at(town, before, before.size - sentence.size) else return []
  typed_words = words.split(sentence)

  var found = List<Suggestion>()
  for reading in grammar.readings(town, typed_words).sorted_by(each => -each.word_count) {
    partial = typed_words[reading.word_count..]
    found.append(completions(town, pose, reading.draft, Typed { line, sentence, partial }))
  }

  found
}

// What's before the caret. `partial` is the sentence's last words, which the draft hasn't read.
data Typed { line: Str, sentence: Str, partial: [Word] }

fn completions(town: City, pose: Pose, draft: Draft, typed: Typed) -> List<Suggestion> {
  // Apart from the grammar's own words, only the names of streets that can be reached are offered.
  claim every suggestion in result {
    suggestion.label == "."
      or (any phrase in draft.phrases() { phrase.text == suggestion.label })
      or any street: StreetId {
        is_name_of(town, street, suggestion.label) and can_reach(town, pose, draft, street)
      }
  }

  // And each of those is offered, if what's typed is the beginning of its name.
  claim every street: StreetId {
    if meaning.is_on_map(town, pose)
        and can_reach(town, pose, draft, street)
        and is_begun(town.street_name(street), typed.partial, typed.sentence) {
      any suggestion in result { is_name_of(town, street, suggestion.label) }
    }
  }

  choices(town, pose, draft)
    .filter(
      choice => is_begun(choice.label, typed.partial, typed.sentence)
        and can_finish(town, pose, choice.next)
    )
    .map(choice => suggestion_of(town, pose, choice, typed))
}

fn suggestion_of(town: City, pose: Pose, choice: Choice, typed: Typed) -> Suggestion {
  claim result.label == choice.label

  (typed_size, text) = if typed.partial.first() is some(first) {
    (typed.sentence.size - first.start, "{choice.label.trim_prefix(", ")}")
  } else {
    appended(typed.line, choice.label)
  }

  Suggestion {
    label: choice.label,
    detail: detail(town, pose, choice.next),
    typed_size,
    text: if choice.next.move() is none { text + " " } else { text },
  }
}

// Returns each place where the sentence that's being typed may start, the likelier first.
fn unfinished_starts(town: City, line: Str) -> List<Size> {
  remarks = remark.find_all(town, line)
  bare = remark.blank_out(line, remarks)
  spans = periods.split_sentences(town, bare)
  (start, _) = spans.last() else return [line.size]

  // Only a period after a remark ends its sentence, and not one before it or in it.
  is_after_remark = remarks.last() is some(remarked)
    and not line[remarked.end..].has('.')
    and start < remarked.start
  if is_after_remark { [start] } else { periods.starts_while_typing(town, bare, spans) }
}

// Returns where the last team's walker is after the sentences that start before this offset, or
// none if the trace has stopped. The text can't be cut there, as a line's end can make a remark.
fn pose_at(town: City, text: Str, offset: Size) -> Pose? {
  teams = plan.teams_of(town, text)
  team = teams.last() else return Pose.nowhere
  count = team.sentences.count(sentence => sentence.start < offset)
  if count > team.walk.legs.size { return none }
  walk.pose_after(team.walk.legs[..count])
}

spec fn names(town: City, draft: Draft, street: StreetId, choice: Choice) -> Bool {
  is_name_of(town, street, choice.label) and draft.after_street(street) == choice.next
}

fn choices(town: City, pose: Pose, draft: Draft) -> List<Choice> {
  claim every choice in result {
    (draft is :has_goal(..) and choice.label == ".")
      or (any phrase in draft.phrases() {
        (phrase.text, phrase.next) == (choice.label, choice.next)
      })
      or any street: StreetId { names(town, draft, street, choice) }
  }

  claim every street: StreetId {
    if meaning.is_on_map(town, pose) and can_reach(town, pose, draft, street) {
      any choice in result { names(town, draft, street, choice) }
    }
  }

  claim if draft is :has_first_street(first) {
    result.size == 1 and result[0].next == :wants_second_street(first)
  }

  claim if draft is :wants_second_street(first) {
    (every choice in result { choice.next is :has_corner(named, _) and named == first })
      and every second: StreetId {
        if can_start(town, first, second) {
          any choice in result { choice.next == :has_corner(first, second) }
        }
      }
  }

  var found = nearby_streets(town, pose, draft).map(street => Choice {
    label: town.street_name(street),
    next: draft.after_street(street) else panic("only a draft that wants a street has any nearby"),
  })

  // This comes first, so that one Tab too many doesn't mark a stretch as passing through.
  if draft is :has_goal(..) and draft.move() is some(move) {
    found.push(Choice { label: ".", next: :finished(move) })
  }

  found + draft.phrases().map(phrase => Choice { label: phrase.text, next: phrase.next })
}

// Returns the streets that are worth trying next. Cross streets come in the order that they're met.
fn nearby_streets(town: City, pose: Pose, draft: Draft) -> List<StreetId> {
  claim if draft is :wants_second_street(first) {
    every second: StreetId {
      if can_start(town, first, second) { result.has(second) }
    }
  }

  claim every street: StreetId {
    if meaning.is_on_map(town, pose) and can_reach(town, pose, draft, street) { result.has(street) }
  }

  var found = Set<StreetId>()
  match draft {
    :wants_first_street => for id: StreetId, _ in town.streets { found.add(id) }
    :wants_second_street(first) => for done, corner in town.streets[first].corners {
      invariant every street: StreetId {
        every passed in town.streets[first].corners[..done] {
          if street != first and city.is_on(town.corners, passed, Int(street)) { found.has(street) }
        }
      }

      found.extend(town.cross_streets(corner, first))
    }
    :wants_street(_) => {
      corner = pose.corner() else return []
      prove every street: StreetId {
        if meaning.is_on_map(town, pose) and can_reach(town, pose, draft, street) {
          city.is_on(town.corners, corner, Int(street))
        }
      }

      for exit in town.corners[corner].exits { found.add(exit.street) }
    }
    :wants_goal(course) => {
      route = route_on(town, pose, course)
      for done, step in route {
        invariant every street: StreetId {
          every passed in route[..done] {
            if meaning.is_at(town, passed, :street(street)) { found.has(street) }
          }
        }

        found.extend(town.cross_streets(step.to, step.street))
      }
    }
    else => {}
  }

  found.keys()
}

// This is empty if the course is impossible.
fn route_on(town: City, pose: Pose, course: Course) -> List<Step> {
  claim every goal: Goal {
    if can_walk_to(town, pose, course, goal) {
      any step in result { meaning.is_at(town, step, goal) }
    }
  }

  first = walker.choose_exit(town, pose, course) catch _ { return [] }
  route = walker.route_from(town, first)
  proof meaning.passes_every_goal(town, first, route)
  route
}

fn is_possible(town: City, pose: Pose, move: Move) -> Bool {
  claim match move {
    :start(first, second, _) => result == can_start(town, first, second)
    :face(course) => result == can_set_off(town, pose, course)
    :walk(course, goal, _) => result == can_walk_to(town, pose, course, goal)
    :note | :unreadable(_) => true
  }

  _ = walker.follow(town, pose, move) catch _ { return false }
  true
}

// Returns whether the draft is a sentence that can be walked, or the beginning of one.
fn can_finish(town: City, pose: Pose, draft: Draft) -> Bool {
  claim match draft {
    :has_first_street(first) | :wants_second_street(first) => result
      == any second: StreetId { can_start(town, first, second) }
    :has_corner(first, second) => result == can_start(town, first, second)
    :has_course(course) => result == can_set_off(town, pose, course)
    :has_goal(course, goal) => result == can_walk_to(town, pose, course, goal)
    else => true
  }

  if draft.move() is some(move) { return is_possible(town, pose, move) }
  for choice in choices(town, pose, draft) {
    if can_finish(town, pose, choice.next) { return true }
  }

  false
}

// Returns whether the sentence's last words are the beginning of `label`, and not yet all of it.
fn is_begun(label: Str, partial: [Word], sentence: Str) -> Bool {
  (key, typed) = (words.key(label), words.joined(partial))
  last = partial.last() else return label != "." or not sentence.trim_end().ends_with(".")
  key != typed and key.starts_with(if last.end == sentence.size { typed.trim_end() } else { typed })
}

// Returns how many bytes to remove from the end of the line, and what to add, so that `label`
// follows it with the right spacing.
fn appended(line: Str, label: Str) -> (Int, Text) {
  kept = line.trim_end()
  if label.starts_with(",") or label == "." {
    if not (kept.ends_with(",") or kept.ends_with("(")) { return (line.size - kept.size, label) }
  }

  needs_space = not line.is_empty() and line == kept and not line.ends_with("(")
  (0, "{if needs_space { " " } else { "" }}{label.trim_prefix(", ")}")
}

fn detail(town: City, pose: Pose, draft: Draft) -> Text {
  move = draft.move() else return ""
  leg = walker.follow(town, pose, move) catch _ { panic("only possible moves are suggested") }
  match (draft, leg.pose) {
    (:has_goal(..), _) => town.distance_text(walker.length_of(town, leg.steps))
    (_, :turned(step)) => Compass.nearest(step.leaving).name
    (_, :arrived(_)) => if leg.purpose is :counting { "counted" } else { "not counted" }
    else => ""
  }
}
