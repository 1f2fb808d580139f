// Has F4 name each turn that volunteers could miss.
//
// The rule: where the walker's street turns off at a corner and another goes straight ahead, a
// sentence ends, and the next names the turn or the heading. A plain "Continue" would be traced
// around the corner, while the volunteers went straight on.
//
// The exception: names that run together may leave no way to say that. The turn is then left
// unspoken, and the route stays as it is.
import ./city { City, Step }
import ./network { Hop }
import ./phrasebook { Instruction, Phrasebook }
import ./walker { Course, Pose, Purpose }

// Returns whether a sentence has to end between these hops. It needn't if the next one couldn't
// name the turn anyway.
pub fn needs_new_sentence(edit book: Phrasebook, before: Hop, hop: Hop) -> Bool {
  turning_off(book.town, before.last()) == hop.first()
    and naming_any_turn(edit book, :arrived(before.last()), hop.steps, hop.purpose) is not none
}

// Returns an instruction for these steps, which leaves a turn unspoken only if every one does.
pub fn clearest_instruction(
  edit book: Phrasebook,
  pose: Pose,
  steps: [Step],
  purpose: Purpose,
) -> Instruction? {
  naming_any_turn(edit book, pose, steps, purpose) else book.instruction(pose, steps, purpose)
}

fn naming_any_turn(
  edit book: Phrasebook,
  from: Pose,
  steps: [Step],
  purpose: Purpose,
) -> Instruction? {
  town = book.town
  book.instruction_using(from, steps, purpose, (pose, course) => {
    not hides_turn(town, pose, course, steps[0])
  })
}

// Returns whether this course, on the way onto `first`, could make volunteers miss a turn.
fn hides_turn(town: City, pose: Pose, course: Course, first: Step) -> Bool {
  match (pose, course) {
    // Facing another street first would only point them down it.
    (:arrived(step), :onward_on(street) | :turn(_, street) | :keep(_, street) | :head(_, street))
      if street != step.street => turning_off(town, step) == first
    (:arrived(step), :onward | :onward_on(_)) => turning_off(town, step) is not none
    (:turned(step), :around) => turning_off(town, step.reversed()) is not none
    else => false
  }
}

// Returns the street's next step if it turns off after this one, while another goes straight ahead.
fn turning_off(town: City, step: Step) -> Step? {
  next = try walker.exit_for(town, :arrived(step), :onward)
  ahead = walker.exits_ahead(town, :arrived(step))
  if ahead.is_empty() or ahead.has(next) { none } else { next }
}
