// Writes the rest of a team's walk, for F4.
import ./city { BlockId, City, Step }
import ./network { Hop }
import ./phrasebook { Phrasebook }
import ./route { Route }
import ./turns
import ./walker { Pose, Purpose }

pub data Addition {
  lines: List<Text>,
  block_count: Size,
  counting_length: Int,
  passing_length: Int,
  restarts: Size,  // the starts that come after the walk has begun
  left_missed: Size,
}

// Returns sentences that go on from `pose`, and count each of the wanted blocks that any can.
pub fn Addition.of(town: City, pose: Pose, wanted: [BlockId]) -> Addition {
  var book = Phrasebook.new(town)
  found = Route.find(town, edit book, pose, wanted)
  var lines = lines_for(edit book, pose, found.onward)
  for hops in found.fresh {
    start = book.start_for(hops[0].steps, hops[0].purpose) else panic("a route can be started")
    lines.push(start.line)
    lines.append(lines_for(edit book, start.pose, hops))
  }

  all = found.onward + found.fresh.join([])
  block_count = route.counted_by(all).size
  Addition {
    lines,
    block_count,
    counting_length: length_for(town, all, :counting),
    passing_length: length_for(town, all, :passing),
    restarts: found.fresh.size - if pose is :nowhere and found.fresh.size > 0 { 1 } else { 0 },
    left_missed: wanted.size - block_count,
  }
}

fn length_for(town: City, hops: [Hop], purpose: Purpose) -> Int {
  hops.sum(hop => if hop.purpose == purpose { walker.length_of(town, hop.steps) } else { 0 })
}

// Each sentence takes as much of its run as it can.
fn lines_for(edit book: Phrasebook, from: Pose, hops: [Hop]) -> List<Text> {
  var lines = List<Text>(), pose = from
  for (steps, purpose) in runs_of(edit book, hops) {
    var done = 0
    while done < steps.size {
      instruction = turns.clearest_instruction(edit book, pose, steps[done..], purpose)
        else panic("a hop can be said")
      lines.append(instruction.lines)
      done += instruction.step_count
      pose = :arrived(steps[done - 1])
    }
  }

  lines
}

// Joins the hops, except where their purpose changes or there's a turn that could be missed.
fn runs_of(edit book: Phrasebook, hops: [Hop]) -> List<(List<Step>, Purpose)> {
  var runs = List<(List<Step>, Purpose)>()
  for at, hop in hops {
    if at == 0
        or hop.purpose != hops[at - 1].purpose
        or turns.needs_new_sentence(edit book, hops[at - 1], hop) {
      runs.push(([], hop.purpose))
    }

    runs[runs.size - 1].0.extend(hop.steps)
  }

  runs
}

// This has to fit in two rows of 80 columns.
pub fn Addition.summary(self, town: City) -> Text {
  if @block_count == 0 {
    return "Nothing added: no sentence can count the {@left_missed.with_noun("block", "blocks")} left missed."
  }

  var text = "Added {@block_count.with_noun("block", "blocks")}, "
    + "counting {town.distance_text(@counting_length)} "
    + "and passing through {town.distance_text(@passing_length)}."
  if @restarts == 1 { text += " Added a start." }
  if @restarts > 1 { text += " Added {@restarts} starts." }
  if @left_missed > 0 {
    text += " Left {@left_missed.with_noun("block", "blocks")} missed, which no sentence can count."
  }

  text
}
