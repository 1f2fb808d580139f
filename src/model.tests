// Compares the printout with a plain model: a walker on graph paper, who knows nothing of vectors,
// corners or routes. The same paper is then laid on the map at several angles.
import ./fixtures { town_of }
import ./plan
import ./report

type Line = Int where 0 <= it <= 3

// Directions count clockwise from the top of the paper.
table Turn | quarters: Int {
  right    | 1
  left     | 3
  around   | 2
  straight | 0
}

const moves = [(0, 1), (1, 0), (0, -1), (-1, 0)]

// Most sentences that are impossible are left out, or hardly any walk would get far.
data Order { turn: Turn, goal: Line, is_passing: Bool, keep_if_impossible: (Bool, Bool, Bool) }
data Crew { x: Line, y: Line, facing: Line, orders: List<Order> }

// A square's side is 100 m at each angle. `names` are the nearest compass points to `moves`.
table Angle   | cos: Int | sin: Int | names: [Str; 4] {
  upright     | 100      | 0        | ["north", "east", "south", "west"]
  tilted      | 96       | 28       | ["north", "east", "south", "west"]
  diagonal    | 80       | 60       | ["northwest", "northeast", "southeast", "southwest"]
  upside_down | -96      | 28       | ["south", "west", "north", "east"]
}

fn map_text(angle: Angle) -> Text {
  var text = ""
  for line in 0..4 {
    text += "street R{line}: {List.filled_by(4, x => point(angle, x, line)).join(" ")}\n"
    text += "street C{line}: {List.filled_by(4, y => point(angle, line, y)).join(" ")}\n"
  }

  text
}

fn point(angle: Angle, x: Int, y: Int) -> Text {
  "{x * angle.cos - y * angle.sin},{x * angle.sin + y * angle.cos}"
}

fn row_block(x: Int, y: Int) -> Text { "R{y} from C{x} to C{x + 1}" }
fn column_block(x: Int, y: Int) -> Text { "C{x} from R{y} to R{y + 1}" }

// `walked` has each sentence that's followed, with its length.
data Outcome {
  text: Text,
  counted: List<Text> = [],
  walked: List<(Text, Int)> = [],
  is_stopped: Bool = false,
}

fn play(crew: Crew, angle: Angle) -> Outcome {
  var x: Int = crew.x, y: Int = crew.y, facing: Int = crew.facing
  var outcome = Outcome { text: "Team T\nStart at R{y} and C{x} facing {angle.names[facing]}.\n" }
  for order in crew.orders {
    turned = (facing + order.turn.quarters) % 4
    (dx, dy) = moves[turned]
    (street, goal) = if dx == 0 { ("C{x}", "R{order.goal}") } else { ("R{y}", "C{order.goal}") }
    blocks = if dx == 0 { (order.goal - y) * dy } else { (order.goal - x) * dx }
    if blocks <= 0 and order.keep_if_impossible != (true, true, true) { continue }

    opening: Text = match order.turn {
      :left | :right => "Turn {order.turn.name} on {street} and continue"
      :around => "Turn around and continue"
      :straight => "Continue"
    }

    sentence = "{opening} to {goal}{if order.is_passing { ", passing through" } else { "" }}."
    outcome.text += "{sentence}\n"
    if blocks <= 0 { outcome.is_stopped = true }
    if outcome.is_stopped { continue }

    outcome.walked.push((sentence, 100 * blocks))
    facing = turned
    for _ in 0..blocks {
      block = if dx == 0 { column_block(x, min(y, y + dy)) } else { row_block(min(x, x + dx), y) }
      if not order.is_passing { outcome.counted.push(block) }
      (x, y) = (x + dx, y + dy)
    }
  }

  outcome
}

test "the printout matches a walker on graph paper" (crews: [Crew; 3], angle: Angle) {
  outcomes = crews.map(crew => play(crew, angle))
  town = town_of(map_text(angle))
  pages = report.pages(town, plan.teams_of(town, outcomes.map(outcome => outcome.text).join("")))

  for index, outcome in outcomes {
    printed = pages[index].lines()
      .filter(line => line.ends_with(" m"))
      .map(line => line.words().list()[1..].join(" "))
    expect printed == outcome.walked.map(((sentence, length)) => "{sentence} {length} m")
    expect pages[index].contains("INCOMPLETE") == outcome.is_stopped
    expect pages[index].contains("Counting {(100 * outcome.counted.size).with_commas()} m")
  }

  [_, missed, twice, once] =
    pages[3].split_text("\nBlocks ").list() else panic("there are three lists")
  counted = outcomes.flat_map(outcome => outcome.counted)
  for line in 0..4 {
    for along in 0..3 {
      for block in [row_block(along, line), column_block(line, along)] {
        times = counted.count(each => each == block)
        expect (missed.contains(block), once.contains(block), twice.contains(block))
          == (times == 0, times == 1, times > 1)
      }
    }
  }
}
