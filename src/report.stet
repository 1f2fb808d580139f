// The printout: a page of directions for each team, and then a page on every block.
import printf
import unicode
import unicode/wrapping
import ./city { Area, BlockId, City, StreetId }
import ./coverage { Status, Visit }
import ./explain
import ./meaning
import ./plan { Team }
import ./walker { Leg, Purpose }

const sentence_columns = 64
const distance_columns = 9

// A form feed makes a printer start each team's directions on a new sheet.
pub fn printout(town: City, teams: [Team]) -> Text {
  proved require every team in teams { plan.is_traced(town, team) }

  pages(town, teams).map(page => printable(page)).join("\u{c}\n")
}

fn printable(page: Str) -> Text {
  page.split('\n').map(line => printf.replace_control_chars(line)).join("\n")
}

pub fn pages(town: City, teams: [Team]) -> List<Text> {
  proved require every team in teams { plan.is_traced(town, team) }

  // Each team's page has its own directions, and then the blocks of its area that nobody counts.
  claim result.size == teams.size + 1
  claim every index, team in teams {
    result[index].starts_with(directions(town, team))
      and if town.find_area(team.name) is some(area) {
        result[index].ends_with(missed_list(area, block_rows(town, teams)))
      }
  }

  // The last page has every block, in the one list that its tally names.
  claim result[teams.size].ends_with(three_lists(block_rows(town, teams)))

  blocks = block_rows(town, teams)
  teams.map(team => team_page(town, team, blocks)) + [summary_page(teams, blocks)]
}

// `detail` says which sentences count the block, or whose it is if none does.
data BlockRow { label: Text, detail: Text, status: Status }

spec fn missed_list(area: Area, blocks: [BlockRow]) -> [u8] {
  missed = area.blocks.filter(id => blocks.get(Int(id))?.status == :missed)
  "Missed blocks in area {area.name}: {missed.size}\n".bytes
    + missed.flat_map(id => "  {blocks.get(Int(id))?.label else ""}\n".bytes)
}

spec fn list_of(status: Status, blocks: [BlockRow]) -> [u8] {
  listed = blocks.filter(block => block.status == status)
  "\nBlocks {status.words}: {listed.size}\n".bytes
    + listed.flat_map(block => "  {block.label} ({block.detail})\n".bytes)
}

spec fn three_lists(blocks: [BlockRow]) -> [u8] {
  list_of(:missed, blocks) + list_of(:twice, blocks) + list_of(:once, blocks)
}

fn block_rows(town: City, teams: [Team]) -> List<BlockRow> {
  // There's a row for each block, with that block's name, length and tally.
  claim result.size == town.blocks.size
  claim every at, row in result {
    row.status == coverage.tally(teams, at)
      and row.label.starts_with(town.block_name(BlockId.at(town.blocks, at)))
      and row.label.ends_with(
        ", ".bytes
          + city.written_distance(town.unit, town.blocks[BlockId.at(town.blocks, at)].length)
      )
  }

  statuses = coverage.statuses(town.blocks.size, teams)
  visits = coverage.visits(teams)
  areas = area_names(town)
  var span_counts = Map<Span, Int>()
  for id: BlockId, _ in town.blocks { span_counts.increment(Span.of(town, id)) }
  List.filled_by(town.blocks.size, at => {
    id = BlockId.at(town.blocks, at)
    BlockRow {
      label: block_label(town, id, span_counts),
      detail: if statuses[at] is :missed { whose(areas[at]) } else { by_whom(teams, visits[id]) },
      status: statuses[at],
    }
  })
}

// All that a block's name tells a reader. "From A to B" and "from B to A" say the same.
data Span { street: StreetId, ends: (Text, Text) }

fn Span.of(town: City, id: BlockId) -> Span {
  (from, to) = town.end_names(id)
  Span { street: town.blocks[id].street, ends: if from <= to { (from, to) } else { (to, from) } }
}

fn block_label(town: City, id: BlockId, span_counts: Map<Span, Int>) -> Text {
  claim result.starts_with(town.block_name(id))
  claim result.ends_with(", ".bytes + city.written_distance(town.unit, town.blocks[id].length))

  block = town.blocks[id]
  var label = town.block_name(id)

  // The two halves of a divided road have one span, so their points have to tell them apart.
  if span_counts[Span.of(town, id)] > 1 {
    label += " (by {block.points.map(point => "{point}").join(" ")})"
  }

  label + ", {town.distance_text(block.length)}"
}

fn team_page(town: City, team: Team, blocks: [BlockRow]) -> Text {
  claim result.starts_with(directions(town, team))
  claim if town.find_area(team.name) is some(area) { result.ends_with(missed_list(area, blocks)) }

  page = directions(town, team)
  area = town.find_area(team.name)
    else return page + "The map has no area for this team. Missed blocks are on the last page.\n"
  page + missed_section(area, blocks)
}

fn missed_section(area: Area, blocks: [BlockRow]) -> Text {
  claim result == missed_list(area, blocks)

  missed = area.blocks.filter(block => blocks[Int(block)].status == :missed)
  var text = "Missed blocks in area {area.name}: {missed.size}\n"
  for block in missed { text += "  {blocks[Int(block)].label}\n" }
  text
}

spec fn walked(town: City, legs: [Leg], purpose: Purpose) -> Int {
  legs.sum(leg => if leg.purpose == purpose { meaning.distance(town, leg.steps) } else { 0 })
}

// Returns the part of a team's page that says where to walk, and how far.
fn directions(town: City, team: Team) -> Text {
  claim result.starts_with(team.title() + "\n\n" + sentence_entries(town, team).join(""))
  claim result.ends_with(
    "\nCounting ".bytes
      + city.written_distance(town.unit, walked(town, team.walk.legs, :counting))
      + ", passing through ".bytes
      + city.written_distance(town.unit, walked(town, team.walk.legs, :passing))
      + ".\n\n".bytes
  )

  var page = "{team.title()}\n\n{sentence_entries(town, team).join("")}"
  if team.stop() is some(stop) and explain.why_stopped(town, team) is some(reason) {
    page += "\nTHESE DIRECTIONS ARE INCOMPLETE. They stop at sentence {stop.number} of {team.sentences.size}:\n"
    page += "  {stop.sentence.text}\n  {reason}\n"
  }

  counting = town.distance_text(total(town, team.walk.legs, :counting))
  passing = town.distance_text(total(town, team.walk.legs, :passing))
  page + "\nCounting {counting}, passing through {passing}.\n\n"
}

fn total(town: City, legs: [Leg], purpose: Purpose) -> Int {
  claim result == walked(town, legs, purpose)

  legs.sum(leg => if leg.purpose == purpose { walker.length_of(town, leg.steps) } else { 0 })
}

fn sentence_entries(town: City, team: Team) -> List<Text> {
  // Only the sentences that were followed are printed. One that walks ends with its blocks' length.
  claim result.size == team.walk.legs.size
  claim every index, leg in team.walk.legs {
    leg.steps.is_empty()
      or ends_in_margin(
        result[index],
        city.written_distance(town.unit, meaning.distance(town, leg.steps)),
      )
  }

  List.filled_by(team.walk.legs.size, index => {
    steps = team.walk.legs[index].steps
    distance: Text = if steps.is_empty() {
      ""
    } else {
      town.distance_text(walker.length_of(town, steps))
    }

    numbered(index + 1, team.sentences[index].text, distance)
  })
}

spec fn ends_in_margin(entry: [u8], distance: [u8]) -> Bool {
  entry.ends_with(" ".bytes + distance + "\n".bytes)
}

fn numbered(number: Int, sentence: Str, distance: Str) -> Text {
  claim distance.is_empty() or ends_in_margin(result, distance)

  rows =
    wrapping.at_spaces(sentence, F64(sentence_columns), word => F64(unicode.display_width(word)))
  var text = "{"{number}.".pad_start(4)} "
  for index, row in rows {
    if index > 0 { text = "{text.trim_end()}\n     " }
    text += unicode.pad_end(row, sentence_columns)
  }

  if distance.is_empty() { return "{text.trim_end()}\n" }
  "{text}{" ".repeat(max(distance_columns - distance.size, 0))} {distance}\n"
}

fn summary_page(teams: [Team], blocks: [BlockRow]) -> Text {
  claim result.ends_with(three_lists(blocks))

  var page = "All teams: {blocks.size.with_noun("block", "blocks")}\n"
  for team in teams {
    stop = team.stop() else continue
    page += "{team.title()} stops at sentence {stop.number}, and counts nothing from there on.\n"
  }

  page + section(:missed, blocks) + section(:twice, blocks) + section(:once, blocks)
}

fn section(status: Status, blocks: [BlockRow]) -> Text {
  claim result == list_of(status, blocks)

  var text = "\nBlocks {status.words}: {blocks.count(block => block.status == status)}\n"
  for block in blocks {
    if block.status == status { text += "  {block.label} ({block.detail})\n" }
  }

  text
}

// Returns the names of the areas that each block is in.
fn area_names(town: City) -> List<List<Text>> {
  var names = List.filled(town.blocks.size, List<Text>())
  for area in town.areas {
    for block in area.blocks { names[Int(block)].push(area.name) }
  }

  names
}

fn whose(areas: [Text]) -> Text {
  if areas.is_empty() { "in no area" } else { "in {areas.join(" and ")}" }
}

fn by_whom(teams: [Team], visits: [Visit]) -> Text {
  visits.map(visit => "{teams[visit.team].title()} #{visit.sentence + 1}").join(", ")
}
