// The printout: a page of directions for each team, and then a page on every block.
import printf
import unicode
import unicode/wrapping
import ./city { BlockId, City }
import ./coverage { Status, Visit }
import ./explain
import ./meaning
import ./plan { Team }
import ./walker { Leg, Purpose }

const sentence_columns = 64
const distance_columns = 9

// A form feed makes a printer start each team's directions on a new sheet.
pub fn printout(town: City, teams: [Team]) -> Text {
  pages(town, teams).map(page => printable(page)).join("\u{c}\n")
}

fn printable(page: Str) -> Text {
  page.split('\n').map(line => printf.replace_control_chars(line)).join("\n")
}

pub fn pages(town: City, teams: [Team]) -> List<Text> {
  blocks = block_rows(town, teams)
  teams.map(team => team_page(town, team, blocks)) + [summary_page(town, teams, blocks)]
}

data BlockRow { id: BlockId, label: Text, status: Status }

fn block_rows(town: City, teams: [Team]) -> List<BlockRow> {
  statuses = coverage.statuses(town.blocks.size, teams)
  var name_counts = Map<Text, Int>(), rows = List<BlockRow>()
  for id: BlockId, _ in town.blocks { name_counts.increment(town.block_name(id)) }
  for id: BlockId, block in town.blocks {
    var label = town.block_name(id)

    // The two halves of a divided road have one name, so their points have to tell them apart.
    if name_counts[label] > 1 {
      label += " (by {block.points.map(point => "{point}").join(" ")})"
    }

    label += ", {town.distance_text(block.length)}"
    rows.push(BlockRow { id, label, status: statuses[Int(id)] })
  }

  rows
}

fn team_page(town: City, team: Team, blocks: [BlockRow]) -> Text {
  claim result.starts_with(directions(town, team))

  var page = directions(town, team)
  area = town.find_area(team.name)
    else return page + "The map has no area for this team. Missed blocks are on the last page.\n"
  missed = area.blocks.filter(block => blocks[Int(block)].status == :missed)
  page += "Missed blocks in area {area.name}: {missed.size}\n"
  for block in missed { page += "  {blocks[Int(block)].label}\n" }
  page
}

spec fn walked(town: City, legs: [Leg], purpose: Purpose) -> Int {
  legs.sum(leg => if leg.purpose == purpose { meaning.distance(town, leg.steps) } else { 0 })
}

// Returns the part of a team's page that says where to walk, and how far.
fn directions(town: City, team: Team) -> Text {
  claim result.starts_with(team.title() + "\n\n" + sentence_entries(town, team).join(""))
  claim result.ends_with(
    "\nCounting ".bytes
      + city.written_distance(town.unit, walked(town, team.walk.legs, :counting))
      + ", passing through ".bytes
      + city.written_distance(town.unit, walked(town, team.walk.legs, :passing))
      + ".\n\n".bytes
  )

  var page = "{team.title()}\n\n{sentence_entries(town, team).join("")}"
  if team.stopping_sentence() is some(sentence)
      and explain.why_stopped(town, team.walk) is some(reason) {
    page += "\nTHESE DIRECTIONS ARE INCOMPLETE. They stop at sentence {team.walk.legs.size + 1} of {team.sentences.size}:\n"
    page += "  {sentence.text}\n  {reason}\n"
  }

  counting = town.distance_text(total(town, team.walk.legs, :counting))
  passing = town.distance_text(total(town, team.walk.legs, :passing))
  page + "\nCounting {counting}, passing through {passing}.\n\n"
}

fn total(town: City, legs: [Leg], purpose: Purpose) -> Int {
  claim result == walked(town, legs, purpose)

  legs.sum(leg => if leg.purpose == purpose { walker.length_of(town, leg.steps) } else { 0 })
}

fn sentence_entries(town: City, team: Team) -> List<Text> {
  // Only the sentences that were followed are printed. One that walks ends with its blocks' length.
  claim result.size == team.walk.legs.size
  claim every index, leg in team.walk.legs {
    leg.steps.is_empty()
      or ends_in_margin(
        result[index],
        city.written_distance(town.unit, meaning.distance(town, leg.steps)),
      )
  }

  List.filled_by(team.walk.legs.size, index => {
    steps = team.walk.legs[index].steps
    distance: Text = if steps.is_empty() {
      ""
    } else {
      town.distance_text(walker.length_of(town, steps))
    }

    numbered(index + 1, team.sentences[index].text, distance)
  })
}

spec fn ends_in_margin(entry: [u8], distance: [u8]) -> Bool {
  entry.ends_with(" ".bytes + distance + "\n".bytes)
}

fn numbered(number: Int, sentence: Str, distance: Str) -> Text {
  claim distance.is_empty() or ends_in_margin(result, distance)

  rows =
    wrapping.at_spaces(sentence, F64(sentence_columns), word => F64(unicode.display_width(word)))
  var text = "{"{number}.".pad_start(4)} "
  for index, row in rows {
    if index > 0 { text = "{text.trim_end()}\n     " }
    text += unicode.pad_end(row, sentence_columns)
  }

  if distance.is_empty() { return "{text.trim_end()}\n" }
  "{text}{" ".repeat(max(distance_columns - distance.size, 0))} {distance}\n"
}

fn summary_page(town: City, teams: [Team], blocks: [BlockRow]) -> Text {
  var page = "All teams: {blocks.size.with_noun("block", "blocks")}\n"
  for team in teams {
    if team.walk.refusal is none { continue }
    page += "{team.title()} stops at sentence {team.walk.legs.size + 1}, and counts nothing from there on.\n"
  }

  visits = coverage.visits(teams)
  areas = area_names(town)
  for status in [Status.missed, Status.twice, Status.once] {
    page += "\nBlocks {status.words}: {blocks.count(block => block.status == status)}\n"
    for block in blocks {
      if block.status != status { continue }
      detail = if status is :missed {
        whose(areas[Int(block.id)])
      } else {
        by_whom(teams, visits[block.id])
      }

      page += "  {block.label} ({detail})\n"
    }
  }

  page
}

// Returns the names of the areas that each block is in.
fn area_names(town: City) -> List<List<Text>> {
  var names = List.filled(town.blocks.size, List<Text>())
  for area in town.areas {
    for block in area.blocks { names[Int(block)].push(area.name) }
  }

  names
}

fn whose(areas: [Text]) -> Text {
  if areas.is_empty() { "in no area" } else { "in {areas.join(" and ")}" }
}

fn by_whom(teams: [Team], visits: [Visit]) -> Text {
  visits.map(visit => "{teams[visit.team].title()} #{visit.sentence + 1}").join(", ")
}
