// Compares the program with the rambler, on random maps that have all that a grid lacks.
import random { Rng }
import ./city { City }
import ./complete
import ./desk { Desk }
import ./fixtures { town_of }
import ./plan
import ./rambler { Opening, Ramble, Rambler, Spot, Streets, Stretch, Way, goals, street_names }
import ./report

// `outline` is a box between two spots, or a triangle.
data District { name: Text, outline: List<Spot> }

fn District.random(edit rng: Rng, name: Str, spot_count: Int) -> District {
  var outline = List<Spot>()
  while outline.size < spot_count {
    outline.push(Spot { x: 50 * rng.between(-1, 7), y: 50 * rng.between(-1, 7) })
    if outline is [a, b, c] and winding(a, b, c) == 0 { outline.clear() }
  }

  District { name, outline }
}

// This is positive if the three spots go counterclockwise, and 0 if they're in a line.
fn winding(a: Spot, b: Spot, c: Spot) -> Int {
  (b.x - a.x) * (c.y - a.y) - (b.y - a.y) * (c.x - a.x)
}

// Returns how far a spot is to the left of the line from a to b.
fn leftward(a: Spot, b: Spot, x: F64, y: F64) -> F64 {
  (east, north) = (F64(b.x - a.x), F64(b.y - a.y))
  (east * (y - F64(a.y)) - north * (x - F64(a.x))) / east.hypot(north)
}

// Returns how far a block's halfway spot is beyond the line of any edge. It's negative inside.
fn District.overshoot(self, stretch: Stretch) -> F64 {
  (x, y) = stretch.halfway()
  beyond: List<F64> = match @outline {
    [a, b] => [
      F64(min(a.x, b.x)) - x,
      x - F64(max(a.x, b.x)),
      F64(min(a.y, b.y)) - y,
      y - F64(max(a.y, b.y)),
    ]
    [a, b, c] => [(a, b), (b, c), (c, a)].map(((from, to)) => {
      leftward(from, to, x, y) * -F64(winding(a, b, c).sign())
    })
    else => panic("it's a box or a triangle")
  }

  beyond.max_by(distance => distance) else panic("there are edges")
}

fn District.has(self, stretch: Stretch) -> Bool { @overshoot(stretch) < 1e-9 }

// A bent block whose halfway spot is outside by a unit or less may go either way. Those are in
// borders.tests.
fn District.is_unsure_of(self, stretch: Stretch) -> Bool {
  stretch.ways.size > 1 and not @has(stretch) and @overshoot(stretch) <= 1.0
}

data Night {
  streets: Streets,
  stretches: List<Stretch>,
  districts: List<District>,
  rambles: List<Ramble>,
}

// The third team has no area, and nor has one whose area would have been empty or in doubt.
fn Night.random(seed: Int) -> Night {
  var rng = random.new(seed)
  streets = Streets.random(edit rng)
  stretches = streets.stretches()
  districts = [District.random(edit rng, "Box", 2), District.random(edit rng, "Wedge", 3)].filter(
    district => stretches.any(stretch => district.has(stretch))
      and not stretches.any(stretch => district.is_unsure_of(stretch))
  )
  var rambles = List<Ramble>()
  for team in ["Wedge", "Box", "Spare"] { rambles.push(Ramble.random(edit rng, streets, team)) }
  Night { streets, stretches, districts, rambles }
}

fn Night.town(self) -> City {
  var text = @streets.map_text()
  for district in @districts {
    text += "area {district.name}: {district.outline.map(spot => "{spot.x},{spot.y}").join(" ")}\n"
  }

  town_of(text)
}

fn Night.text(self) -> Text { @rambles.map(ramble => ramble.text()).join("") }

fn Night.length(self, walked: [Way]) -> Int {
  @stretches.filter(stretch => walked.any(way => stretch.has(way))).sum(stretch => stretch.length())
}

// Names the sentence behind each count of a block.
fn Night.counts(self, stretch: Stretch) -> List<Text> {
  var found = List<Text>()
  for ramble in @rambles {
    for index, sentence in ramble.obeyed {
      if not sentence.is_passing and sentence.walked.any(way => stretch.has(way)) {
        found.push("Team {ramble.team} #{index + 1}")
      }
    }
  }

  found
}

// Returns the blocks that are counted no times, once, or twice and more.
fn Night.counted(self, times: Int) -> List<Stretch> {
  @stretches.filter(stretch => min(@counts(stretch).size, 2) == times)
}

// Returns the blocks that are missed in a team's area, or none if it has no area.
fn Night.missed_by(self, team: Str) -> List<Stretch>? {
  district = try @districts.first_where(each => each.name == team)
  @counted(0).filter(stretch => district.has(stretch))
}

// Returns whether a printed line names the block, by what's at its ends, and gives its length.
fn Night.is_line_for(self, line: Str, stretch: Stretch, ending: Str) -> Bool {
  (first, last) = (stretch.ways[0], stretch.ways[stretch.ways.size - 1])
  rest = line.strip_prefix("  {first.street} from ") else return false
  ends = rest.strip_suffix(", {stretch.length().with_commas()} m{ending}") else return false
  (one, some(other)) = ends.cut_text(" (by ").0.cut_text(" to ") else return false
  [(one, other), (other, one)].any(((from, to)) => {
    @is_called(first.from, first.street, from) and @is_called(last.to, first.street, to)
  })
}

fn Night.is_called(self, spot: Spot, street: Str, name: Str) -> Bool {
  ways = @streets.leaving(spot)
  if ways.any(way => way.street != street) {
    return name != street and ways.any(way => way.street == name)
  }

  if ways.size == 1 {
    name.starts_with("its ") and name.ends_with(" end")
  } else {
    name == "its fork"
  }
}

// Expects a count, and then a line for each of these blocks in any order, and no other.
fn Night.expect_list(self, list: Str, stretches: [Stretch], ending: fn(Stretch) -> Text) {
  lines = list.lines()
  expect lines[0] == "{stretches.size}" and lines.size == stretches.size + 1
  expect Set.of(lines.map(line => "{line}")).size == lines.size
  for stretch in stretches {
    expect lines.any(line => @is_line_for(line, stretch, ending(stretch)))
  }

  for line in lines[1..] {
    expect stretches.any(stretch => @is_line_for(line, stretch, ending(stretch)))
  }
}

fn Night.detail(self, stretch: Stretch) -> Text {
  counts = @counts(stretch)
  if not counts.is_empty() { return " ({counts.join(", ")})" }
  names = @districts.filter(district => district.has(stretch)).map(district => district.name)
  if names.is_empty() { " (in no area)" } else { " (in {names.join(" and ")})" }
}

fn Night.expect_team_page(self, ramble: Ramble, page: Str) {
  var directions = "Team {ramble.team}", counting = 0, passing = 0
  for index, sentence in ramble.obeyed {
    length = @length(sentence.walked)
    directions += " {index + 1}. {sentence.text}"
    if length > 0 { directions += " {length.with_commas()} m" }
    if sentence.is_passing { passing += length } else { counting += length }
  }

  totals = "Counting {counting.with_commas()} m, passing through {passing.with_commas()} m.\n\n"
  (top, some(bottom)) = page.cut_text(totals) else panic("{page} lacks {totals}")
  (printed, warning) = top.cut_text("THESE DIRECTIONS ARE INCOMPLETE.")
  expect printed.words().list().join(" ") == directions
  expect warning.map(text => "{text.lines()[1].trim()}") == ramble.unread.first()

  if @missed_by(ramble.team) is some(missed) {
    @expect_list(bottom.trim_prefix("Missed blocks in area {ramble.team}: "), missed, _ => "")
  } else {
    expect bottom.starts_with("The map has no area for this team.")
  }
}

fn Night.expect_printout(self) {
  town = @town()
  pages = report.pages(town, plan.teams_of(town, @text()))
  for index, ramble in @rambles { @expect_team_page(ramble, pages[index]) }

  lists = pages[3].split_text("\nBlocks ").list()[1..]
  for index, (title, times) in [("missed: ", 0), ("counted twice: ", 2), ("counted once: ", 1)] {
    @expect_list(lists[index].trim_prefix(title), @counted(times), stretch => @detail(stretch))
  }
}

test "the printout matches a rambler on winding streets" (seed: Int) {
  Night.random(seed).expect_printout()
}

const advice: List<Text> = [
  "look under the bridge",
  "It's dark.",
  "Keep left of the fence,",
  "café, 街;",
  "Note: dogs!",
  "1.5 km",
]

fn with_remark(edit rng: Rng, sentence: Str) -> Text {
  var pieces = List<Text>()
  for _ in 0..rng.between(1, 8) { pieces.push(advice[rng.below(advice.size)]) }
  "{sentence.trim_suffix(".")} ({pieces.join(" ")}){if rng.chance(0.5) { "." } else { "" }}"
}

// The rambler has walked before the remarks are added, so they can't change what it expects.
test "remarks are printed whole, and change nothing else in the printout" (seed: Int) {
  var night = Night.random(seed), rng = random.new(seed)
  for edit ramble in night.rambles {
    for edit sentence in ramble.obeyed { sentence.text = with_remark(edit rng, sentence.text) }
    for edit text in ramble.unread { text = with_remark(edit rng, text) }
  }

  night.expect_printout()
}

test "a block is given with its points just when its street and ends fit another too" (seed: Int) {
  town = Night.random(seed).town()
  lines = report.pages(town, [])[0].lines().filter(line => line.starts_with("  "))
  places = lines.map(line => {
    (street, some(rest)) =
      line.cut(',').0.cut_text(" (by ").0.cut_text(" from ") else panic("{line} names no block")
    ("{street}", Set.of(rest.split_text(" to ").map(end => "{end}")))
  })

  for at, line in lines {
    expect line.contains(" (by ") == (places.count(place => place == places[at]) > 1)
  }
}

// Returns the streets and other goals that are offered after the text, once each is accepted.
fn completed(town: City, before: Str) -> List<Text> {
  var found = List<Text>()
  for suggestion in complete.suggestions(town, before) {
    expect suggestion.typed_size == 0 and suggestion.text.trim_end() == suggestion.label
    found.push(suggestion.label)
  }

  found.sorted()
}

fn Night.expect_completions(self, town: City, before: Str, from: Rambler, compass: Int) {
  var openings: List<Opening> = [:onward, :around]
  offered = complete.suggestions(town, before).map(suggestion => suggestion.label)
  for kind in 0..6 {
    var possible = List<Text>(), words = ""
    for street in street_names {
      opening = [
        Opening.onward_on(street),
        :turn("left", street),
        :turn("right", street),
        :keep("left", street),
        :keep("right", street),
        :head(compass, street),
      ][kind]
      words = opening.words().trim_suffix(street)
      if @streets.obey(from, opening, none) is none { continue }
      possible.push(street)
      openings.push(opening)
    }

    expect completed(town, before + words) == possible.sorted()
    expect offered.has(words.trim_end()) == not possible.is_empty()
  }

  for opening in openings {
    expect completed(town, "{before}{opening.words()} to ")
      == goals.filter(goal => @streets.obey(from, opening, goal) is not none).sorted()
  }
}

test "at any point of a walk, just what the rambler can reach is completed" (seed: Int, pick: u8) {
  night = Night.random(seed)
  town = night.town()

  // The team before has to make no difference, even if its trace has stopped.
  ramble = night.rambles[1]
  var before = "{night.rambles[0].text()}Team Box\n"
  for index, sentence in ramble.obeyed {
    before += "{sentence.text}{if pick % 2 == 0 { "\n" } else { " " }}"
    if index % 3 == pick % 3 {
      night.expect_completions(town, before, sentence.rambler, Int(pick) / 6 % 8)
    }
  }

  if ramble.unread.size > 0 { expect completed(town, ramble.text()).is_empty() }
}

test "just the streets that meet once are completed in a start" (seed: Int) {
  night = Night.random(seed)
  town = night.town()
  var firsts = List<Text>()
  for first in street_names {
    seconds = street_names.filter(second => night.streets.start(first, second, none) is not none)
    expect completed(town, "Start at {first} and ") == seconds.sorted()
    if not seconds.is_empty() { firsts.push(first) }
  }

  expect completed(town, "Start at ") == firsts.sorted()
}

test "the screen shows the rambler's totals, missed blocks and distances" (seed: Int, pick: u8) {
  night = Night.random(seed)
  ramble = night.rambles[pick % 3]
  var desk = Desk.new(night.town(), night.text(), (240, 120))
  desk.state.move_caret(night.rambles[..pick % 3].sum(earlier => earlier.text().size) + "Team".size)
  screen = desk.screen()

  (once, missed, twice) = (night.counted(1), night.counted(0), night.counted(2))
  expect screen.contains(" {once.size} once  ┄┄ {missed.size} missed  ══ {twice.size} twice ")
  expect screen.contains(match night.missed_by(ramble.team) {
    some(own) => "Missed in {ramble.team}: {own.size} "
    none => "Missed in the whole map: {missed.size} "
  })

  rows = screen.lines().map(line => (line.split_text("│").get(1) else "").words().list().join(" "))
  heading = rows.find("Team {ramble.team}") else panic("the caret's line is shown")
  for index, sentence in ramble.obeyed.first_items(40) {
    length = night.length(sentence.walked)
    margin: Text = if length == 0 { "" } else { " {length.with_commas()} m" }
    expect rows[heading + 1 + index] == sentence.text + margin
  }
}

test "the random nights have every kind of sentence, block and area" {
  nights = List.filled_by(80, seed => Night.random(seed))
  sentences = nights.flat_map(night => night.rambles).flat_map(ramble => ramble.obeyed)
  for words in [
    "Turn left", "Turn right", "Keep left", "Keep right", "around", "Continue to", "Continue on",
    "Head", "the end", "the fork", "passing",
  ] {
    expect sentences.count(sentence => sentence.text.contains(words) and sentence.walked.size > 1)
      >= 10
  }

  stretches = nights.flat_map(night => night.stretches)
  expect stretches.any(stretch => stretch.ways[0].from == stretch.ways[stretch.ways.size - 1].to)
  expect nights.count(night => night.rambles.any(ramble => ramble.unread.size > 1)) >= 10
  for times in 0..=2 {
    expect nights.count(night => night.counted(times).size > 0) >= 10
  }

  for team in ["Box", "Wedge"] {
    expect nights.count(night => night.missed_by(team) is some(missed) and missed.size > 0) >= 10
  }
}
