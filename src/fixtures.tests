// The maps, directions and small helpers that the tests share.
import ./city { BlockId, City }
import ./coverage { Status }
import ./explain
import ./map_file
import ./plan
import ./report
import ./words

pub const riverside_bytes: [u8] = embed "../examples/riverside.map"
const sample_bytes: [u8] = embed "../examples/riverside.txt"

pub fn town_of(text: Str) -> City {
  map_file.parse(text) catch e { panic("{e}") }
}

pub fn riverside() -> City { town_of(riverside_bytes.utf8_lossy()) }

pub fn sample_directions() -> Text { sample_bytes.utf8_lossy() }

// The lines that most tests on the riverside map begin with.
pub const started = "Team West\nStart at Alder and First facing east.\n"

// Main has a crescent that meets it twice, a street that ends in a loop, and awkward names. It
// becomes Broadway at its east end, which leads to a ring road.
pub fn oddville() -> City {
  town_of("""
    units feet
    street Main: 0,0 100,0 200,0 300,0 400,0 500,0 600,0
    street Crescent: 100,0 100,50 200,50 200,0
    street Lollipop: 300,0 300,100 250,100 250,200 350,200 350,100 300,100
    street St. Éloi St.: 400,-100 400,0 400,100
    street Lewis and Clark: 500,-100 500,0
    street Lewis: 400,-100 500,-100
    street Vee: 450,50 500,0 550,50
    street Broadway: 600,0 700,10
    street Ring: 700,10 700,100 800,100 800,-100 700,-100 700,10
    """)
}

// Park divides east of First, and its halves meet again at Ninth. The northern half is 521 m long,
// and the southern 511 m.
pub fn parkway() -> City {
  town_of("""
    street Park: 0,0 100,0 300,40 400,100 500,100 600,100
    street Park: 100,0 300,25 600,100
    street First: 0,0 0,100
    street Ninth: 600,100 600,200
    """)
}

// Park divides into three dead ends, which are too close for "Head" to tell apart.
pub fn trident() -> City {
  town_of("""
    street Park: 0,0 100,0 300,10
    street Park: 100,0 300,0
    street Park: 100,0 300,-10
    street First: 0,0 0,100
    """)
}

pub const at_the_fork = "Start at Park and First facing east. Continue to the fork."

pub fn street(town: City, name: Str) -> city.StreetId {
  town.find_street(words.key(name)) else panic("there's no {name}")
}

pub fn all_blocks(town: City) -> List<BlockId> {
  List.filled_by(town.blocks.size, at => BlockId.at(town.blocks, at))
}

// Returns a map with an avenue at each of the first coordinates, and a row at each of the second.
pub fn grid_map(easts: [Int], norths: [Int]) -> Text {
  var text = ""
  for at, y in norths {
    text += "street Row {at}: {easts.map(x => "{x},{y}").join(" ")}\n"
  }

  for at, x in easts {
    text += "street Avenue {at}: {norths.map(y => "{x},{y}").join(" ")}\n"
  }

  text
}

pub fn pages_of(town: City, text: Str) -> List<Text> {
  report.pages(town, plan.teams_of(town, text))
}

// Returns how many blocks are counted once, missed and counted twice.
pub fn totals_of(statuses: [Status]) -> List<Int> {
  Status.all.map(status => statuses.count(other => other == status))
}

// The rest are for directions on the riverside map.
pub fn first_page(text: Str) -> Text { pages_of(riverside(), text)[0] }

pub fn totals(text: Str) -> List<Int> {
  town = riverside()
  totals_of(coverage.statuses(town.blocks.size, plan.teams_of(town, text)))
}

// Returns the number of the sentence that stops West's trace, and why. The text follows `started`.
pub fn stop(text: Str) -> (Int, Text)? {
  town = riverside()
  team = plan.teams_of(town, started + text)[0]
  ((try team.stop()).number, try explain.why_stopped(town, team))
}
