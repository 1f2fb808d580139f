import random
import ./city { City }
import ./desk { Desk }
import ./fixtures { pages_of, riverside, sample_directions, town_of }
import ./keyboard { f2 }

// Presses F2 on a wide screen, resizes it, and returns the rows inside the report's frame.
fn report_rows(town: City, text: Str, size: (Int, Int)) -> List<Text> {
  var desk = Desk.new(town, text, (200, 24))
  desk.press(f2)
  desk.session.resize(size)
  desk.screen()
    .lines()
    .filter_map(line => "{(try line.split_text("│").get(1)).trim_suffix("┃").trim_end()}")
}

test "at 80 columns, the report has each distance beside its sentence" {
  rows = report_rows(riverside(), sample_directions(), (80, 24))
  expect rows.any(row => row.starts_with("  2. Continue to First.") and row.ends_with(" 240 m"))
  expect rows.any(row => row.contains("just passing through.") and row.ends_with(" 100 m"))
}

// Returns each number that has its unit after it on the same row.
fn whole_distances(rows: [Text]) -> List<Text> {
  var found = List<Text>()
  for row in rows {
    words = row.words().list()
    for at in 1..words.size {
      if words[at].trim_chars(ascii_set(",.")) is "m" | "ft" { found.push(words[at - 1]) }
    }
  }

  found
}

test "at any width, the report is all there and no distance is parted from its unit" (seed: Int) {
  var rng = random.new(seed)
  (name, length) = ("E{"l".repeat(rng.below(50))}m Road", 7 * 10.pow(rng.below(8)))
  town = town_of("""
    units {if rng.chance(0.5) { "meters" } else { "feet" }}
    street Oak: 0,0 {length},0
    street {name}: 0,0 0,9
    area A: 0,0 {length},9
    """)
  var text = "Team A\nStart at Oak and {name} facing west."
  for goal in ["the end", name, "the end, just passing through", name] {
    scrap = ["x", "é ", "街", "a-b\t", "👍🏽", "\x01"][rng.below(6)]
    text += "\nTurn around to {goal} ({scrap.repeat(rng.below(90))}z)."
  }

  printed = pages_of(town, text).join("").lines().map(line => "{line}")
  for columns in [rng.between(20, 59), rng.between(60, 79), 80, rng.between(81, 120)] {
    rows = report_rows(town, text, (columns, 300))
    expect rows.join("").replace(" ", "") == printed.join("").replace(" ", "").replace("\x01", "?")
    expect whole_distances(rows) == whole_distances(printed)
    beside = rows.count(
      row => row.strip_suffix(" {town.distance_text(length)}")?.trim_end().ends_with(".") else false
    )
    expect columns < 80 or beside == 4
  }
}
