// Presses F4 in an editor of 80 by 24. finish.tests checks its walks without the editor.
import ./desk { Desk }
import ./fixtures { riverside, sample_directions, town_of, trident }
import ./keyboard { ctrl_r, ctrl_z, escape, f1, f2, f4, left }
import ./walker { Purpose }

// Presses F4 with the caret in front of these words.
fn Desk.finish_at(edit self, words: Str) -> Text {
  @state.move_caret(@state.text().find_bytes(words) else panic("the text lacks {words}"))
  @words_after(f4)
}

fn Desk.expect_nothing_at(edit self, words: Str, reason: Str) {
  before = @state.text()
  expect @finish_at(words).contains("Nothing added: {reason}")
  expect @state.text() == before and before[@state.caret()..].starts_with(words)
}

fn Desk.length(self, team: Size, purpose: Purpose) -> Int {
  legs = @state.teams.value[team].walk.legs.filter(leg => leg.purpose == purpose)
  legs.sum(leg => walker.length_of(@state.town.value, leg.steps))
}

test "the sample's West is finished below its note, as one step to undo" {
  sample = sample_directions()
  var desk = Desk.new(riverside(), sample)
  expect desk.finish_at("to First.")
    .contains("Added 4 blocks, counting 400 m and passing through 340 m. F1")
  expect desk.length(0, :counting) == 1880 and desk.totals() == [22, 6, 1]

  (text, caret) = (desk.state.text(), desk.state.caret())
  west = sample.cut_text("\n\n").0
  expect text.starts_with("{west}\n") and text[caret..] == sample[west.size..]
  expect not text[west.size..caret].contains("Start at")

  desk.expect_nothing_at("to First.", "this team has no missed blocks")
  desk.press(ctrl_z)
  expect desk.state.text() == sample and desk.totals() == [18, 10, 1]
  desk.press(ctrl_r)
  expect desk.state.text() == text and desk.totals() == [22, 6, 1]
}

test "the sample's East gets what West has left of their border" {
  var desk = Desk.new(riverside(), sample_directions())
  _ = desk.finish_at("West")
  expect desk.finish_at("East")
    .contains("Added 6 blocks, counting 660 m and passing through 340 m.")
  expect desk.length(1, :counting) == 1624 and desk.totals() == [28, 0, 1]
}

test "two bare headings become walks that count every block once" {
  var desk = Desk.new(riverside(), "Team West\nTeam East")
  expect desk.finish_at("West")
    .contains("Added 17 blocks, counting 1,860 m and passing through 200 m. F1")
  expect desk.state.text().count("Start at") == 1
  expect desk.finish_at("Team East").contains("Added 12 blocks, counting 1,524 m")
  expect desk.totals() == [29, 0, 0] and desk.state.caret() == desk.state.text().size
}

test "F4 heads off from a start that has no \"facing\", and adds no other" {
  text = "Team West\nStart at Birch and Second."
  var desk = Desk.new(riverside(), text)
  expect desk.words_after(f4)
    .contains("Added 17 blocks, counting 1,860 m and passing through 300 m.")
  expect desk.state.text().starts_with("{text}\nHead west on Birch and continue to First.\n")
  expect desk.state.text().count("Start at") == 1
}

test "F4 goes on from sentences with remarks, and writes none" {
  text = """
    Team West
    Start at Alder and First facing east (meet by the library).
    Continue to Third (look under the bridge).
    """
  var desk = Desk.new(riverside(), text)
  expect desk.words_after(f4).contains("Added 15 blocks, counting 1,620 m")
  expect desk.state.text().strip_prefix("{text}\n") is some(added)
    and not added.contains("Start at")
    and not added.has('(')
}

test "F4 names the turn where the street turns and another goes straight on" {
  town = town_of("""
    street Alder: 0,0 100,0 100,100
    street First: 0,0 0,100
    street Elm: 100,0 200,0 200,100
    street Birch: 0,100 100,100 200,100
    area West: 40,0 100,60
    """)
  start = "Team West\nStart at Alder and First facing east."
  var desk = Desk.new(town, start)
  desk.press(f4)
  expect desk.state.text() == "{start}\nContinue to Elm.\nTurn left on Alder and continue to Birch."
  legs = desk.state.teams.value[0].walk.legs
  expect legs.map(leg => walker.length_of(town, leg.steps)) == [0, 100, 100]
  expect desk.totals() == [2, 4, 0]

  typed = Desk.new(town, "{start}\nContinue to Birch.")
  expect typed.length(0, :counting) == 200 and typed.totals() == [2, 4, 0]
}

test "a team's own stop or misspelled name prevents F4, and another team's doesn't" {
  var desk = Desk.new(riverside(), """
    Team West
    Start at Alder and First facing east.
    Turn right on First.
    Team Esat
    Team East
    """)
  desk.expect_nothing_at("West", "this team's trace stops.")
  desk.expect_nothing_at("Esat", "the map has no area for this team.")
  expect desk.finish_at("Team East").contains("Added 15 blocks, counting 1,824 m")
}

test "nothing is written for no team, or for an unnamed one on a map with areas" {
  var desk = Desk.new(riverside(), "\nStart at Alder and First.\nTeam West")
  desk.expect_nothing_at("\n", "the caret isn't in a team.")
  desk.expect_nothing_at("Start", "the map has no area for this team.")
}

test "nothing is written if no missed block can be counted" {
  var desk = Desk.new(trident(), "Start at Park and First facing east.")
  expect desk.words_after(f4).contains("Left 1 block missed")
  desk.expect_nothing_at("Start", "no sentence can count the 1 block left missed.")
  expect desk.state.missed_blocks().map(block => desk.state.town.value.blocks[block].halfway.y)
    == [0]
}

test "the whole summary can be read, until the next key" {
  town = town_of("""
    street Park: 0,0 100,0 30000000,10
    street Park: 100,0 30000000,0
    street Park: 100,0 30000000,-10
    street First: 0,0 0,100
    street Dock: -500,0 -600,0
    street Pier: -500,0 -500,100
    """)
  var desk = Desk.new(town, "Start at Park and First facing east.")
  expect desk.words_after(f4).contains(
    "Added 6 blocks, counting 60,000,200 m and passing through 30,000,100 m. Added a start. "
      + "Left 1 block missed, which no sentence can count."
  )
  expect not desk.words_after(left).contains("Added")
}

test "new lines go after the last that isn't blank, and end as it does" {
  (before, after, line_break) = each(
    ("Team A\nStart at Elm and Oak. ", "\n \u{a0}\n\t\nTeam B", "\n"),
    ("Team A\r\nStart at Elm and Oak", "\r\n\r\nTeam B\r\n", "\r\n"),
    ("Start at Elm and Oak.\n\n(...)", "\n", "\n"),
    ("Start at Elm and Oak.\nNote: café", "", "\n"),
  )
  var desk = Desk.new(town_of("street Elm: 0,0 9,0\nstreet Oak: 0,0 0,90"), before + after)
  _ = desk.finish_at("Start")
  lines = [
    before,
    "Head east on Elm and continue to the end.",
    "Turn around and continue to Oak, just passing through.",
    "Turn right on Oak and continue to the end.",
  ].join(line_break)
  expect desk.state.text() == lines + after and desk.state.caret() == lines.size
}

test "undoing F4 takes none of the typing on either side of it" {
  var desk = Desk.new(riverside(), "Team We")
  desk.press("st{f4}")
  text = desk.state.text()
  desk.press("x{ctrl_z}")
  expect desk.state.text() == text and text.contains("Start at")
  desk.press(ctrl_z)
  expect desk.state.text() == "Team West"
}

test "F4 is in the line of keys and on the help page, and does nothing on a page" {
  var desk = Desk.new(riverside(), "Team West")
  expect desk.words_after("").ends_with("F4 finish ^G next stop ^Z undo ^P print ^Q quit")
  expect desk.words_after(f1).contains("F4 finish this team's walk")
  for key in [f1, f2] {
    page = desk.words_after(key)
    expect desk.words_after(f4) == page and desk.state.text() == "Team West"
    desk.press(escape)
  }
}
