import ./desk { Desk }
import ./fixtures { pages_of, riverside, started }
import ./keyboard {
  backspace, ctrl_a, ctrl_g, ctrl_home, ctrl_k, ctrl_n, ctrl_r, ctrl_u, ctrl_y, ctrl_z, delete,
  down, end, enter, escape, f1, f2, f3, left, page_up, paste, right, shift_tab, tab, up,
}
import ./plan

// Alder is on this walker's left.
const facing_south = "Team West\nStart at Alder and First facing south.\n\n"

fn wide_desk(text: Str) -> Desk { Desk.new(riverside(), text, (120, 30)) }

test "a typed sentence is traced and measured" {
  var desk = wide_desk(facing_south)
  screen = desk.screen_after("turn left on Alder and continue to Fifth{enter}")
  expect screen.contains("480 m")
    and screen.contains("Team West is at Alder and Fifth, facing east.")
}

test "Tab takes a suggestion, Shift-Tab skips one, and Ctrl-Z and Ctrl-R undo and redo" {
  var desk = wide_desk(facing_south)
  expect ui.highlighted_text(desk.frame_after("{tab}{tab}{tab}{shift_tab}")).words().list()
    == ["↓", "Third"]
  desk.press(tab)
  expect desk.state.text().ends_with("\nTurn left on Alder and continue to Third\n")
  desk.press(ctrl_z)
  expect desk.state.text().ends_with("continue to \n") and not desk.state.statuses.value.has(:once)
  desk.press(ctrl_r)
  expect desk.state.statuses.value.count(status => status == :once) == 2
}

test "Ctrl-N goes through the suggestions, and around to the first" {
  var desk = wide_desk(started)
  desk.press("{enter}Continue to ")
  expect desk.state.suggestions.value.map(suggestion => suggestion.label)
    == ["Second", "Third", "Fourth", "Fifth", "the end"]
  expect ui.highlighted_text(desk.frame_after(ctrl_n.repeat(4))).words().list()
    == ["→", "the", "end"]
  expect ui.highlighted_text(desk.frame_after(ctrl_n)).words().list() == ["→", "Second"]
}

test "nothing is suggested inside a word" {
  var desk = wide_desk(facing_south)
  expect desk.screen_after("Turn left on Alder{left}").contains("No suggestions")
}

test "inside a remark nothing is suggested, and the walk is drawn through its sentence" {
  before =
    "Team West\nStart at Alder and First facing east (meet by the library).\nContinue to Third ("
  remark = each("look under the bridge", " just look. Turn , then. ")
  text = "{before}{remark})."
  var desk = wide_desk(text)
  for offset in before.size..=before.size + remark.size {
    desk.state.move_caret(offset)
    screen = desk.screen_after(tab)
    expect screen.contains("No suggestions") and desk.state.text() == text
    expect screen.contains("Team West is at Alder and Third, facing east.")
  }
}

test "a remark is still known when the text above its team changes" {
  var desk = wide_desk("Team East\nTeam West\nStart at Alder and First ( by the library).")
  desk.press(" at night")
  desk.state.move_caret(desk.state.text().size - " by the library).".size)
  expect desk.screen().contains("No suggestions")
  expect desk.screen_after(left).contains("facing north")
}

test "the walker is wherever the caret is" {
  var desk = wide_desk("{facing_south}Turn left on Alder.\nContinue to Second.\nContinue to Third.")
  expect desk.screen().contains("at Alder and Third")
  expect desk.screen_after(up).contains("at Alder and Second")
  expect desk.screen_after(ctrl_a).contains("at Alder and First, facing east")
}

test "a half-typed sentence isn't an error until it can't work" {
  var desk = wide_desk(facing_south)
  expect not desk.screen_after("Turn left on Al").contains("stops")
  expect desk.screen_after("{ctrl_u}Turn right on Alder")
    .contains("stops at sentence 2. Alder doesn't go right here. It goes left (east).")
}

test "Ctrl-G goes to a sentence that stops a trace" {
  var desk = wide_desk("{facing_south}Team East\nTurn around.\n")
  expect desk.screen_after(ctrl_g).contains("Team East stops at sentence 1.")
  expect desk.screen_after(up).contains("It stops further on")
}

test "Ctrl-G goes through the teams' stops, and around to the first" {
  west = "Team West\nTurn around."
  text = "{west}\nTeam East\nStart at Alder and Cedar."
  var desk = wide_desk(text)
  expect desk.screen().contains("2 teams stopped")
  desk.press(ctrl_home)
  for (name, caret) in [("West", west.size), ("East", text.size), ("West", west.size)] {
    expect desk.screen_after(ctrl_g).contains("Team {name} stops at sentence 1.")
    expect desk.state.caret() == caret
  }
}

test "a stopping sentence has one number, on the screen and on both pages" {
  text = started + """
    Note: Wrap up warm.
    Continue to Second. Turn right on Second (by the church).
    Continue to Birch.
    """
  var desk = wide_desk(text)
  expect desk.state.caret() == text.size
    and desk.screen().contains("Team West stops at sentence 4.")
  expect desk.screen_after(ctrl_home).contains("It stops further on, at sentence 4")

  [page, summary] = pages_of(riverside(), text) else panic("one team makes two pages")
  expect page.contains("They stop at sentence 4 of 5") and page.contains("Counting 120 m")
  expect summary.contains("Team West stops at sentence 4")
}

test "long directions scroll to keep the caret in view" {
  var desk = wide_desk("{facing_south}{"Note: on\n".repeat(100)}Note: last")
  expect desk.screen().contains("Note: last")
  expect desk.screen_after(ctrl_home).contains("Start at Alder")
}

test "F1 and F2 open pages, in which typing changes nothing" {
  var desk = wide_desk(facing_south)
  expect desk.screen_after("{f1}xyz").contains("just passing through")
  expect desk.screen_after(escape).contains("Missed in West: 17")
    and desk.state.text() == facing_south
  expect desk.screen_after(f2).contains("Missed blocks in area West: 17")
  expect desk.screen_after(end).contains("Blocks counted once: 0")
}

test "the help page shows how to keep left or right, on a screen of 80 by 24" {
  var desk = Desk.new(riverside(), facing_south, (80, 24))
  expect desk.screen_after(f1)
    .lines()
    .any(
      line => line.contains("Keep left on")
        and line.contains("Keep right on")
        and line.contains("fork")
    )
}

test "the help page shows a remark, on a screen of 80 by 24" {
  var desk = Desk.new(riverside(), facing_south, (80, 24))
  expect desk.screen_after(f1).contains("Continue to Third (look under the bridge).   a remark")
}

test "the totals follow each key" {
  var desk = wide_desk(facing_south)
  expect desk.screen_after("Turn left on Alder to Third")
    .contains("2 once  ┄┄ 27 missed  ══ 0 twice")
  expect desk.screen_after(". Turn around to Second").contains("1 once  ┄┄ 27 missed  ══ 1 twice")
  expect desk.screen_after(", j{tab}").contains("2 once  ┄┄ 27 missed  ══ 0 twice")
}

test "a line's distance is that of all its sentences" {
  var desk = wide_desk("{facing_south}Turn left on Alder to Second. Continue to Fourth.\n")
  expect desk.screen().contains(" 360 m│")
}

test "the first missed blocks are named, and the rest are counted" {
  var desk = wide_desk("{facing_south}Turn left on Alder to Second.")
  (_, some(panel)) = desk.screen().cut_text("Missed in West: 16 ") else panic("there's no list")
  expect panel.lines()[1..6].map(line => "{line.split_text("│").list()[3].trim()}") == [
    "Alder from Second to Third",
    "Birch from First to Second",
    "Birch from Second to Third",
    "Cedar from First to Second",
    "and 12 more (F2)",
  ]
}

const some_keys: List<Text> = [
  tab,
  tab.repeat(3),
  shift_tab,
  enter,
  backspace,
  delete,
  up,
  down,
  right,
  left,
  page_up,
  ctrl_a,
  ctrl_g,
  ctrl_k,
  ctrl_y,
  ctrl_z,
  ctrl_r,
  f3,
  " ",
  ".",
  ",",
  "(",
  ")",
  " (é. x)",
  "é",
  "\u{301}",
  "街",
  "\u{a0}",
  "Team ",
  "Note",
  "then",
  paste("Turn\taround\r\nTeam East"),
]

test "after any keys, at any size, the coverage is that of the text" (
  picks: [u8; 30],
  columns: u8,
  rows: u8,
) {
  var desk = Desk.new(riverside(), facing_south, (columns % 100, rows % 30))
  for pick in picks {
    desk.press(some_keys[pick % some_keys.size])
    teams = plan.teams_of(desk.state.town.value, desk.state.text())
    expect desk.state.teams.value == teams
    expect desk.state.statuses.value == coverage.statuses(29, teams)
  }
}
