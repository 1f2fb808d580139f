import ./fixtures { oddville, pages_of, riverside, sample_directions, started, totals, town_of }

test "a team's page has its distances and its area's missed blocks" {
  expect pages_of(riverside(), sample_directions())[0] == """
    Team West

      1. Start at Alder and Third facing west.
      2. Continue to First.                                                   240 m
      3. Turn right on First and continue to Dogwood.                         300 m
      4. Turn right on Dogwood and continue to Third.                         240 m
      5. Turn right on Third and continue to Cedar.                           100 m
      6. Turn right on Cedar and continue to First.                           240 m
      7. Turn left on First and continue to Birch, just passing through.      100 m
      8. Turn left on Birch and continue to Fourth.                           360 m
      9. Note: Call the coordinator when you finish.

    Counting 1,480 m, passing through 100 m.

    Missed blocks in area West: 4
      Second from Alder to Birch, 100 m
      Second from Birch to Cedar, 100 m
      Second from Cedar to Dogwood, 100 m
      Third from Birch to Cedar, 100 m

    """
}

test "the last page lists every block once, and says who counts one twice" {
  town = riverside()
  summary = pages_of(town, sample_directions())[2]
  for id: BlockId, _ in town.blocks { expect summary.count("  {town.block_name(id)},") == 1 }

  // West counts 13 blocks and East 7, and they have one in common.
  expect summary.contains("Blocks missed: 10\n") and summary.contains("Blocks counted once: 18\n")
  expect summary.contains("  Third from Birch to Cedar, 100 m (in West and East)\n")
  expect summary.contains(
    "twice: 1\n  Birch from Third to Fourth, 120 m (Team West #8, Team East #4)\n"
  )
}

test "volunteers aren't handed the sentences after an impossible one" {
  text = "Team A\nStart at Main and Vee facing east. Turn right on Vee. Continue to Broadway."
  [page, summary] = pages_of(oddville(), text) else panic("one team makes two pages")
  expect page.contains("INCOMPLETE. They stop at sentence 2 of 3:\n  Turn right on Vee.\n")
  expect not page.contains("Broadway") and page.contains("Counting 0 ft")
  expect page.contains("no area for this team")
  expect summary.contains("Team A stops at sentence 2") and summary.contains("(in no area)")
}

test "two headings with one name are two teams that share an area" {
  text = started + """
    Continue to Third.
    Team West
    Start at Alder and Second facing east.
    Continue to Third.
    """
  [first, second, _] = pages_of(riverside(), text) else panic("two teams make three pages")
  expect first.contains("Counting 240 m") and second.contains("Counting 120 m")
  for page in [first, second] { expect page.contains("Missed blocks in area West: 15\n") }
  expect totals(text) == [1, 27, 1]
}

test "blocks with one name are told apart" {
  town = town_of("street A: 0,0 0,9\nstreet B: 50,0 50,9\nstreet C: 0,0 50,0\nstreet C: 0,9 50,9")
  expect pages_of(town, "")[0].contains("C from A to B (by 0,9 50,9), 50 m")
}

test "the halves of a divided road are told apart if they're drawn in opposite directions" {
  town = town_of("""
    street A: 0,-50 0,0
    street B: 100,0 100,50
    street Park: 0,0 50,20 100,0
    street Park: 100,0 50,-20 0,0
    """)
  expect pages_of(town, "")[0].contains("Park from B to A (by 100,0 50,-20 0,0), 108 m")
}

test "a long sentence wraps, with its distance at the end" {
  rows = numbered(12, "word ".repeat(20), "5 m").lines().map(row => "{row}")
  expect rows.size == 2 and rows[0].starts_with(" 12. word") and rows[1].ends_with(" 5 m")
}

test "a file can't send escape codes to the terminal or the printer" {
  town = riverside()
  expect not printout(town, plan.teams_of(town, "Team \x1b[2J")).contains("\x1b")
}

test "the printout is every page, each on a new sheet" {
  town = riverside()
  teams = plan.teams_of(town, sample_directions())
  expect printout(town, teams).split_text("\u{c}\n").map(page => "{page}") == pages(town, teams)
}
