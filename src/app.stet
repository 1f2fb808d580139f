// The editor's state: the text, the caret, and what follows from them. It knows nothing of files.
import extra/tui
import ./city { Area, BlockId, City }
import ./complete { Suggestion }
import ./coverage { Status }
import ./cutter { Cutter }
import ./finish { Addition }
import ./plan { Team }
import ./walk
import ./walker { Leg, Pose }
import ./words

// The state is copied for each key, so the large parts are Frozen and the undo history is bounded.
const max_undo_bytes = 1 << 20

// What the map shows.
pub table Zoom | title: Str {
  area         | "Map"
  walker       | "Map around the walker"
  whole_map    | "Map of all streets"
}

// Why F4 writes nothing.
table Obstacle   | words: Str {
  no_team        | "the caret isn't in a team. Begin with a line such as \"Team North\"."
  stopped        | "this team's trace stops. Mend that sentence first (Ctrl-G)."
  no_area        | "the map has no area for this team. Check the name in its heading."
  nothing_missed | "this team has no missed blocks left."
}

// Text that's being read in place of the editor.
pub data Page { title: Text, lines: Frozen<List<Text>> }

pub type App {
  pub readonly town: Frozen<City>,
  pub readonly teams: Frozen<List<Team>>,
  pub readonly statuses: Frozen<List<Status>>,
  pub readonly suggestions: Frozen<List<Suggestion>>,
  pub readonly chosen: Size = 0,  // the suggestion that Tab takes
  pub readonly zoom: Zoom = :area,
  pub save_problem: Text? = none,
  pub notice: Text? = none,  // shown until the next key
  pub page: Page? = none,
  editor: tui.Editor,
  cutter: Cutter = Cutter.new(),
}
  // No key leaves the walks behind their sentences, or the statuses behind the walks.
  claim every team in @teams.value { plan.is_traced(@town.value, team) }
  claim @statuses.value.size == @town.value.blocks.size
  claim every block, status in @statuses.value { status == coverage.tally(@teams.value, block) }

// The caret starts after the first team's last sentence, or below its heading.
pub fn App.new(take town: City, text: Str) -> App {
  teams = plan.teams_of(town, text)
  statuses = coverage.statuses(town.blocks.size, teams)
  var app = App {
    town: Frozen.of(town),
    teams: Frozen.of(teams),
    statuses: Frozen.of(statuses),
    suggestions: Frozen.of(List<Suggestion>()),
    editor: tui.Editor.with_text(text, []),
  }

  app.editor.max_undo_bytes = max_undo_bytes
  first_end = app.teams.value.get(1)?.start else text.size
  written = text[..first_end].trim_end().size
  app.move_caret(if text[written..].starts_with("\n\n") { written + 1 } else { written })
  app
}

pub fn App.text(self) -> Text { @editor.text() }

pub fn App.caret(self) -> Size { @editor.before_cursor.size }

pub fn App.current_team(self) -> read Team? {
  @teams.value.last_where(team => team.start <= @caret())
}

pub fn App.current_area(self) -> read Area? { @town.value.find_area((try @current_team()).name) }

pub fn App.status(self, block: BlockId) -> Status { @statuses.value[Int(block)] }

// Returns the missed blocks of the current team's area, or of the whole map if it has none.
pub fn App.missed_blocks(self) -> List<BlockId> {
  claim every block: BlockId {
    result.has(block)
      == (Int(block) < @town.value.blocks.size
        and coverage.tally(@teams.value, Int(block)) == :missed
        and if @current_area() is some(area) { area.blocks.has(block) })
  }

  town = @town.value
  blocks =
    @current_area()?.blocks else List.filled_by(town.blocks.size, at => BlockId.at(town.blocks, at))
  blocks.filter(block => @status(block) == :missed)
}

pub fn App.pose(self) -> Pose { walk.pose_after(@legs_to_caret()) }

// Returns the current team's legs for the sentences that the caret is in or after.
pub fn App.legs_to_caret(self) -> [Leg] {
  // Only the traced walk is drawn, so nothing is from an impossible sentence on.
  claim if @current_team() is some(team) {
    result.is_prefix_of(team.walk.legs)
  } else {
    result.is_empty()
  }

  team = @current_team() else return []
  team.walk.legs.first_items(team.sentences.count(sentence => sentence.start < @caret()))
}

// Returns whether the caret is at the end of this sentence, and typing on can still make it work.
pub fn App.is_being_typed(self, sentence: plan.Sentence) -> Bool {
  sentence.end <= @caret()
    and @editor.before_cursor[sentence.end..].bytes.all(byte => byte == ' ')
    and not @suggestions.value.is_empty()
}

// Every key comes here first, whatever then handles it.
pub fn App.begin_key(edit self, event: tui.Event) {
  @notice = none
  @cutter.begin_key(event)
}

// Types, deletes, moves the caret or undoes. Returns false if the event is none of those.
pub fn App.handle(edit self, event: tui.Event) -> Bool {
  previous = @text()
  if not @cutter.handle(edit @editor, event) { return false }
  if @text() != previous { @retrace() }
  @suggest()
  true
}

pub fn App.move_caret(edit self, offset: Size) {
  @editor.set_cursor(offset)
  @suggest()
}

// Moves the caret down, or up if `rows` is negative, through text that's wrapped at `columns`.
pub fn App.move_by_rows(edit self, rows: Int, columns: Size) {
  for _ in 0..rows.abs() { _ = @editor.move_by_row(rows > 0, columns) }
  @suggest()
}

// Moves to the next sentence at which a trace stops, going around to the first after the last.
pub fn App.go_to_next_stop(edit self) {
  stops = @teams.value.filter_map(team => team.stop()?.sentence.end)
  if (stops.first_where(end => end > @caret()) else stops.first()) is some(end) { @move_caret(end) }
}

pub fn App.open_page(edit self, title: Str, text: Str) {
  @page = Page { title, lines: Frozen.of(text.lines().map(line => "{line}")) }
}

pub fn App.next_zoom(edit self) { @zoom = Zoom.all[(Int(@zoom) + 1) % Zoom.all.size] }

pub fn App.choose_next(edit self) {
  if @suggestions.value.size > 0 { @chosen = (@chosen + 1) % @suggestions.value.size }
}

pub fn App.accept_suggestion(edit self) {
  suggestion = @suggestions.value.get(@chosen) else return
  @replace(@caret() - suggestion.typed_size, @caret(), suggestion.text)
}

// Writes the rest of the current team's walk as one step to undo, or says why it can't.
pub fn App.finish_walk(edit self) {
  // The harm: people are counted twice, or a block is lost, or a team is given another's.
  claim every block, status in @statuses.value {
    status == (old @statuses).value[block]
      or (status == :once and any missed in (old self).missed_blocks() { Int(missed) == block })
  }

  // The text changes only for a team that has an area if any does, and a trace that doesn't stop
  // before or after.
  claim if @text() != (old self).text() {
    (old self).current_team() is some(team)
      and team.walk.refusal is none
      and (@town.value.areas.is_empty() or @town.value.find_area(team.name) is not none)
      and @current_team() is some(finished)
      and finished.walk.refusal is none
  }

  if @obstacle() is some(obstacle) {
    @notice = "Nothing added: {obstacle.words}"
    return
  }

  team = @current_team() else panic("having no team is an obstacle")
  wanted = @missed_blocks()
  addition = Addition.of(@town.value, team.walk.end(), wanted)
  if addition.lines.size > 0 {
    (end, line_break) = team.last_line_end()
    before = copy @statuses
    @replace(end, end, line_break + addition.lines.join(line_break))

    // The route isn't proved, so the trace judges it. A panic takes back all that this key did.
    if not (@current_team() is some(finished) and finished.stop() is none) {
      panic("the new sentences stop the trace")
    }

    if not only_fills(before.value, @statuses.value, wanted) {
      panic("the new sentences count a block that they shouldn't")
    }
  }

  @notice = addition.summary(@town.value)
}

// Returns whether each status is as it was, or is that of a wanted block that's now counted once.
fn only_fills(before: [Status], after: [Status], wanted: [BlockId]) -> Bool {
  fillable = Set.of(wanted.map(block => Int(block)))
  for block, status in after {
    if status != before[block] and not (status == :once and fillable.has(block)) { return false }
  }

  true
}

fn App.obstacle(self) -> Obstacle? {
  team = @current_team() else return :no_team
  if team.stop() is not none { return :stopped }
  if @current_area() is none and @town.value.areas.size > 0 { return :no_area }
  if @missed_blocks().is_empty() { :nothing_missed } else { none }
}

// This is a step of its own to undo, and leaves the caret after the new text.
fn App.replace(edit self, from: Size, to: Size, text: Str) {
  @editor.end_undo_step()
  _ = @editor.replace(from, to, text)
  @editor.end_undo_step()
  @retrace()
  @suggest()
}

fn App.retrace(edit self) {
  @teams = Frozen.of(plan.teams_of(@town.value, @text(), @teams.value))
  @statuses = Frozen.of(coverage.statuses(@town.blocks.size, @teams.value))
}

fn App.suggest(edit self) {
  // In front of a word, or inside one, a suggestion would run into the letters after it.
  is_at_word =
    @editor.after_cursor.decode_char(0) is some((char, _)) and not words.is_separator(char)
  is_in_remark = @current_team() is some(team)
    and team.sentences.any(sentence => sentence.has_remark_at(@caret()))
  before = @editor.before_cursor[(@current_team()?.start else 0)..]
  @suggestions = Frozen.of(
    if is_at_word or is_in_remark {
      List<Suggestion>()
    } else {
      complete.suggestions(@town.value, before)
    }
  )
  @chosen = 0
}
