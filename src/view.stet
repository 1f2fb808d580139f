// What the screen shows, and what each key does.
import extra/term_ui as ui
import extra/tui { Frame, Style }
import ./app { App }
import ./coverage { Status }
import ./explain
import ./help
import ./map_view
import ./page_view
import ./report
import ./text_view
import ./walker { Purpose }

const list_rows = 5
const alarm = Style { color: :red, bold: true }

pub fn show(edit state: App) {
  ui.intercept_keys(event => {
    state.begin_key(event)
    false
  })

  if state.page is some(page) {
    page_view.show(page, state.town.unit)
    if file_message(state) is some((message, style)) { ui.text(message, style: style) }
    ui.label("Esc back  Arrows scroll  ^P print  ^Q quit", style: Style { dim: true })
    if ui.is_pressed(:escape) { state.page = none }
    _ = ui.is_pressed(:char('z'), mods: :ctrl)  // If nothing took this key, it would suspend.
  } else {
    editor_screen(edit state)
  }

  if ui.is_pressed(:char('q'), mods: :ctrl) { ui.quit() }
}

fn editor_screen(edit state: App) {
  totals_line(state)
  ui.row(height: :fill, () => {
    ui.column(width: :percent(45), () => {
      directions_panel(edit state)
      suggestions_panel(state)
    })

    ui.column(width: :fill, () => {
      ui.panel(
        state.zoom.title,
        height: :fill,
        () => ui.canvas((edit frame) => map_view.draw(edit frame, state)),
      )
      missed_panel(state)
    })
  })

  status_line(state)
  ui.label(
    "F1 help  F2 report  F3 zoom  F4 finish  ^G next stop  ^Z undo  ^P print  ^Q quit",
    style: Style { dim: true },
  )
  if ui.is_pressed(:function(1)) { state.open_page("Help", help.text) }
  if ui.is_pressed(:function(2)) {
    state.open_page("Report", report.pages(state.town.value, state.teams.value).join("\n\n"))
  }

  if ui.is_pressed(:function(3)) { state.next_zoom() }
  if ui.is_pressed(:function(4)) { state.finish_walk() }
}

// This is also the map's legend.
fn totals_line(state: App) {
  var runs = Status.all.map(status => total_run(state, status))
  stopped = state.teams.value.count(
    team => team.stop() is some(stop) and not state.is_being_typed(stop.sentence)
  )
  for purpose in Purpose.all {
    (pen, style) = map_view.walk_look(purpose, :once)
    runs.push(tui.Run { text: " {pen.level.repeat(2)} {purpose.name} ", style })
  }

  if stopped > 0 {
    runs.push(tui.Run { text: " {stopped.with_noun("team", "teams")} stopped", style: alarm })
  }

  ui.styled_text(runs, wraps: false)
}

fn total_run(state: App, status: Status) -> tui.Run {
  spec count = range_list(0, state.town.value.blocks.size)
    .count(block => coverage.tally(state.teams.value, block) == status)
  claim result.text.ends_with(" {count} {status.name} ")

  (pen, style) = map_view.status_look(status)
  total = state.statuses.value.count(each => each == status)
  tui.Run { text: " {pen.level.repeat(2)} {total} {status.name} ", style }
}

fn missed_panel(state: App) {
  town = state.town.value
  area = state.current_area()
  missed = state.missed_blocks()
  shown = missed.first_items(if missed.size > list_rows { list_rows - 1 } else { list_rows })
  ui.panel(
    "Missed in {area?.name else "the whole map"}: {missed.size}",
    height: :fixed(list_rows + 2),
    () => {
      for block in shown { ui.label(town.block_name(block)) }
      if shown.size < missed.size {
        ui.label("and {missed.size - shown.size} more (F2)", style: Style { dim: true })
      }
    },
  )
}

fn directions_panel(edit state: App) {
  ui.panel("Directions", height: :fill, () => ui.with_size((columns, rows) => {
    ui.intercept_keys(
      event => edit_by_key(edit state, event, text_view.text_columns(columns), rows)
    )
    ui.canvas((edit frame) => text_view.draw(edit frame, state))
  }))
}

fn edit_by_key(edit state: App, event: tui.Event, columns: Size, rows: Size) -> Bool {
  match event {
    :key(:tab, :plain) => state.accept_suggestion()
    :key(:tab, :shift) | :key(:char('n'), :ctrl) => state.choose_next()
    :key(:up, :plain) => state.move_by_rows(-1, columns)
    :key(:down, :plain) => state.move_by_rows(1, columns)
    :key(:page_up, :plain) => state.move_by_rows(-rows, columns)
    :key(:page_down, :plain) => state.move_by_rows(rows, columns)
    :key(:home, :ctrl) => state.move_caret(0)
    :key(:end, :ctrl) => state.move_caret(state.text().size)
    :key(:char('g'), :ctrl) => state.go_to_next_stop()
    :key(:char('p'), :ctrl) => return false  // This prints, and isn't readline's Up.
    // The line editor knows a new line, undo and redo by readline's keys.
    :key(:enter, :plain) => return state.handle(:key(:enter, :alt))
    :key(:char('z'), :ctrl) => return state.handle(:key(:char('_'), :ctrl))
    :key(:char('r'), :ctrl) => return state.handle(:key(:char('_'), :ctrl_alt))
    else => return state.handle(event)
  }

  true
}

fn suggestions_panel(state: App) {
  count = state.suggestions.value.size
  title: Text = match count {
    0 => "No suggestions"
    1 => "Tab takes it"
    else => "Tab takes {state.chosen + 1}/{count}, Shift-Tab skips"
  }

  ui.panel(
    title,
    () => ui.canvas(height: :fixed(list_rows), (edit frame) => draw_suggestions(edit frame, state)),
  )
}

fn draw_suggestions(edit frame: Frame, state: App) {
  first = state.chosen - state.chosen % list_rows
  for row, suggestion in state.suggestions.value[first..].first_items(list_rows) {
    frame.put(frame.columns - suggestion.detail.size, row, suggestion.detail, Style { dim: true })
    frame.put(0, row, " {suggestion.label} ", Style { reverse: first + row == state.chosen })
  }
}

fn status_line(state: App) {
  (message, style) = status_message(state)
  ui.column(height: :fixed(2), () => ui.text(message, style: style))

  // A save may fail while a notice is up, and there may be no next key for a long time.
  if state.notice is not none and save_warning(state) is some(warning) {
    ui.text(warning, style: alarm)
  }
}

fn save_warning(state: App) -> Text? { "Not saved: {try state.save_problem}" }

fn file_message(state: App) -> (Text, Style)? {
  if state.notice is some(notice) { return (notice, Style { bold: true }) }
  (try save_warning(state), alarm)
}

fn status_message(state: App) -> (Text, Style) {
  if file_message(state) is some(message) { return message }

  town = state.town.value
  team = state.current_team() else return ("Begin with a line such as \"Team North\".", Style {})
  position = "{team.title()} is {explain.place(town, state.pose())}."
  stop = team.stop() else return (position, Style {})
  if state.is_being_typed(stop.sentence) { return (position, Style {}) }

  if state.caret() <= stop.sentence.start {
    return (
      "{position} It stops further on, at sentence {stop.number} (Ctrl-G).",
      Style { color: :yellow },
    )
  }

  reason = explain.why_stopped(town, team) else panic("a trace only stops for a reason")
  ("{team.title()} stops at sentence {stop.number}. {reason}", alarm)
}
