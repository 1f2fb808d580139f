import extra/term_ui as ui
import ./app { App }
import ./fixtures { riverside }
import ./view

const sample: [u8] = embed "../examples/riverside.txt"

// Presses F2 on a wide screen, resizes it, and returns the rows inside the report's frame.
fn report_rows(take state: App, size: (Int, Int)) -> List<Text> {
  var session = ui.Session.new((200, 24))
  session.send_keys("\x1bOQ")
  _ = session.render((edit provider) => with ui.View = edit provider { view.show(edit state) })
  session.resize(size)
  frame = session.render((edit provider) => with ui.View = edit provider { view.show(edit state) })
  frame.text()
    .lines()
    .filter_map(line => "{(try line.split_text("│").get(1)).trim_suffix("┃").trim_end()}")
}

test "at 80 columns, the report has each distance beside its sentence" {
  rows = report_rows(App.new(riverside(), sample.utf8_lossy()), (80, 24))
  expect rows.any(row => row.starts_with("  2. Continue to First.") and row.ends_with(" 240 m"))
  expect rows.any(row => row.contains("just passing through.") and row.ends_with(" 100 m"))
}
