// The editor on a screen with no terminal, for the tests that press keys.
import extra/term_ui as ui
import extra/tui { Frame }
import ./app { App }
import ./city { City }
import ./fixtures
import ./view

pub data Desk { state: App, session: ui.Session }

pub fn Desk.new(take town: City, text: Str, size: (Int, Int) = (80, 24)) -> Desk {
  Desk { state: App.new(town, text), session: ui.Session.new(size) }
}

pub fn Desk.frame_after(edit self, keys: Str) -> Frame {
  @session.send_keys(keys)
  @session.render((edit provider) => with ui.View = edit provider { view.show(edit @state) })
}

pub fn Desk.press(edit self, keys: Str) { _ = @frame_after(keys) }

pub fn Desk.screen_after(edit self, keys: Str) -> Text { @frame_after(keys).text() }

pub fn Desk.screen(edit self) -> Text { @screen_after("") }

// Returns the screen's words, so that a message reads the same wherever it's wrapped.
pub fn Desk.words_after(edit self, keys: Str) -> Text {
  @screen_after(keys).words().list().join(" ")
}

// Returns the directions that are being edited.
pub fn Desk.text_after(edit self, keys: Str) -> Text {
  @press(keys)
  @state.text()
}

pub fn Desk.totals(self) -> List<Int> { fixtures.totals_of(@state.statuses.value) }
