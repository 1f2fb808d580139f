// Ctrl-K and Ctrl-Y. The line editor's own would put back only the last press of a run.
import unicode
import extra/tui { Editor, Event }

pub type Cutter {
  // All that the last run of Ctrl-K cut, or none if the line editor has made a cut since.
  text: Text? = none,

  // Where the run is cutting, until another key ends it. The caret can't always stay there, since
  // cutting a line break may join an accent to the letter before it.
  run_offset: Size? = none,
}

pub fn Cutter.new() -> Cutter { Cutter {} }

// This has to be told of every key, even one that never reaches the editor.
pub fn Cutter.begin_key(edit self, event: Event) {
  if event is not :key(:char('k' | 'y'), :ctrl) { @run_offset = none }
}

// Passes other events on to the editor, and returns false if that has no use for them.
pub fn Cutter.handle(edit self, edit editor: Editor, event: Event) -> Bool {
  match event {
    :key(:char('k'), :ctrl) => @cut(edit editor)
    :key(:char('y'), :ctrl) if @text is some(text) => {
      at = @run_offset.take() else editor.before_cursor.size
      splice(edit editor, at, at, text)
    }
    else => {
      size = size_of(editor)
      if not editor.handle_event(event) { return false }
      if is_another_cut(event) and size_of(editor) < size { @text = none }
    }
  }

  true
}

fn size_of(editor: Editor) -> Int { editor.before_cursor.size + editor.after_cursor.size }

fn is_another_cut(event: Event) -> Bool {
  event is :key(:char('u' | 'w') | :backspace, :ctrl) | :key(:char('d') | :backspace, :alt)
}

// Cuts the rest of the line, or the line break if there's nothing before it.
fn Cutter.cut(edit self, edit editor: Editor) {
  from = @run_offset else editor.before_cursor.size
  whole = editor.text()
  rest = whole[from..]
  if rest.is_empty() { return }
  line = rest.cut('\n').0.trim_suffix("\r")
  piece = if line.is_empty() { unicode.first_graphemes(rest, 1) } else { line }
  if @run_offset is not none and edit @text is some(earlier) {
    earlier += piece
  } else {
    @text = piece
  }

  @run_offset = from
  splice(edit editor, from, from + piece.size, "")
}

// Replaces exactly these bytes, as one step to undo. The editor only replaces whole graphemes.
fn splice(edit editor: Editor, from: Size, to: Size, text: Str) {
  whole = editor.text()
  (start, last) = (unicode.grapheme_start(whole, from), unicode.grapheme_start(whole, to))
  end = if last == to { to } else { last + unicode.first_graphemes(whole[last..], 1).size }
  editor.end_undo_step()
  _ = editor.replace(start, end, "{whole[start..from]}{text}{whole[to..end]}")
  editor.set_cursor(from + text.size)
}
