// The file of directions, which is saved as the coordinator types.
import io

// Someone else has changed the file, perhaps in another copy of this editor.
pub data Conflict {}

pub Conflict is Shown {
  fn text(self) -> LogLine { "another program has changed the file" }
}

pub type Document {
  path: Path,
  pub readonly saved: Text,  // the text as it was last read or saved
  on_disk: Text,             // the same, with the file's own line ends
}

pub fn Document.read(path: Path) -> Document {
  on_disk = io.read_text(path)
  Document { path, saved: on_disk.trim_prefix("\u{feff}").replace("\r\n", "\n"), on_disk }
}

// If there's no file, the text is `template`, and nothing is written until that's changed.
pub fn Document.read_or_begin(path: Path, template: Str) -> Document {
  Document.read(path) catch io.Error { reason: :missing, .. } {
    Document { path, saved: template, on_disk: "" }
  }
}

// Saves the text if it has changed, unless that would overwrite someone else's work.
pub fn Document.save(edit self, text: Str) {
  claim if fails { @saved == old @saved }
  claim if succeeds and text != old @saved { io.update returned _ }

  if text == @saved { return }
  io.update(@path, wait: 1s, had => {
    if had is some(bytes) and bytes != @on_disk.bytes and bytes != text.bytes { fail Conflict {} }
    copy text.bytes
  })

  (@saved, @on_disk) = (text, text)
}

pub fn Document.overwrite(edit self, text: Str) {
  io.update(@path, wait: 1s, _ => copy text.bytes)
  (@saved, @on_disk) = (text, text)
}
