// The file of directions, which is saved as the coordinator types.
import io

// Someone else has changed the file, perhaps in another copy of this editor.
pub data Conflict {}

pub Conflict is Shown {
  fn text(self) -> LogLine { "another program has changed the file" }
}

pub type Document {
  path: Path,
  pub readonly saved: Text,  // the text as it was last read or saved
  on_disk: Text,             // the same, with the file's own line ends

  // A save can fail after it has replaced the file, so the file may hold this text instead.
  unconfirmed: Text? = none,
  has_tried_to_save: Bool = false,
}

pub fn Document.read(path: Path) -> Document {
  on_disk = io.read_text(path)
  Document { path, saved: on_disk.trim_prefix("\u{feff}").replace("\r\n", "\n"), on_disk }
}

// If there's no file, the text is `template`, and nothing is written until that's changed.
pub fn Document.read_or_begin(path: Path, template: Str) -> Document {
  Document.read(path) catch io.Error { reason: :missing, .. } {
    Document { path, saved: template, on_disk: "" }
  }
}

// Returns whether the directions have only been looked at, so that there's nothing to lose.
pub fn Document.is_untouched(self, text: Str) -> Bool {
  claim if result { @saved == text }

  not @has_tried_to_save and text == @saved
}

// Makes sure that the file has this text, unless that would overwrite someone else's work.
pub fn Document.save(edit self, text: Str) {
  claim if fails { @saved == old @saved }
  claim if succeeds { @saved == text and @unconfirmed is none }
  claim if succeeds and (text != old @saved or old @unconfirmed is not none) {
    io.update returned _
  }

  // The harm: a save is taken for done, though the file has gone or changed since it was last seen.
  claim if succeeds {
    io.update returned _ or any io.read returned seen { seen == @on_disk.bytes }
  }

  @has_tried_to_save = true
  if text == @saved and @unconfirmed is none {
    // This runs every few seconds, and a read is much lighter than an update's lock and sync.
    is_intact = (io.read(@path) == @on_disk.bytes) catch io.Error { reason: :missing, .. } { false }
    if is_intact { return }
  }

  io.update(@path, wait: 1s, had => {
    if @unconfirmed is some(earlier) and had == earlier.bytes { @on_disk = earlier }
    if had is some(bytes) and bytes != @on_disk.bytes and bytes != text.bytes { fail Conflict {} }
    @unconfirmed = text
    copy text.bytes
  })

  (@saved, @on_disk, @unconfirmed) = (text, text, none)
}

pub fn Document.overwrite(edit self, text: Str) {
  claim if succeeds { @saved == text and io.update returned _ }

  @unconfirmed = text
  io.update(@path, wait: 1s, _ => copy text.bytes)
  (@saved, @on_disk, @unconfirmed) = (text, text, none)
}
