import system { FakeDisk }

fn disk_with_directions() -> FakeDisk {
  var disk = FakeDisk.new()
  disk.files["walks.txt"] = copy "one two".bytes
  disk
}

with Fs, Disk, FileInfo, FileControl = disk_with_directions()

test "whatever the disk does, a save that reports no problem leaves the text in the file" {
  var document = Document.read("walks.txt")
  texts: List<Text> =
    each(["one", "one two"], ["one", "one three", "one two"], ["one", "one three"])
  simulate(
    () => for text in texts {
      document.save(text) catch e {
        // Nobody else has the file, so there's no reason to ask before overwriting it.
        expect e is not Conflict(_)
        continue
      }

      expect Fs.files["walks.txt"] == text.bytes
    }
  )
}

test "an undo is saved after a save that failed too late to leave the file alone" {
  var document = Document.read("walks.txt")
  simulate(replay: "error(Disk.close, 1, failed(other))", () => {
    expect document.save("one") fails io.Error { .. }
    expect Fs.files["walks.txt"] == "one"
    document.save("one two")
    expect Fs.files["walks.txt"] == "one two"
  })
}
