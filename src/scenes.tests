// These tests run whole copies of the program on a simulated machine.
import tasks
import extra/tui
import server/scenarios {
  HostProcess, becomes_true, read_file, remove_file, start_command, write_file,
}
import ./fixtures
import ./keyboard { ctrl_o, ctrl_q, ctrl_s, f4 }
import ./main

fn with_files(scene: fn()) {
  map = fixtures.riverside_bytes.utf8_lossy()
  scenarios.run(
    main.main,
    autostart: false,
    files: [("town.map", map), ("walks.txt", "Note:")],
    scene,
  )
}

fn start_editor() -> HostProcess {
  editor = start_command("town.map walks.txt", has_terminal: true)
  expect comes_to_show(editor, "Directions")
  editor
}

fn comes_to_show(editor: HostProcess, text: Str) -> Bool {
  becomes_true(5s, () => {
    var pane = tui.Pane.new(80, 24, 0)
    _ = pane.push(editor.terminal_output().bytes)
    pane.frame(0).text().contains(text)
  })
}

test "a kill loses nothing that was typed three seconds before" with scenarios {
  with_files(() => {
    editor = start_editor()
    editor.type_text(" kept")
    _ = tasks.sleep(3s)
    editor.signal(:kill)
    expect read_file("walks.txt") == "Note: kept"
  })
}

test "what F4 writes is saved with no other key" with scenarios {
  with_files(() => {
    write_file("walks.txt", "Team West")
    editor = start_editor()
    editor.type_text(f4)
    _ = tasks.sleep(3s)
    editor.signal(:kill)
    expect read_file("walks.txt") is some(text) and text.starts_with("Team West\nStart at ")
  })
}

test "a file with CR LF is saved with LF once it's changed, and not before" with scenarios {
  (keys, saved) = each(("", "Team West\r\nNote:\r\n"), (" x", "Team West\nNote: x\n"))
  with_files(() => {
    write_file("walks.txt", "Team West\r\nNote:\r\n")
    editor = start_editor()
    editor.type_text("{keys}{ctrl_q}")
    expect editor.wait_for_exit(5s) == 0 and read_file("walks.txt") == saved
  })
}

test "F4's summary doesn't hide that its sentences weren't saved" with scenarios {
  with_files(() => {
    write_file("walks.txt", "Team West")
    editor = start_editor()
    write_file("walks.txt", "Theirs")
    editor.type_text(f4)
    expect comes_to_show(editor, "Not saved") and comes_to_show(editor, "Added 17 blocks")
    editor.signal(:kill)
  })
}

test "two editors don't overwrite each other unless they're told to" with scenarios {
  with_files(() => {
    first = start_editor()
    second = start_editor()
    first.type_text(" one{ctrl_s}")
    second.type_text(" two")
    expect comes_to_show(second, "Not saved: another program has changed the file")
    expect read_file("walks.txt") == "Note: one"

    second.type_text("{ctrl_o}{ctrl_q}")
    expect second.wait_for_exit(5s) == 0
    first.type_text(ctrl_q)
    expect first.wait_for_exit(5s) == 1 and first.terminal_output().contains("Note: one\r\n")
    expect read_file("walks.txt") == "Note: two"
  })
}

test "a file that's removed after the last save is written again" with scenarios {
  with_files(() => {
    editor = start_editor()
    editor.type_text(" kept")
    _ = tasks.sleep(3s)
    remove_file("walks.txt")
    editor.type_text("{ctrl_s}{ctrl_q}")
    expect editor.wait_for_exit(5s) == 0 and read_file("walks.txt") == "Note: kept"
  })
}

test "a file that's emptied after the last save doesn't take the text with it" with scenarios {
  with_files(() => {
    editor = start_editor()
    editor.type_text(" kept")
    _ = tasks.sleep(3s)
    write_file("walks.txt", "")
    expect comes_to_show(editor, "Not saved: another program has changed the file")
    editor.type_text(ctrl_q)
    expect editor.wait_for_exit(5s) == 1 and comes_to_show(editor, "Note: kept")
  })
}

type Happening = typing | ctrl_s | pause | removal | replacement

test "whatever happens to the file, the editor ends with its text saved or printed" with scenarios {
  happenings = [each(Happening.all), each(Happening.all), each(Happening.all)]
  with_files(() => {
    editor = start_editor()
    var text = "Note:", file: Text? = "Note:", is_used = false
    for happening in happenings {
      match happening {
        :typing => {
          editor.type_text("x")
          (text, is_used) = (text + "x", true)
        }
        :ctrl_s => {
          editor.type_text(ctrl_s)
          is_used = true
        }
        :pause => _ = tasks.sleep(3s)
        :removal => {
          remove_file("walks.txt")
          file = none
        }
        :replacement => {
          write_file("walks.txt", "Theirs")
          file = "Theirs"
        }
      }

      _ = tasks.sleep(130ms)
    }

    editor.type_text(ctrl_q)
    ending = (editor.wait_for_exit(5s), read_file("walks.txt"))
    if not is_used {
      expect ending == (0, file)
    } else if file == "Theirs" {
      expect ending == (1, file) and editor.terminal_output().contains("{text}\r\n")
    } else {
      expect ending == (0, text)
    }
  })
}
