// These tests run the real main on a fake terminal. Time is simulated, so waiting takes no time.
import sockets { FakeSignals }
import system { FakeDisk, FakeEnv, FakeLog, FakeStdin, FakeStdout }
import unix { FakeTerminal }
import ./fixtures
import ./keyboard { ctrl_c, ctrl_p, ctrl_q, ctrl_z, escape, f1, f2 }

const walks: Text = fixtures.started.trim_end()

fn disk_with_files() -> FakeDisk {
  var disk = FakeDisk.new()
  disk.files["town.map"] = fixtures.riverside_bytes
  disk.files["walks.txt"] = copy walks.bytes
  disk
}

with Env = FakeEnv { vars: Map(), arguments: ["town.map", "walks.txt"] },
  Fs, Disk, FileInfo, FileControl = disk_with_files(),
  Log = FakeLog.new(),
  Signals = FakeSignals.new(),
  Stdin = FakeStdin { input: [], stays_open: true },
  Stdout, Console = FakeStdout.new(),
  Terminal = FakeTerminal.new()

fn was_logged(text: Str) -> Bool { Log.lines.any(line => line.contains(text)) }

fn was_suspended() -> Bool {
  Terminal.set_input_mode.calls.any(call => call.args.mode is :stopped)
}

test "Ctrl-Q quits, and the terminal is put back" {
  // If the key were lost, the program would rightly keep running.
  run_as_written()
  Stdin.after(2s, ctrl_q)
  expect main() == 0 and Terminal.mode is :normal
  expect Stdout.out.contains("Team West")
}

test "Ctrl-C isn't a success" {
  run_as_written()
  Stdin.after(1s, ctrl_c)
  expect main() == 130
}

test "the terminal is put back after SIGTERM" {
  run_as_written()  // If the signal were lost, the program would rightly keep running.
  Signals.after(1s, :term)
  _ = main()
  expect Terminal.mode is :normal and Signals.exit_signal == :term
}

test "Ctrl-Z on the help page or the report does nothing" {
  run_as_written()
  Stdin.after(500ms, "x")
  Stdin.after(1s, each(f1, f2))
  Stdin.after(1500ms, ctrl_z)
  Stdin.after(2s, "y")  // The page is still up, so this isn't typed.
  Stdin.after(2500ms, escape)
  Stdin.after(3s, "z{ctrl_q}")
  expect main() == 0 and Fs.files["walks.txt"] == "{walks}xz".bytes
  expect not was_suspended()
}

// These open and close the pages, and leave the editor with or without something to undo.
const ways_around = [f1, f2, escape, "x", ctrl_z, ctrl_p]

test "no control key but Ctrl-C and Ctrl-Q leaves the program, on any screen of any size" {
  run_as_written()
  (Terminal.columns, Terminal.rows) = each((80, 24), (2, 2))
  Stdin.after(1s, each(ways_around))
  Stdin.after(2s, each(ways_around))

  // Ctrl-Z comes first too, before another key has given it something to undo.
  keys = List.filled_by(32, code => u8(code)).filter(key => key != ctrl_c[0] and key != ctrl_q[0])
  for at, key in [ctrl_z[0]] + keys { Stdin.after(3s + 200ms * at, "{Char(key)}") }
  Stdin.after(20s, ctrl_c)
  expect main() == 130 and not was_suspended()
}

test "it says so if there's no terminal" {
  Terminal.attached = false
  expect main() == 1 and was_logged("can't use the terminal")
}

test "a mistake in the map is reported with its line" {
  Fs.files["town.map"] = copy "\nstreet Alder: 0,0".bytes
  expect main() == 1 and was_logged("the map has a mistake on line 2: it takes at least two points")
}

test "what was typed is saved however the editor ends" {
  run_as_written()
  Stdin.after(500ms, " Turn around.")
  match each(0..3) {
    0 => Stdin.after(1s, ctrl_q)
    1 => Stdin.after(1s, ctrl_c)
    else => Signals.after(1s, :hup)
  }

  _ = main()
  expect Fs.files["walks.txt"] == "{walks} Turn around.".bytes
}

test "a new file starts with a heading for each area" {
  run_as_written()
  _ = Fs.files.swap_remove("walks.txt")
  Stdin.after(1s, "Note: hi{ctrl_q}")
  expect main() == 0 and Fs.files["walks.txt"] == "Team West\nNote: hi\n\nTeam East\n\n"
}

test "directions that can't be read are left alone" {
  Fs.files["walks.txt"] = [0xff]
  expect main() == 1 and was_logged("can't read the directions") and Fs.files["walks.txt"] == [0xff]
}

test "directions that can't be saved are printed at the end" {
  run_as_written()
  Fs.free_bytes = 0
  Stdin.after(1s, " Turn around.")
  Stdin.after(3s, ctrl_q)
  expect main() == 1 and was_logged("can't save the directions")
  expect Stdout.out.contains("Not saved") and Stdout.out.ends_with("{walks} Turn around.\n")
}

test "Ctrl-P prints what's on the screen" {
  run_as_written()
  Stdin.after(500ms, " Continue to Fifth.{ctrl_p}")
  Stdin.after(1s, ctrl_q)
  expect main() == 0 and Stdout.out.contains("Printed to")
  expect Fs.files["printout.txt"].contains("Counting 480 m")
}

test "--print needs no terminal" {
  run_as_written()
  Terminal.attached = false
  Env.arguments.push("--print")
  expect main() == 0 and Stdout.out.contains("Missed blocks in area West: 17")
}

test "the printout never replaces an input" {
  run_as_written()
  Env.arguments.append(["--print", "--out", each("walks.txt", "town.map")])
  expect main() == 1 and was_logged("can't print over") and Fs.files == disk_with_files().files
}

test "the printout doesn't take the place of directions that aren't saved yet" {
  run_as_written()
  Env.arguments = ["town.map", each("printout.txt", "./printout.txt")]
  Stdin.after(500ms, "Note: hi{ctrl_p}")
  Stdin.after(1s, ctrl_q)
  expect main() == 0 and Stdout.out.contains("can't print over")
  expect Fs.files["printout.txt"] == "Team West\nNote: hi\n\nTeam East\n\n"
}
