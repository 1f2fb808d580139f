// Times F4 on an area of 1,984 blocks, for a walker at the far corner of a city of 45,300.
import io
import ./screen { f4, with_editor }

fn main() {
  var map = "area A: 12000,10000 15720,13100\n"
  for at in 0..=150 {
    map += "street Row {at}: {List.filled_by(151, x => "{120 * x},{100 * at}").join(" ")}\n"
    map += "street Avenue {at}: {List.filled_by(151, y => "{120 * at},{100 * y}").join(" ")}\n"
  }

  io.save("town.map", map)
  io.save("walks.txt", "Team A\nStart at Row 0 and Avenue 0 facing east.")
  with_editor((edit editor) => {
    editor.wait_for("Missed in A: 1984")
    pressed = Clock.monotonic()
    editor.press(f4)
    editor.wait_for("Added 1,984 blocks, counting 218,240 m and passing through 28,600 m.")
    taken = Clock.monotonic() - pressed
    if taken >= 2s { panic("F4 took {taken}") }
    editor.wait_for("Missed in A: 0")
  })
}
