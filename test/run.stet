// Types into the built program, PROGRAM, on a terminal of its own, and checks what it draws.
//
// Keep this to starting, a key or two and quitting. Test whole screens with a ui.Session.
import io
import ./screen { enter, tab, with_editor }

fn main() {
  io.save("town.map", "street Alder: 0,0 120,0\nstreet First: 0,0 0,100\n")
  io.save("walks.txt", "Start at Alder and First facing south.")
  with_editor((edit editor) => {
    editor.wait_for("at Alder and First, facing south")
    editor.press(enter + tab.repeat(4))
    editor.wait_for("at the end of Alder, facing east")
  })
}
