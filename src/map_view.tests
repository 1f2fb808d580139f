import ./fixtures { oddville, town_of }

const directions = """
  Start at Oak and A facing east. Continue to C.
  Turn around to B. Turn right on B to Elm, passing through.
  Turn left on Elm to A.
  """

fn picture(caret: Size) -> Text {
  town = town_of("""
    street Oak: 0,0 10,0 20,0
    street Elm: 0,10 10,10
    street A: 0,0 0,10
    street B: 10,0 10,10
    street C: 20,0 20,10
    """)
  var state = App.new(town, directions), frame = Frame.new((19, 5))
  state.move_caret(caret)
  draw(edit frame, state)
  frame.text().trim_end()
}

test "before the walk, the map shows what the whole plan covers" {
  expect picture(0) == """

        Elm +───+   +
            ┆   ┆   ┆
        Oak +───+═══+
            A   B   C
    """
}

test "the walk is drawn up to the caret" {
  expect picture(directions.find_last('\n') else panic("there are three lines")) == """

        Elm +───↑   +
            ┆   ╏   ┆
        Oak +━━━+━━━+
            A   B   C
    """
}

test "any zoom can be drawn at any size, on the widest map too" {
  far = geometry.max_coordinate
  wide = "street Main: -{far},-{far} {far},{far}\nstreet Vee: {far},{far} {far},{far - 1}"
  var state =
    App.new(if each(false, true) { town_of(wide) } else { oddville() }, "Start at Main and Vee")
  for _ in app.Zoom.all {
    state.next_zoom()
    for size in [(0, 0), (1, 1), (200, 3), (40, 20)] {
      var frame = Frame.new(size)
      draw(edit frame, state)
      if size == (40, 20) {
        expect frame.runs().any(row => row.any(run => run.text == "o"))
      }
    }
  }
}

test "streets that run out of the picture are named at its edge" {
  var text = "area Middle: 800,800 1100,1100\n"
  for line in 0..20 {
    text += "street Street {line}: {List.filled_by(20, x => "{x * 100},{line * 100}").join(" ")}\n"
    text += "street Avenue {line}: {List.filled_by(20, y => "{line * 100},{y * 100}").join(" ")}\n"
  }

  var frame = Frame.new((50, 16))
  draw(edit frame, App.new(town_of(text), "Team Middle"))
  for line in 8..=11 {
    expect frame.text().contains("Street {line}") and frame.text().contains("Avenue {line}")
  }
}
