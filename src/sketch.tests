test "a path is drawn in box characters where it's straight, and in braille where it slants" {
  var drawing = Sketch.new(6, 3)
  drawing.path(
    [Dot { x: 0, y: 8 }, Dot { x: 0, y: 0 }, Dot { x: 4, y: 0 }, Dot { x: 11, y: 7 }],
    :thin,
    Style {},
  )
  expect drawing.frame.text().lines() == ["╭─⠑⢄", "│   ⠑⢄", "│"]
}

test "a line from far outside costs only what shows" {
  var drawing = Sketch.new(3, 1)
  far = 1 << 40
  drawing.path([Dot { x: -far, y: -far }, Dot { x: far, y: far }], :thin, Style {})
  drawing.path([Dot { x: -far, y: 0 }, Dot { x: far, y: 0 }], :double, Style {})
  expect drawing.frame.text().trim() == "═══"
}

test "a label doesn't hide a line, and isn't cut off" {
  var drawing = Sketch.new(8, 1)
  drawing.mark(1, 0, "│", Style {})
  expect not drawing.label(0, 0, "Oak") and not drawing.label(6, 0, "Oak")
  expect drawing.label(3, 0, "Oak") and drawing.frame.text().trim() == "│ Oak"
}

test "a label may be allowed over a faint line, but never over another label" {
  var drawing = Sketch.new(8, 4)
  drawing.mark(1, 1, "│", Style { dim: true })
  drawing.mark(1, 2, "│", Style {})
  expect drawing.label(0, 1, "Oak", covers_backdrop: true)
  expect not drawing.label(0, each(1, 2), "Elm", covers_backdrop: true)
}
