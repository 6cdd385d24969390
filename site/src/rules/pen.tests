test "a narrower nib fits more dots on the line" {
  expect Pen { nib: 300, room: 24_000 }.ruler().measure == 80 * 4
  expect Pen { nib: 250, room: 24_000 }.ruler().measure == 96 * 4
}

test "the margin is ruled at the last quarter dot that fits" {
  pen = Pen { nib: 350, room: 24_000 }  // That's room for 68.57 dots.
  expect pen.ruler().measure == 274
  expect pen.millimeters_text(274) == "239.8"
}

test "dots that are set corner to corner are longer" {
  pen = Pen { nib: 300, room: 24_000, dot_rule: :diagonal }  // Each dot is 4.242 mm.
  expect pen.ruler().measure == 226
  expect pen.millimeters_text(40) == "42.4"
}

expect [275, 300, 24_000].map(size => hundredths_text(size)) == ["2.75", "3", "240"]
