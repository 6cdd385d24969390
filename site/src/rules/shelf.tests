import ./samples { word }

test "a shelf keeps the ten newest panels, each once" {
  var shelf = Shelf {}
  for width in [1, 2, 3, 4, 5, 6, 7, 8, 9, 10, 11, 5, 5] { shelf.add(Panel([word(width)])) }
  expect shelf.panels.map(it => Int(it.words[0].forms[0].width)) == [5, 11, 10, 9, 8, 7, 6, 4, 3, 2]
}
