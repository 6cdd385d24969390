import ./samples { word }

fn widths(kept: KeptPanels) -> List<Int> { kept.panels.map(it => Int(it.words[0].forms[0].width)) }

test "the ten newest panels are kept, each once" {
  var kept = KeptPanels.empty()
  for width in [1, 2, 3, 4, 5, 6, 7, 8, 9, 10, 11, 5, 5] { kept.add(Panel([word(width)])) }
  expect widths(kept) == [5, 11, 10, 9, 8, 7, 6, 4, 3, 2]
}

test "only what an older page saved is repaired, and just once" {
  (open, other) = (Panel([word(1)]), Panel([word(2)]))
  saved = json.decode<KeptPanels>("\{\"panels\":{json.encode([other, open])}}")
  repaired = saved.repaired(open) else panic("it has the open panel")
  expect widths(repaired) == [2] and repaired.repaired(other) is none
  expect KeptPanels.empty().repaired(open) is none
}
