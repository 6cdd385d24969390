import ./samples { word }

// Shortlists the lines of a panel in which a line may take either two words or three.
fn kept_of(count: Size) -> (List<List<Size>>, List<List<Size>>) {
  words = List.filled_by(count, i => word(20 + i * i % 37))
  ends = List.filled_by(count, first => {
    [first + 2, first + 3]
      .filter_map(end => Size.of(end))
      .filter(end => end <= count and end != count - 1)
  })

  (ends, shortlist(ends, words, Ruler { measure: 100, gap: 4 }))
}

test "a short panel keeps every line that one of its plans has" {
  (ends, kept) = kept_of(18)
  for first in 0..18 {
    expect kept[first] == if first == 1 { [] } else { ends[first] }
  }
}

test "a long panel keeps a few choices for each of its lines, and they all lead to the end" {
  (_, kept) = kept_of(300)
  expect 3 * 100 <= kept.sum(it => it.size) <= 4 * 100
  expect not kept[0].is_empty()
  expect kept.all(ends => ends.all(end => end == 300 or not kept[end].is_empty()))
}

test "lines that tie don't swell the list, if gaps may give" {
  ends = List.filled_by(300, first => {
    [first + 4, first + 5, first + 6]
      .filter_map(end => Size.of(end))
      .filter(end => end == 300 or end <= 296)
  })

  kept = shortlist(ends, List.filled(300, word(42)), Ruler { measure: 280, gap: 4, opens_by: 2 })
  expect kept.sum(it => it.size) <= 5 * 50
}
