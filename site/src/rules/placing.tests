import ./line { line_of, sample }

test "a stretch pushes along everything after it" {
  (line, ruler) = (line_of([3, 4], 1, [2]), Ruler { measure: 30, gap: 1 })
  expect place_words(line, sample(), ruler).map(block => (block.span.start, block.span.end))
    == [(0, 17), (18, 28)]
  expect stretch_spans(line, sample(), ruler).map(it => (it.start, it.end))
    == [(2, 5), (10, 14), (22, 24)]
}

test "stretches that only touch aren't stacked" {
  upper = [Span { start: 0, end: 5 }, Span { start: 8, end: 12 }]
  expect count_stacks(upper, [Span { start: 5, end: 8 }]) == 0
  expect count_stacks(upper, [Span { start: 4, end: 9 }]) == 2
}

test "gaps differ by a quarter at most, with the wider ones first" {
  ruler = Ruler { measure: 0, gap: 4, closes_by: 4, opens_by: 4 }
  expect gaps_after(1, ruler, 0) == [0]
  expect [0, 5, -1, -12].map(ease => gaps_after(4, ruler, ease))
    == [[4, 4, 4, 0], [6, 6, 5, 0], [4, 4, 3, 0], [0, 0, 0, 0]]
}
