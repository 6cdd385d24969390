import ./samples { form, word, word_of }

fn sample() -> List<Word> {
  [
    word(9),
    word(10, joins: [(2, 3, 5), (7, 1, 4)]),
    word_of([form(6), form(8, joins: [(4, 2, 2)])]),
  ]
}

fn line_of(stretches: List<Length>, form: Size, last: List<Length>) -> Line {
  Line { first: 1, settings: [Setting { form: 0, stretches }, Setting { form, stretches: last }] }
}

test "a stretch pushes along everything after it" {
  (line, ruler) = (line_of([3, 4], 1, [2]), Ruler { measure: 30, gap: 1 })
  expect line.blocks(sample(), ruler).map(block => (block.span.start, block.span.end))
    == [(0, 17), (18, 28)]
  expect line.stretch_spans(sample(), ruler).map(it => (it.start, it.end))
    == [(2, 5), (10, 14), (22, 24)]
}

test "only a word's own forms and ranges are permitted" {
  expect line_of([0, 0], 0, []).is_permitted(sample())
  expect not line_of([each(2, 6), 0], 0, []).is_permitted(sample())
  expect not line_of([0, 0], 0, [2]).is_permitted(sample())
  expect not line_of([0, 0], 2, []).is_permitted(sample())
}

test "stretches that only touch aren't stacked" {
  upper = [Span { start: 0, end: 5 }, Span { start: 8, end: 12 }]
  expect count_stacks(upper, [Span { start: 5, end: 8 }]) == 0
  expect count_stacks(upper, [Span { start: 4, end: 9 }]) == 2
}

test "gaps differ by a quarter at most, with the wider ones first" {
  ruler = Ruler { measure: 0, gap: 4, closes_by: 4, opens_by: 4 }
  expect gaps_after(1, ruler, 0) == [0]
  expect [0, 5, -1, -12].map(ease => gaps_after(4, ruler, ease))
    == [[4, 4, 4, 0], [6, 6, 5, 0], [4, 4, 3, 0], [0, 0, 0, 0]]
}
