import ./samples { form, word, word_of }

pub fn sample() -> List<Word> {
  [
    word(9),
    word(10, joins: [(2, 3, 5), (7, 1, 4)]),
    word_of([form(6), form(8, joins: [(4, 2, 2)])]),
  ]
}

pub fn line_of(stretches: List<Length>, form: Size, last: List<Length>) -> Line {
  Line { first: 1, settings: [Setting { form: 0, stretches }, Setting { form, stretches: last }] }
}

test "only a word's own forms and ranges are permitted" {
  expect line_of([0, 0], 0, []).is_permitted(sample())
  expect not line_of([each(2, 6), 0], 0, []).is_permitted(sample())
  expect not line_of([0, 0], 0, [2]).is_permitted(sample())
  expect not line_of([0, 0], 2, []).is_permitted(sample())
}
