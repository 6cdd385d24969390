import ./samples { form, word_of }
import ./words { Width }

test "a reach has at most one range beyond the longest line" (widths: [(Width, Width); 10]) {
  words = widths.map(((usual, other)) => word_of([form(usual), form(other)]))
  expect Reach.of(words, Ruler { measure: 0, gap: 200 }).ranges
      .count(range => range.low > max_measure)
    <= 1
}
