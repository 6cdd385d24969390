import ./samples { form, word_of }
import ./words { Width }

// The time that a line takes to fit goes by the size of these tables.
test "no table is longer than the line's slack, however the forms differ" (
  widths: [(Width, Width, Width); 6],
  measure: pen.Measure,
) {
  words = widths.map(((usual, other, most)) => {
    word_of([form(usual, joins: [(0, most, most)]), form(other)])
  })

  slack = max(0, measure - words.sum(word => word.narrowest()))
  for by_form in find_prospects(words, Ruler { measure, gap: 0 }, []) {
    expect by_form.all(prospect => prospect.stages.all(stage => stage.costs.size <= slack + 1))
  }
}
