import ./samples { form, word_of }
import ./words { Width }

// The time that a line takes to fit goes by the size of these tables.
test "no table is longer than the line's slack, however the forms differ" (
  widths: [(Width, Width, Width); 6],
  measure: pen.Measure,
  most_stretches: pen.StretchLimit?,
) {
  words = widths.map(((usual, other, most)) => {
    word_of([form(usual, joins: [(0, most, most)]), form(other)])
  })

  slack = max(0, measure - words.sum(word => word.narrowest()))
  aim = aims.Aim.of(words, Ruler { measure, gap: 0, most_stretches }, 1)
  for by_form in find_prospects(words, aim.frame(words, 0), []) {
    tables = by_form.flat_map(prospect => prospect.stages.flat_map(stage => stage.tables))
    expect tables.all(it => it.costs.size <= slack + 1)
  }
}
