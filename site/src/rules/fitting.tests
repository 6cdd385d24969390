import ./costs { ornament_cost }
import ./model { Sketch }
import ./placing { stretch_spans }
import ./samples { form, word, word_of }

fn stretches(words: [Word], measure: Length, avoid: [Span] = []) -> List<List<Length>> {
  fit(words, Ruler { measure, gap: 2 }, avoid).settings.map(setting => setting.stretches)
}

fn pair() -> List<Word> {
  [word(20, joins: [(5, 8, 40)]), word(20, joins: [(5, 8, 40)])]
}

test "a line that already fits isn't stretched" { expect stretches(pair(), 42) == [[0], [0]] }

test "a join is left alone if its shortest stretch would cross the margin" {
  expect stretches(pair(), 49) == [[0], [0]]
}

test "a little slack goes to one join, and a lot is shared evenly" {
  expect stretches(pair(), 62) == [[0], [20]]
  expect stretches(pair(), 112) == [[35], [35]]
}

test "no join goes past its range to reach the margin" {
  expect stretches(pair(), 200) == [[40], [40]]
}

test "a stretch moves out from under another" {
  expect stretches(pair(), 62, avoid: [Span { start: 40, end: 50 }]) == [[20], [0]]
}

test "reaching the margin comes before avoiding a stack" {
  expect stretches(pair(), 62, avoid: [Span { start: 0, end: 62 }]) == [[0], [20]]
}

test "an alternate form is used only where it helps" {
  words = [word_of([form(20), form(14), form(30)])]
  forms =
    [20, 25, 30, 19, 5].map(measure => fit(words, Ruler { measure, gap: 2 }, []).settings[0].form)
  expect forms == [0, 0, 2, 1, 1]
}

type SmallMeasure = Int where 0 <= it <= 45
type SmallGap = Int where 0 <= it <= 2

test "no other way comes closer, or stacks less, or is plainer" (
  sketches: [Sketch; 3],
  above: [Sketch; 3],
  measure: SmallMeasure,
  gap: SmallGap,
) {
  ruler = Ruler { measure, gap }
  (words, upper_words) = (sketches.map(it => it.word()), above.map(it => it.word()))
  upper = fit(upper_words, ruler, [])
  upper_marks = model.draw(upper_words, upper.settings, gap)

  settings = fit(words, ruler, stretch_spans(upper, upper_words, ruler)).settings
  ways = model.closest_ways(words, gap, measure)
  scores =
    ways.map(way => (model.stacked_pairs(upper_marks, way.marks), ornament_cost(way.settings)))
  found = ways.find_where(way => way.settings == settings) else panic("another way comes closer")
  expect scores[found] == scores.min()
}
