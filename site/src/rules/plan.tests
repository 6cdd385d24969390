import ./model { Sketch }
import ./samples { form, word, word_of }

// With a nib of 4 mm, a quarter dot is a millimeter.
fn pen_for(measure: Int) -> Pen { Pen { nib: 400, room: measure * 100, gap: 2 } }

test "the summary counts what's short, what's too long and what's stacked" {
  stretchy = word(30, joins: [(5, 1, 20)], link: :line_end)
  words = [stretchy, stretchy, word(33, link: :line_end), word(45), word(39)]
  plan = Plan.of(Panel(words, pen: pen_for(40)))
  expect plan.rows.map(row => row.shortfall) == [0, 0, 7, -5, 1]
  expect plan.summary()
    == Summary { lines: 5, short_lines: 2, shortfall: 8, long_lines: 1, stacks: 1 }
  expect plan.spans_around(2) == [Span { start: 5, end: 15 }] and plan.spans_around(3) == []
}

type SmallMeasure = Int where 30 <= it <= 45

test "no line could come closer to the margin, or crosses it needlessly" (
  sketches: List<Sketch>,
  measure: SmallMeasure,
) {
  words = sketches.map(it => it.word())
  for row in Plan.of(Panel(words, pen: pen_for(measure))).rows {
    own = words[row.line.first..row.line.end()]
    expect row.shortfall == measure - model.closest_width(own, 2, measure)
    expect row.shortfall >= 0 or own[..own.size - 1].all(it => it.link == :tied)
  }
}

test "a locked line comes back as it was after another nib is tried" (
  sketches: [Sketch; 8],
  chosen: u8,
) {
  var panel = Panel(sketches.map(it => it.word()), pen: pen_for(33))
  rows = Plan.of(panel).rows
  locked = rows[chosen % rows.size]
  panel.lock(locked.line)
  for (measure, hold) in [(41, Hold.refitted), (33, Hold.locked)] {
    panel.set_pen(pen_for(measure))
    held = Plan.of(panel).rows.filter(row => row.hold != :free)
    expect held.map(row => (row.line.first, row.line.end(), row.hold))
      == [(locked.line.first, locked.line.end(), hold)]
    if hold == :locked { expect held[0].blocks == locked.blocks }
  }
}

test "locking a line of the plan moves no other line" (
  sketches: [Sketch; 12],
  chosen: [u8; 3],
  measure: SmallMeasure,
) {
  var panel = Panel(sketches.map(it => it.word()), pen: pen_for(measure))
  before = Plan.of(panel).rows.map(row => row.line)
  for choice in chosen {
    panel.lock(before[choice % before.size])
    expect Plan.of(panel).rows.map(row => row.line) == before
  }
}

test "a lock doesn't swap one plan for another that's just as good" {
  plain = word(6)
  stiff = word_of([form(6), form(6, joins: [(0, 1, 1)])])
  supple = word_of([form(6), form(6, joins: [(0, 2, 5)])])
  words = [plain, plain, plain, plain, stiff, stiff, supple, plain, plain, stiff, stiff, supple]
  var panel = Panel(words, pen: pen_for(36))
  before = Plan.of(panel).rows.map(row => row.line)
  panel.lock(before[each(0..3)])
  expect Plan.of(panel).rows.map(row => row.line) == before
}
