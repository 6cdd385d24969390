import ./line { Setting }
import ./model { Sketch }
import ./samples { form, word, word_of }

// With a nib of 4 mm, a quarter dot is a millimeter.
fn pen_for(measure: Int) -> Pen { Pen { nib: 400, room: measure * 100, gap: 2 } }

test "the summary counts what's short, what's too long and what's stacked" {
  stretchy = word(30, joins: [(5, 1, 20)], link: :line_end)
  words = [stretchy, stretchy, word(33, link: :line_end), word(45), word(39)]
  plan = Plan.of(Panel(words, pen: pen_for(40)))
  expect plan.rows.map(row => row.shortfall) == [0, 0, 7, -5, 1]
  expect plan.summary()
    == Summary { lines: 5, short_lines: 2, shortfall: 8, long_lines: 1, stacks: 1 }
  expect plan.spans_around(2) == [Span { start: 5, end: 15 }] and plan.spans_around(3) == []
}

type SmallMeasure = Int where 30 <= it <= 45

test "no line could come closer to the margin, or crosses it needlessly" (
  sketches: List<Sketch>,
  measure: SmallMeasure,
) {
  words = sketches.map(it => it.word())
  for row in Plan.of(Panel(words, pen: pen_for(measure))).rows {
    own = words[row.line.first..row.line.end()]
    expect row.shortfall == measure - model.closest_width(own, 2, measure)
    expect row.shortfall >= 0 or own[..own.size - 1].all(it => it.link == :tied)
  }
}

test "a locked line comes back as it was after another nib is tried" (
  sketches: [Sketch; 8],
  chosen: u8,
) {
  var panel = Panel(sketches.map(it => it.word()), pen: pen_for(33))
  rows = Plan.of(panel).rows
  locked = rows[chosen % rows.size]
  panel.lock(locked.line)
  for (measure, hold) in [(41, Hold.refitted), (33, Hold.locked)] {
    panel.set_pen(pen_for(measure))
    held = Plan.of(panel).rows.filter(row => row.hold != :free)
    expect held.map(row => (row.line.first, row.line.end(), row.hold))
      == [(locked.line.first, locked.line.end(), hold)]
    if hold == :locked { expect held[0].blocks == locked.blocks }
  }
}

test "locking a line of the plan moves no other line" (
  sketches: [Sketch; 12],
  chosen: [u8; 3],
  measure: SmallMeasure,
) {
  var panel = Panel(sketches.map(it => it.word()), pen: pen_for(measure))
  before = Plan.of(panel).rows.map(row => row.line)
  for choice in chosen {
    panel.lock(before[choice % before.size])
    expect Plan.of(panel).rows.map(row => row.line) == before
  }
}

test "a lock doesn't swap one plan for another that's just as good" {
  plain = word(6)
  stiff = word_of([form(6), form(6, joins: [(0, 1, 1)])])
  supple = word_of([form(6), form(6, joins: [(0, 2, 5)])])
  words = [plain, plain, plain, plain, stiff, stiff, supple, plain, plain, stiff, stiff, supple]
  var panel = Panel(words, pen: pen_for(36))
  before = Plan.of(panel).rows.map(row => row.line)
  panel.lock(before[each(0..3)])
  expect Plan.of(panel).rows.map(row => row.line) == before
}

fn lines_in(plan: Plan) -> List<Line> { plan.rows.map(row => row.line) }

fn unstretched(line: Line, words: [Word]) -> Line {
  settings = List.filled_by(line.settings.size, i => {
    Setting.unstretched(words[line.first + i], line.settings[i].form)
  })

  Line { ..line, settings }
}

type Step = lock(u8) | set_by_hand(u8) | unlock(u8) | add_form(u8) | set_measure(SmallMeasure)
type Steps = List<Step> where it.size <= 12

test "whatever was done before, locking a line and unlocking it again move no other" (
  sketches: [Sketch; 16],
  steps: Steps,
) {
  var panel = Panel(sketches.map(it => it.word()), pen: pen_for(36))
  for step in steps {
    plan = Plan.of(panel)
    lines = lines_in(plan)
    match step {
      :lock(n) => panel.lock(lines[n % lines.size], basis: plan.basis)
      :set_by_hand(n) =>
        panel.lock(unstretched(lines[n % lines.size], panel.words), basis: plan.basis)
      :unlock(n) => panel.unlock(n % 16)
      :add_form(n) => if not panel.is_locked(n % 16) { panel.change_word(n % 16, :add_form) }
      :set_measure(measure) => panel.set_pen(pen_for(measure))
    }
  }

  before = Plan.of(panel)
  for row in before.rows.filter(it => it.hold == :free) {
    var locked = copy panel
    locked.lock(row.line, basis: before.basis)
    expect lines_in(Plan.of(locked)) == lines_in(before)
    locked.unlock(row.line.first)
    expect Plan.of(locked) == before
  }
}

test "a line is marked against the lines on both sides of it, and no others" {
  words = [2, 12, 22, 2].map(at => word(30, joins: [(at, 5, 5)], link: :line_end))
  plan = Plan.of(Panel(words, pen: pen_for(35)))
  expect List.filled_by(4, row => plan.spans_around(row).map(it => it.start))
    == [[12], [2, 22], [12, 2], [22]]
  expect plan.summary().is_flawless()
}
