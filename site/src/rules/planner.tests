import random
import ./dots { Length }
import ./line { Setting }
import ./model { Sketch }
import ./samples { form, word, word_of }
import ./words { Word }

fn lines_of(panel: Panel, measure: Length) -> List<Line> {
  break_lines(panel, Ruler { measure, gap: 0 }).lines
}

fn counts(words: List<Word>, measure: Length) -> List<Int> {
  lines_of(Panel(words), measure).map(line => Int(line.settings.size))
}

test "no words make no lines" { expect counts([], 30) == [] }

test "the shortfall is shared, and not left to the last line" {
  expect counts(List.filled(4, word(10)), 30) == [2, 2]
}

test "a line takes fewer words if it can stretch to make the next one full" {
  expect counts([word(10, joins: [(5, 20, 20)]), word(10), word(10), word(10)], 30) == [1, 3]
}

test "a phrase stays on one line, and a set break is kept" {
  expect counts([word(10), word(10, link: :tied), word(11), word(10)], 30) == [1, 2, 1]
  expect counts([word(10, link: :line_end), word(10), word(10)], 30) == [1, 2]
}

test "a phrase that's wider than the line gets one to itself" {
  expect counts([word(5), word(20, link: :tied), word(20), word(5)], 30) == [1, 2, 1]
}

test "a line gives way to one below it that can only stretch in one place" {
  flexible = word(30, joins: [(2, 10, 10), (25, 10, 10)])
  for (at, expected) in [(2, [0, 10]), (25, [10, 0])] {
    lines = lines_of(Panel([flexible, word(30, joins: [(at, 10, 10)])]), 40)
    expect lines[0].settings[0].stretches.map(it => Int(it)) == expected
  }
}

test "one very long stretch is better than two that would stack" {
  upper = word(790, joins: [(5, 10, 10)])
  lower = word(100, joins: [(5, 1, 700), (90, 1, 700)])
  expect lines_of(Panel([upper, lower]), 800)[1].settings[0].stretches == [0, 700]
}

test "of two ways to fill every line, the one with no alternate forms is taken" {
  either = word_of([form(10), form(20)])
  expect counts([either, word(10), word(10), either], 20) == [2, 2]
}

test "a locked line is kept as it is, and keeps its words and forms under another ruler" {
  either = word_of([form(50), form(40, joins: [(5, 1, 400)])])
  var panel = Panel([word(10), either, word(10)])
  locked = Line { first: 1, settings: [Setting { form: 1, stretches: [7] }] }
  panel.lock(locked)
  expect break_lines(panel, panel.pen.ruler()).lines[1] == locked
  expect lines_of(panel, 50)[1].settings == [Setting { form: 1, stretches: [10] }]
  expect lines_of(panel, 30)[1].settings == [Setting { form: 1, stretches: [0] }]
}

// A plan's sum of squared shortfalls, and its number of stacked pairs.
fn squares_and_stacks(words: List<Word>, ruler: Ruler) -> (Int, Int) {
  var squares = 0, stacks = 0, above = List<Int>()
  for line in break_lines(Panel(words), ruler).lines {
    marks = model.draw(words[line.first..line.end()], line.settings, ruler.gap)
    squares += (ruler.measure - marks.size).pow(2)
    stacks += model.stacked_pairs(above, marks)
    above = marks
  }

  (squares, stacks)
}

type SmallMeasure = Int where 0 <= it <= 22

test "no other breaks come closer to the margin" (sketches: [Sketch; 5], measure: SmallMeasure) {
  words = sketches.map(it => it.word())
  expect squares_and_stacks(words, Ruler { measure, gap: 1 }).0
    == model.least_squares(words, 1, measure)
}

// Generated words seldom force a stack, so these are drawn to be crowded.
test "on small crowded panels, no other plan stacks less" {
  set_time_limit(120s)
  var rng = random.new(1), stacked = 0
  for _ in 0..300 {
    words = List.filled_by(6, _ => {
      (least, at) = (2 + rng.below(2), rng.below(4))
      word(9 + rng.below(3), joins: [(at, least, least + rng.below(3)), (5 + rng.below(4), 3, 5)])
    })

    measure = 24 + rng.below(6)
    best = model.fewest_stacks(words, 1, measure)
    if best > 0 { stacked += 1 }
    expect squares_and_stacks(words, Ruler { measure, gap: 1 }).1 == best
  }

  expect stacked > 0
}

test "a long text with many ways to break it is still planned without a flaw" {
  words = List.filled_by(120, i => word(36 + i * 7 % 31, joins: [(8, 12, 36), (28, 12, 44)]))
  expect squares_and_stacks(words, Ruler { measure: 280, gap: 4 }) == (0, 0)
}

test "of the many ways to fill every line, one whose gaps are the usual is taken" {
  words = List.filled_by(120, i => word(36 + i * 7 % 31, joins: [(8, 12, 36), (28, 12, 44)]))
  ruler = Ruler { measure: 280, gap: 4, closes_by: 2, opens_by: 2 }
  expect break_lines(Panel(words), ruler).lines.all(line => line.ease == 0)
}

test "if either of two lines could give to avoid a stack, the plainer plan is taken" {
  words = [
    word(56, joins: [(40, 12, 36)]),
    word(44, link: :line_end),
    word(36),
    word(50, joins: [(15, 12, 36)]),
  ]
  lines = break_lines(Panel(words), Ruler { measure: 120, gap: 4, opens_by: 1 }).lines

  // It's the longer stretch that's made shorter.
  expect lines.map(line => line.ease) == [0, 1]
}
