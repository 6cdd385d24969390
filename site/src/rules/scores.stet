// Ranks ways to write the same words that all come equally close to the margin.
import ./costs { ornament_cost }
import ./line { Line }
import ./pen { Ruler }
import ./placing { Span, count_stacks, stretch_spans }
import ./words { Word }

// The lower score is the better. Stacks count first, then how far the gaps give from the usual, and
// last the ornament.
pub data Score { stacks: Int, give: Int, ornament: Int }
pub Score is Ordered

// `around` has the stretches on the neighboring lines.
pub fn Score.of_line(line: Line, around: [Span], words: [Word], ruler: Ruler) -> Score {
  Score {
    stacks: count_stacks(around, stretch_spans(line, words, ruler)),
    give: line.ease.abs(),
    ornament: ornament_cost(line.settings),
  }
}

pub fn Score.of_lines(lines: [Line], words: [Word], ruler: Ruler) -> Score {
  spans = lines.map(line => stretch_spans(line, words, ruler))
  var stacks = 0
  for i in 1..spans.size { stacks += count_stacks(spans[i - 1], spans[i]) }
  Score {
    stacks,
    give: lines.sum(line => line.ease.abs()),
    ornament: lines.sum(line => ornament_cost(line.settings)),
  }
}

// Whether there's no stack, and every gap is the usual. Ornament alone isn't worth a longer search.
pub fn Score.is_clean(self) -> Bool { @stacks == 0 and @give == 0 }

// Whether this is the better score, even with the ornament left out.
pub fn Score.is_cleaner_than(self, other: Score) -> Bool {
  Score { ..self, ornament: other.ornament } < other
}

test "a stack outweighs any give, and give outweighs any ornament" {
  ornate = Score { stacks: 0, give: 0, ornament: 900 }
  eased = Score { stacks: 0, give: 9, ornament: 0 }
  stacked = Score { stacks: 1, give: 0, ornament: 0 }
  expect ornate < eased < stacked and ornate.is_cleaner_than(eased)
  expect [ornate, eased, stacked].map(it => it.is_clean()) == [true, false, false]

  simple = Score { ..ornate, ornament: 0 }
  expect simple < ornate and not simple.is_cleaner_than(ornate)
}
