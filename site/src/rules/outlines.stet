// Lists different ways to write one line, for the planner to try against its neighbors.
import ./costs { Prospect, Stage, find_prospects, form_cost, full_allowance, stretch_cost }
import ./dots { Length }
import ./fitting { ornament_cost }
import ./line { Line, Span }
import ./pen { Ruler }
import ./words { Join, Word }

// All that its neighbors need to know of a line: where it's stretched, and what that costs.
pub data Outline { spans: List<Span>, cost: Int }

pub fn Outline.of(line: Line, words: [Word], gap: Length) -> Outline {
  Outline { spans: line.stretch_spans(words, gap), cost: ornament_cost(line.settings) }
}

// A line that has been written as far as `position`, and may take `allowance` more stretches.
data Partial { position: Int, allowance: Int, spans: List<Span>, cost: Int }

// Returns every way that comes as close to the margin as these words can. If there are more than
// `limit`, it returns that many, spread among them.
pub fn sample(words: [Word], ruler: Ruler, limit: Size) -> List<Outline> {
  prospects = find_prospects(words, ruler, [])
  var partials: List<Partial> = [
    Partial { position: 0, allowance: full_allowance(ruler), spans: [], cost: 0 },
  ]
  for i, word in words {
    var longer = List<Partial>()
    for form, prospect in prospects[i] {
      longer.append(write_form(partials, word, form, prospect, ruler.gap, limit))
    }

    partials = thinned(longer, limit)
  }

  partials.map(partial => Outline { spans: partial.spans, cost: partial.cost })
}

fn write_form(
  before: [Partial],
  word: Word,
  index: Size,
  prospect: Prospect,
  gap: Length,
  limit: Size,
) -> List<Partial> {
  form = word.forms[index]
  var partials = before.filter(it => prospect.stages[0].is_possible(it.position, it.allowance))
  for j, join in form.joins {
    after = prospect.stages[j + 1]
    steps = thinned(possible_steps(partials, join, after), limit)
    partials = steps.map(((from, length)) => partials[from].stretched(join, length))
  }

  for edit partial in partials {
    partial.position += form.width + gap
    partial.cost += form_cost(index)
  }

  partials
}

// Each stretch of this join that leaves a line able to finish, with the index of that line.
fn possible_steps(partials: [Partial], join: Join, after: Stage) -> List<(Size, Int)> {
  var steps = List<(Size, Int)>()
  for from, partial in partials {
    if after.is_possible(partial.position, partial.allowance) { steps.push((from, 0)) }
    for length in join.least..=join.most {
      if after.is_possible(partial.position + length, partial.allowance - 1) {
        steps.push((from, length))
      }
    }
  }

  steps
}

fn Partial.stretched(self, join: Join, length: Int) -> Partial {
  if length == 0 { return self }
  start = @position + join.at
  Partial {
    position: @position + length,
    allowance: @allowance - 1,
    spans: @spans + [Span { start, end: start + length }],
    cost: @cost + stretch_cost(length),
  }
}

fn thinned<T: Copy>(take items: List<T>, limit: Size) -> List<T> {
  if items.size <= limit { return items }
  List.filled_by(limit, i => items[i * items.size / limit])
}
