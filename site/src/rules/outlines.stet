// Lists different ways to write one line, for the planner to try against its neighbors.
import ./aims { Aim }
import ./costs {
  Prospect, Stage, find_prospects, form_cost, full_allowance, give_cost, ornament_cost,
  stretch_cost,
}
import ./line { Line }
import ./pen { Ruler }
import ./placing { Span, stretch_spans }
import ./words { Join, Word }

// All that its neighbors need to know of a line: where it's stretched, and what that costs.
pub data Outline { spans: List<Span>, cost: Int }

pub fn Outline.of(line: Line, words: [Word], ruler: Ruler) -> Outline {
  cost = give_cost * line.ease.abs() + ornament_cost(line.settings)
  Outline { spans: stretch_spans(line, words, ruler), cost }
}

// A line that has been written as far as `position`, and may take `allowance` more stretches.
data Partial { position: Int, allowance: Int, spans: List<Span>, cost: Int }

// However many ways have been listed, each further ease gets this many.
const least_ways = 4

// Lists ways to meet the aim with this many of its eases, and the most for those that are nearest
// the usual. It has every way if there are no more than `limit`.
pub fn sample(words: [Word], aim: Aim, eases: Size, limit: Size) -> List<Outline> {
  var found = List<Outline>()
  for ease in aim.eases[..eases] {
    found.append(sample_with_ease(words, aim, ease, max(least_ways, limit - found.size / 2)))
  }

  found
}

// Returns every way to meet the aim with this ease. If there are more than `limit`, it returns that
// many, spread among them.
fn sample_with_ease(words: [Word], aim: Aim, ease: Int, limit: Size) -> List<Outline> {
  frame = aim.frame(words, ease)
  prospects = find_prospects(words, frame, [])
  (allowance, cost) = (full_allowance(aim.ruler), give_cost * ease.abs())
  var partials: List<Partial> = [Partial { position: frame.start, allowance, spans: [], cost }]
  for i, word in words {
    var longer = List<Partial>()
    for form, prospect in prospects[i] {
      longer.append(write_form(partials, word, form, prospect, frame.gaps[i], limit))
    }

    partials = thinned(longer, limit)
  }

  partials.map(partial => Outline { spans: partial.spans, cost: partial.cost })
}

fn write_form(
  before: [Partial],
  word: Word,
  index: Size,
  prospect: Prospect,
  gap: Int,
  limit: Size,
) -> List<Partial> {
  form = word.forms[index]
  var partials = before.filter(it => prospect.stages[0].is_possible(it.position, it.allowance))
  for j, join in form.joins {
    after = prospect.stages[j + 1]
    steps = thinned(possible_steps(partials, join, after), limit)
    partials = steps.map(((from, length)) => partials[from].stretched(join, length))
  }

  for edit partial in partials {
    partial.position += form.width + gap
    partial.cost += form_cost(index)
  }

  partials
}

// Each stretch of this join that leaves a line able to finish, with the index of that line.
fn possible_steps(partials: [Partial], join: Join, after: Stage) -> List<(Size, Int)> {
  var steps = List<(Size, Int)>()
  for from, partial in partials {
    if after.is_possible(partial.position, partial.allowance) { steps.push((from, 0)) }
    if partial.allowance == 0 { continue }
    window = after.window(partial.allowance - 1)
    (least, end) = (window.start - partial.position, window.end - partial.position)
    for length in max(join.least, least)..min(join.most + 1, end) {
      if after.is_possible(partial.position + length, partial.allowance - 1) {
        steps.push((from, length))
      }
    }
  }

  steps
}

fn Partial.stretched(self, join: Join, length: Int) -> Partial {
  if length == 0 { return self }
  start = @position + join.at
  Partial {
    position: @position + length,
    allowance: @allowance - 1,
    spans: @spans + [Span { start, end: start + length }],
    cost: @cost + stretch_cost(length),
  }
}

fn thinned<T: Copy>(take items: List<T>, limit: Size) -> List<T> {
  if items.size <= limit { return items }
  List.filled_by(limit, i => items[i * items.size / limit])
}
