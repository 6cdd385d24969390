// Chooses among the best breaks. Working up from the last line, it drafts several ways to write
// each, and then it goes down the cheapest drafts and fits their lines.
import ./aims { Aim }
import ./breaks { has_usable_ends }
import ./costs { give_cost, stack_cost }
import ./fitting { fit_to }
import ./line { Line }
import ./looks { Look }
import ./outlines { Outline }
import ./panel { Panel }
import ./pen { Ruler }
import ./placing { Span, count_stacks, stretch_spans }
import ./refitting { fit_line, pin_forms }
import ./validity { are_valid }
import ./well_fitted { usual_centered_line }

// Each line is fitted between the one that's been fitted above it and the best draft for the one
// below.
pub fn fit_downward(ends: [List<Size>], look: Look, panel: Panel, ruler: Ruler) -> List<Line> {
  proved require breaks.are_usable(ends, panel, ruler)
  claim are_valid(result, panel, ruler)
  claim every line in result { has_usable_ends(line, panel, ruler) }

  drafts = draft_backward(ends, look, panel, ruler)
  penalty = stack_penalty(panel, ruler)

  var lines = List<Line>(), above = List<Span>(), first: Size = 0
  while first < panel.words.size {
    draft = cheapest_under(above, drafts[first], penalty) else panic("a best plan goes on")
    end = draft.end
    below = cheapest_under(draft.spans, drafts[end], penalty)?.spans else []
    line = fit_line(panel, ruler, first, end, above + below, look.eases)
    (above, first) = (stretch_spans(line, panel.words, ruler), end)
    lines.push(line)
  }

  lines
}

// One way to write a line. `cost` is the least that was found for it and all the lines below it.
data Draft { end: Size, spans: List<Span>, cost: Int }

// What a stack adds to a draft's cost. Unlike the costs within one line, a draft's include the give
// of all the lines below it, and one stack has to be worse than all that they could have.
fn stack_penalty(panel: Panel, ruler: Ruler) -> Int {
  stack_cost + give_cost * ruler.play(panel.words.size)
}

fn Draft.cost_under(self, above: [Span], penalty: Int) -> Int {
  @cost + penalty * count_stacks(above, @spans)
}

// The drafts have to be sorted with the cheapest first.
fn cheapest_under(above: [Span], drafts: [Draft], penalty: Int) -> read Draft? {
  var best = 0, least = (try drafts.first()).cost_under(above, penalty)
  for i, draft in drafts {
    // Stacks only add to a draft's cost, so no later one can do better.
    if draft.cost >= least { break }
    cost = draft.cost_under(above, penalty)
    if cost < least { (best, least) = (i, cost) }
  }

  drafts.get(best)
}

// Gives the drafts for a line that begins at each word, with the cheapest first.
fn draft_backward(ends: [List<Size>], look: Look, panel: Panel, ruler: Ruler) -> List<List<Draft>> {
  proved require breaks.are_usable(ends, panel, ruler)
  claim every first in 0..result.size {
    every draft in result[first] {
      breaks.may_run(panel, first, draft.end)
        and breaks.fits_or_is_whole(panel, ruler, first, draft.end)
    }
  }

  var drafts = List.filled(panel.words.size + 1, List<Draft>())
  for first in reverse 0..panel.words.size {
    var found = List<Draft>()
    for end in ends[first] {
      invariant every draft in found {
        breaks.may_run(panel, first, draft.end)
          and breaks.fits_or_is_whole(panel, ruler, first, draft.end)
      }

      found.append(drafts_over(drafts[end], panel, ruler, first, end, look))
    }

    drafts[first] = found.sorted_by(draft => draft.cost)
  }

  drafts
}

fn drafts_over(
  below: [Draft],
  panel: Panel,
  ruler: Ruler,
  first: Size,
  end: Size,
  look: Look,
) -> List<Draft> {
  claim every draft in result { draft.end == end }

  penalty = stack_penalty(panel, ruler)
  outlines_over(below, panel, ruler, first, end, look).map(outline => {
    rest = cheapest_under(outline.spans, below, penalty)?.cost_under(outline.spans, penalty) else 0
    Draft { end, spans: outline.spans, cost: outline.cost + rest }
  })
}

// A draft can't know what will be above it. So beside the simplest way to write the line, and the
// one that best suits the line below, there's a spread of others.
fn outlines_over(
  below: [Draft],
  panel: Panel,
  ruler: Ruler,
  first: Size,
  end: Size,
  look: Look,
) -> List<Outline> {
  words = match panel.lock_at(first) {
    some(lock) if lock.holds(panel.words, ruler) =>
      return [Outline.of(lock.line, panel.words, ruler)]
    some(lock) => pin_forms(panel.words, lock.line)
    none => copy panel.words[first..end]
  }

  if usual_centered_line(words, ruler) is not none { return [Outline { spans: [], cost: 0 }] }
  aim = Aim.of(words, ruler, look.eases)
  eases = if look.lists_eases { aim.eases.size } else { 1 }
  var found = outlines.sample(words, aim, eases, look.ways)
  simplest = Outline.of(fit_to(words, aim, []), words, ruler)
  found.push(simplest)
  if below.first() is some(next) and count_stacks(simplest.spans, next.spans) > 0 {
    found.push(Outline.of(fit_to(words, aim, next.spans), words, ruler))
  }

  found
}
