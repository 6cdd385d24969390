// What each choice on a line costs. Working back from the margin, this finds for each position the
// least that the rest of the line can cost from there.
import ./aims { Frame }
import ./dots { Length }
import ./line { Setting }
import ./pen { Ruler, StretchLimit }
import ./placing { Span }
import ./words { Form, Join, Word }

// Any amount of ornament is better than one stacked pair of stretches, or than gaps that give by
// another quarter of a dot.
pub const stack_cost = 1_000_000
pub const give_cost = stack_cost

const alternate_cost = 60

// One long stretch beats several short ones, and two of a length beat a long one and a short one.
pub fn stretch_cost(length: Int) -> Int {
  if length == 0 { 0 } else { 100 + length * length / 16 }
}

pub fn form_cost(index: Size) -> Int {
  if index == 0 { 0 } else { alternate_cost }
}

// A line's ornament is its stretches and its alternate forms.
pub fn ornament_cost(settings: [Setting]) -> Int {
  settings.sum(it => form_cost(it.form) + it.stretches.sum(length => stretch_cost(length)))
}

const impossible = 1 << 50

// The least cost of finishing the line, from each position in a window that begins at `from`.
data Costs { from: Int, costs: List<Int> }

fn Costs.end(self) -> Int { @from + @costs.size }

fn Costs.at(self, position: Int) -> Int { @costs.get(position - @from) else impossible }

// The costs for each number of stretches that the line may still take, from none up. Without a
// limit, one table serves.
pub type Stage { tables: List<Costs> }

fn Stage.table(self, allowance: Int) -> read Costs { @tables[min(allowance, @tables.size - 1)] }

pub fn Stage.is_possible(self, position: Int, allowance: Int) -> Bool {
  @table(allowance).at(position) < impossible
}

// The positions outside of which nothing is possible.
pub fn Stage.window(self, allowance: Int) -> Span {
  Span { start: @table(allowance).from, end: @table(allowance).end() }
}

// More stretches than any line has room for.
const no_limit = 1 << 20

// How many stretches a line may take.
pub fn full_allowance(ruler: Ruler) -> Int { ruler.most_stretches else return no_limit }

fn stage_of(limit: StretchLimit?, table_for: fn(Int) -> Costs) -> Stage {
  most = limit else return Stage { tables: [table_for(no_limit)] }
  Stage { tables: List.filled_by(most + 1, allowance => table_for(allowance)) }
}

// For one form, the costs before each of its joins, and then the costs after the last.
pub data Prospect { stages: List<Stage> }

// Where a word could start, if those before it weren't stretched. `longest` is the most that any
// one stretch of the line can add to that.
data Starts { earliest: Int, latest: Int, longest: Int, limit: StretchLimit? }

// Leaves out the positions that the line can't have come to with this allowance left.
fn Starts.trim(self, window: Span, allowance: Int) -> Span {
  start = max(@earliest, window.start)
  end = match @limit {
    some(limit) => min(window.end, @latest + (limit - allowance) * @longest + 1)
    none => window.end
  }

  Span { start, end: max(start, end) }
}

// Gives a Prospect for each form of each word. The line has to fill its frame.
pub fn find_prospects(words: [Word], frame: Frame, avoid: [Span]) -> List<List<Prospect>> {
  limit = frame.ruler.most_stretches
  var prospects = List<List<Prospect>>()
  var rest = stage_of(limit, _ => Costs { from: frame.end, costs: [0] })
  var starts = Starts {
    earliest: frame.start + words.sum(word => word.narrowest()) + frame.gaps.sum(),
    latest: frame.start + words.sum(word => word.widest()) + frame.gaps.sum(),
    longest: words.map(word => word.longest_stretch()).max() else 0,
    limit,
  }

  for i, word in reverse words {
    gap = frame.gaps[i]
    starts.earliest -= word.narrowest() + gap
    starts.latest -= word.widest() + gap
    by_form = word.forms.map(form => find_prospect(form, gap, rest, starts, avoid))
    rest = stage_of(limit, allowance => cheapest_of(by_form, allowance, starts))
    prospects.push(by_form)
  }

  prospects.reversed()
}

fn find_prospect(form: Form, gap: Int, rest: Stage, starts: Starts, avoid: [Span]) -> Prospect {
  tables = rest.tables.map(it => Costs { ..it, from: it.from - gap - form.width })
  var stages: List<Stage> = [Stage { tables }]
  for join in reverse form.joins {
    before =
      stage_of(starts.limit, allowance => costs_before(join, allowance, stages[0], starts, avoid))
    stages.insert(0, before)
  }

  Prospect { stages }
}

fn costs_before(join: Join, allowance: Int, after: Stage, starts: Starts, avoid: [Span]) -> Costs {
  skipped = after.table(allowance)
  if allowance == 0 { return skipped }
  stretched = after.table(allowance - 1)
  window = Span {
    start: min(skipped.from, stretched.from - join.most),
    end: max(skipped.end(), stretched.end()),
  }

  costs_in(starts.trim(window, allowance), at => best_stretch(join, at, allowance, after, avoid).1)
}

fn cheapest_of(by_form: [Prospect], allowance: Int, starts: Starts) -> Costs {
  windows = by_form.map(it => it.stages[0].window(allowance))
  window = Span {
    start: windows.map(it => it.start).min() else 0,
    end: windows.map(it => it.end).max() else 0,
  }

  costs_in(starts.trim(window, allowance), at => best_form(by_form, at, allowance).1)
}

fn costs_in(window: Span, cost_at: fn(Int) -> Int) -> Costs {
  Costs {
    from: window.start,
    costs: List.filled_by(window.length(), i => cost_at(window.start + i)),
  }
}

pub fn best_form(by_form: [Prospect], start: Int, allowance: Int) -> (Size, Int) {
  claim result.0 < by_form.size or by_form.is_empty()

  var best: Size = 0, least = impossible
  for index, prospect in by_form {
    cost = form_cost(index) + prospect.stages[0].table(allowance).at(start)
    if cost < least { (best, least) = (index, cost) }
  }

  (best, least)
}

// `position` is where the word starts, plus the stretches that it already has. `allowance` is how
// many more the line may take.
pub fn best_stretch(
  join: Join,
  position: Int,
  allowance: Int,
  after: Stage,
  avoid: [Span],
) -> (Length, Int) {
  claim join.permits(result.0) and (allowance > 0 or result.0 == 0)

  var best: Length = 0, least = after.table(allowance).at(position)
  if allowance <= 0 { return (best, least) }

  // A longer stretch has every stack that a shorter one has.
  rest = after.table(allowance - 1)
  var stacks = 0
  start = position + join.at
  for length in max(join.least, rest.from - position)..min(join.most + 1, rest.end() - position) {
    unstacked_cost = stretch_cost(length) + rest.at(position + length)
    if unstacked_cost + stack_cost * stacks >= least { continue }
    span = Span { start, end: start + length }
    stacks = avoid.count(other => other.overlaps(span))
    cost = unstacked_cost + stack_cost * stacks
    if cost < least { (best, least) = (length, cost) }
  }

  (best, least)
}
