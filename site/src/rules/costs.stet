// What each choice on a line costs. Working back from the margin, this finds for each position the
// least that the rest of the line can cost from there.
import ./dots { Length }
import ./line { Span }
import ./pen { Ruler }
import ./reach { Reach }
import ./words { Form, Join, Word }

// Any amount of ornament is better than one stacked pair of stretches.
pub const stack_cost = 1_000_000

const alternate_cost = 60

// One long stretch beats several short ones, and two of a length beat a long one and a short one.
pub fn stretch_cost(length: Int) -> Int {
  if length == 0 { 0 } else { 100 + length * length / 16 }
}

pub fn form_cost(index: Size) -> Int {
  if index == 0 { 0 } else { alternate_cost }
}

const impossible = 1 << 50

// The least cost of finishing the line, from each position in a window that begins at `from`.
pub data Costs { from: Int, costs: List<Int> }

fn Costs.end(self) -> Int { @from + @costs.size }

fn Costs.at(self, position: Int) -> Int { @costs.get(position - @from) else impossible }

pub fn Costs.is_possible(self, position: Int) -> Bool { @at(position) < impossible }

// For one form, the costs before each of its joins, and then the costs after the last.
pub data Prospect { stages: List<Costs> }

// Gives a Prospect for each form of each word. The line has to end as close to the margin as it
// can.
pub fn find_prospects(words: [Word], ruler: Ruler, avoid: [Span]) -> List<List<Prospect>> {
  gap = ruler.gap
  target = Reach.of(words, gap).closest(ruler.measure)
  var prospects = List<List<Prospect>>()
  var rest = Costs { from: target + gap, costs: [0] }
  var earliest = words.sum(word => word.narrowest() + gap)
  for word in reverse words {
    earliest -= word.narrowest() + gap
    by_form = word.forms.map(form => find_prospect(form, gap, rest, earliest, avoid))
    rest = cheapest_of(by_form, earliest)
    prospects.push(by_form)
  }

  prospects.reversed()
}

fn find_prospect(form: Form, gap: Length, rest: Costs, earliest: Int, avoid: [Span]) -> Prospect {
  var stages: List<Costs> = [Costs { ..rest, from: rest.from - gap - form.width }]
  for join in reverse form.joins {
    after = stages[0]
    from = max(earliest, after.from - join.most)
    costs =
      List.filled_by(max(0, after.end() - from), i => best_stretch(join, from + i, after, avoid).1)
    stages.insert(0, Costs { from, costs })
  }

  Prospect { stages }
}

// No word can start before `earliest`, where the narrowest forms of those before it would put it.
fn cheapest_of(by_form: [Prospect], earliest: Int) -> Costs {
  from = max(earliest, by_form.map(it => it.stages[0].from).min() else 0)
  end = by_form.map(it => it.stages[0].end()).max() else 0
  Costs { from, costs: List.filled_by(end - from, i => best_form(by_form, from + i).1) }
}

pub fn best_form(by_form: [Prospect], start: Int) -> (Size, Int) {
  claim result.0 < by_form.size or by_form.is_empty()

  var best: Size = 0, least = impossible
  for index, prospect in by_form {
    cost = form_cost(index) + prospect.stages[0].at(start)
    if cost < least { (best, least) = (index, cost) }
  }

  (best, least)
}

// `position` is where the word starts, plus the stretches that it already has.
pub fn best_stretch(join: Join, position: Int, after: Costs, avoid: [Span]) -> (Length, Int) {
  claim join.permits(result.0)

  var best: Length = 0, least = after.at(position)
  start = position + join.at
  for length in max(join.least, after.from - position)..min(join.most + 1, after.end() - position) {
    plain_cost = stretch_cost(length) + after.at(position + length)
    if plain_cost >= least { continue }
    span = Span { start, end: start + length }
    cost = plain_cost + stack_cost * avoid.count(other => other.overlaps(span))
    if cost < least { (best, least) = (length, cost) }
  }

  (best, least)
}
