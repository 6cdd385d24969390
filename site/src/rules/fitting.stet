// Chooses the forms and stretches for one line, once its words are known.
//
// It works back from the margin, and finds for each position the least that the rest of the line
// can cost from there. Then it goes forward, and takes the cheapest choice at each step. The costs
// only advise, and whatever is taken comes from the choices that the word permits.
import ./dots { Length }
import ./line { Setting, Span }
import ./pen { Ruler }
import ./reach { Reach }
import ./words { Form, Join, Word }

// Any amount of ornament is better than one stacked pair of stretches.
pub const stack_cost = 1_000_000

const alternate_cost = 60

// One long stretch beats several short ones, and two of a length beat a long one and a short one.
fn stretch_cost(length: Int) -> Int {
  if length == 0 { 0 } else { 100 + length * length / 16 }
}

fn form_cost(index: Size) -> Int {
  if index == 0 { 0 } else { alternate_cost }
}

// How far a line strays from plain writing.
pub fn ornament_cost(settings: [Setting]) -> Int {
  settings.sum(it => form_cost(it.form) + it.stretches.sum(length => stretch_cost(length)))
}

// Returns a setting for each word, which together come as close to the margin as they can. Among
// those, it takes one whose stretches overlap the fewest of the spans in `avoid`.
pub fn fit(words: [Word], ruler: Ruler, avoid: [Span]) -> List<Setting> {
  claim result.size == words.size
  claim every i in 0..words.size { result[i].is_permitted(words[i]) }

  target = Reach.of(words, ruler.gap).closest(ruler.measure)
  prospects = find_prospects(words, ruler.gap, target, avoid)

  var settings = List<Setting>(), start = 0
  for i, word in words {
    setting = choose_setting(word, start, prospects[i], avoid)
    start += word.forms[setting.form].width + setting.stretches.sum(it => Int(it)) + ruler.gap
    settings.push(setting)
  }

  settings
}

const impossible = 1 << 50

// The least cost of finishing the line, from each position in a window that begins at `from`.
data Costs { from: Int, costs: List<Int> }

fn Costs.end(self) -> Int { @from + @costs.size }

fn Costs.at(self, position: Int) -> Int { @costs.get(position - @from) else impossible }

// For one form, the costs before each of its joins, and then the costs after the last.
data Prospect { stages: List<Costs> }

// Gives a Prospect for each form of each word.
fn find_prospects(words: [Word], gap: Length, target: Int, avoid: [Span]) -> List<List<Prospect>> {
  var prospects = List<List<Prospect>>()
  var rest = Costs { from: target + gap, costs: [0] }
  var earliest = words.sum(word => word.narrowest() + gap)
  for word in reverse words {
    earliest -= word.narrowest() + gap
    by_form = word.forms.map(form => find_prospect(form, gap, rest, earliest, avoid))
    rest = cheapest_of(by_form)
    prospects.push(by_form)
  }

  prospects.reversed()
}

fn find_prospect(form: Form, gap: Length, rest: Costs, earliest: Int, avoid: [Span]) -> Prospect {
  var stages: List<Costs> = [Costs { ..rest, from: rest.from - gap - form.width }]
  for join in reverse form.joins {
    after = stages[0]
    from = max(earliest, after.from - join.most)
    costs =
      List.filled_by(max(0, after.end() - from), i => best_stretch(join, from + i, after, avoid).1)
    stages.insert(0, Costs { from, costs })
  }

  Prospect { stages }
}

fn cheapest_of(by_form: [Prospect]) -> Costs {
  from = by_form.map(it => it.stages[0].from).min() else 0
  end = by_form.map(it => it.stages[0].end()).max() else 0
  Costs { from, costs: List.filled_by(end - from, i => best_form(by_form, from + i).1) }
}

fn best_form(by_form: [Prospect], start: Int) -> (Size, Int) {
  claim result.0 < by_form.size or by_form.is_empty()

  var best: Size = 0, least = impossible
  for index, prospect in by_form {
    cost = form_cost(index) + prospect.stages[0].at(start)
    if cost < least { (best, least) = (index, cost) }
  }

  (best, least)
}

// `position` is where the word starts, plus the stretches that it already has.
fn best_stretch(join: Join, position: Int, after: Costs, avoid: [Span]) -> (Length, Int) {
  claim join.permits(result.0)

  var best: Length = 0, least = after.at(position)
  start = position + join.at
  for length in max(join.least, after.from - position)..min(join.most + 1, after.end() - position) {
    plain_cost = stretch_cost(length) + after.at(position + length)
    if plain_cost >= least { continue }
    span = Span { start, end: start + length }
    cost = plain_cost + stack_cost * avoid.count(other => other.overlaps(span))
    if cost < least { (best, least) = (length, cost) }
  }

  (best, least)
}

fn choose_setting(word: Word, start: Int, by_form: [Prospect], avoid: [Span]) -> Setting {
  require by_form.size == word.forms.size
  claim result.is_permitted(word)

  (form, _) = best_form(by_form, start)
  var stretches = List<Length>(), position = start
  for j, join in word.forms[form].joins {
    (length, _) = best_stretch(join, position, by_form[form].stages[j + 1], avoid)
    position += length
    stretches.push(length)
  }

  Setting { form, stretches }
}
