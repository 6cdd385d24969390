// A model that finds the best plans for a panel of real size, with its locks. It tries every break
// and every way to write each line, as model.tests does, but keeps its answers in tables.
import ./dots { Length }
import ./line { Line, Setting }
import ./model { Sketch }
import ./panel { Lock, Panel }
import ./pen { Pen }
import ./words { Word }

// The first and the last quarter dot of a stretch.
data Run { first: Int, last: Int }

// One way to write some words.
data Shape { width: Int, runs: List<Run> }

fn shape_of(words: [Word], settings: [Setting], gap: Length) -> Shape {
  marks = model.draw(words, settings, gap)
  var runs = List<Run>()
  for at, mark in marks {
    if mark == 0 { continue }
    if at == 0 or marks[at - 1] != mark { runs.push(Run { first: at, last: at }) }
    runs[runs.size - 1].last = at
  }

  Shape { width: marks.size, runs }
}

fn Shape.then(self, gap: Length, next: Shape) -> Shape {
  start = @width + gap
  moved = next.runs.map(run => Run { first: start + run.first, last: start + run.last })
  Shape { width: start + next.width, runs: @runs + moved }
}

fn stacked_pairs(upper: Shape, lower: Shape) -> Int {
  upper.runs.sum(a => lower.runs.count(b => a.first <= b.last and b.first <= a.last))
}

fn is_within_limit(stretches: Int, pen: Pen) -> Bool {
  stretches <= (pen.most_stretches else stretches)
}

pub fn is_kept_as_set(lock: Lock, panel: Panel) -> Bool {
  shape = shapes_of([lock.line], panel)[0]
  lock.ruler.measure == panel.pen.ruler().measure
    and lock.ruler.gap == panel.pen.gap
    and is_within_limit(shape.runs.size, panel.pen)
}

// The shapes that a word may take. A lock leaves it one form, and unless it's refitted one setting.
fn word_shapes(panel: Panel, index: Size) -> List<Shape> {
  word = panel.words[index]
  var settings = model.settings_of(word)
  if panel.locks.first_where(it => it.line.has(index)) is some(lock) {
    kept = lock.line.settings[index - lock.line.first]
    is_as_set = is_kept_as_set(lock, panel)
    settings.retain(it => if is_as_set { it == kept } else { it.form == kept.form })
  }

  settings.map(setting => shape_of([word], [setting], 0))
}

// A width, and the stretches that it takes. Those are only counted if there's a limit.
data Tally { width: Int, stretches: Int = 0 }

fn Tally.then(self, shape: Shape, pen: Pen) -> Tally? {
  stretches = if pen.most_stretches is none { 0 } else { @stretches + shape.runs.size }
  if not is_within_limit(stretches, pen) { return none }
  Tally { width: @width + pen.gap + shape.width, stretches }
}

// The tallies that a line can have once it has one more word.
fn widened(tallies: Set<Tally>, shapes: [Shape], pen: Pen) -> Set<Tally> {
  var wider = Set<Tally>(), seen = Set<(Int, Int)>()
  for shape in shapes {
    if seen.has((shape.width, shape.runs.size)) { continue }
    seen.add((shape.width, shape.runs.size))
    for tally in tallies {
      if tally.then(shape, pen) is some(longer) { wider.add(longer) }
    }
  }

  wider
}

// Every way to write some words at just this width. `options` has the shapes of each word.
fn line_shapes(options: [List<Shape>], pen: Pen, width: Int) -> List<Shape> {
  var rests: List<Set<Tally>> = [Set.of([Tally { width: 0 }])]
  for shapes in reverse options[1..] { rests.insert(0, widened(rests[0], shapes, pen)) }

  var found: List<Shape> = [Shape { width: -pen.gap, runs: [] }]
  for i, shapes in options {
    widths = Set.of(rests[i].keys().map(it => it.width))
    found = found.flat_map(before => {
      shapes
        .filter(next => widths.has(width - before.width - pen.gap - next.width))
        .filter(next => is_within_limit(before.runs.size + next.runs.size, pen))
        .map(next => before.then(pen.gap, next))
    })
  }

  found
}

// How many there are, without listing them.
fn count_ways(options: [List<Shape>], pen: Pen, width: Int) -> Int {
  var counts = Map<Tally, Int>()
  counts[Tally { width: -pen.gap }] = 1
  for shapes in options {
    var longer = Map<Tally, Int>()
    for before, count in counts {
      for shape in shapes {
        if before.then(shape, pen) is some(tally) { longer.get_or_insert(tally, 0) += count }
      }
    }

    counts = longer
  }

  counts.map((tally, count) => if tally.width == width { count } else { 0 }).sum()
}

// A line that may begin at some word, at the width that's closest to the margin.
data Choice { end: Size, width: Int }

fn choices(panel: Panel, options: [List<Shape>], first: Size) -> List<Choice> {
  ruler = panel.pen.ruler()
  lock = panel.locks.first_where(it => it.line.has(first))
  var found = List<Choice>(), tallies = Set.of([Tally { width: -ruler.gap }])
  for end in first + 1..=panel.words.size {
    tallies = widened(tallies, options[end - 1], panel.pen)
    widths = tallies.keys().map(it => it.width)
    inside = widths.filter(width => width <= ruler.measure).max()
    choice = Choice { end, width: inside else widths.min() else 0 }
    if lock is some(kept) {
      if end == kept.line.end() { return [choice] }
      continue
    }

    link = panel.words[end - 1].link
    if link == :tied and end < panel.words.size { continue }
    if inside is none and not found.is_empty() { break }
    found.push(choice)
    if link == :line_end or panel.locks.any(it => it.line.first == end) { break }
  }

  found
}

// A way to write a line, with the fewest stacked pairs that there can be from it down.
data Opening { shape: Shape, stacks: Int }

// The openings have to be sorted with the fewest stacks first.
fn fewest_under(shape: Shape, below: [Opening]) -> Int {
  var fewest: Int? = none
  for next in below {
    if fewest is some(stacks) and stacks <= next.stacks { break }
    fewest = min(next.stacks + stacked_pairs(shape, next.shape), fewest else Int.max_value())
  }

  fewest else 0
}

// The plans that have the least sum of squared shortfalls. For each word, `lines` has the lines of
// those plans that begin there.
pub type Best { pub squares: Int, lines: List<List<Choice>>, options: List<List<Shape>>, pen: Pen }

pub fn Best.of(panel: Panel) -> Best {
  (count, ruler) = (panel.words.size, panel.pen.ruler())
  options = List.filled_by(count, i => word_shapes(panel, i))

  var squares = List.filled(count + 1, 0), lines = List.filled(count, List<Choice>())
  for first in reverse 0..count {
    totals = choices(panel, options, first)
      .map(it => (it, (ruler.measure - it.width).pow(2) + squares[it.end]))
    squares[first] = totals.map(it => it.1).min() else 0
    lines[first] = totals.filter(it => it.1 == squares[first]).map(it => it.0)
  }

  for first in 1..count {
    if not lines[..first].any(above => above.any(it => it.end == first)) { lines[first] = [] }
  }

  Best { squares: squares[0], lines, options, pen: panel.pen }
}

pub fn Best.line_count(self) -> Int { @lines.sum(found => found.size) }

// The most ways in which any one of their lines can be written.
pub fn Best.most_ways(self) -> Int {
  var most = 0
  for first, found in @lines {
    for choice in found {
      most = max(most, count_ways(@options[first..choice.end], @pen, choice.width))
    }
  }

  most
}

pub fn Best.fewest_stacks(self) -> Int {
  var openings = List.filled(@lines.size + 1, List<Opening>())
  for first in reverse 0..@lines.size {
    found = @lines[first].flat_map(choice => {
      line_shapes(@options[first..choice.end], @pen, choice.width)
        .map(shape => Opening { shape, stacks: fewest_under(shape, openings[choice.end]) })
    })

    openings[first] = found.sorted_by(it => it.stacks)
  }

  openings[0].first()?.stacks else 0
}

fn shapes_of(lines: [Line], panel: Panel) -> List<Shape> {
  lines.map(it => shape_of(panel.words[it.first..it.end()], it.settings, panel.pen.gap))
}

pub fn squares_in(lines: [Line], panel: Panel) -> Int {
  shapes_of(lines, panel).sum(shape => (panel.pen.ruler().measure - shape.width).pow(2))
}

pub fn stacks_in(lines: [Line], panel: Panel) -> Int {
  shapes = shapes_of(lines, panel)
  var stacks = 0
  for i in 1..shapes.size { stacks += stacked_pairs(shapes[i - 1], shapes[i]) }
  stacks
}

// Whether writing just one of these lines in another way, at the same width, would undo a stack.
pub fn could_unstack_one(lines: [Line], panel: Panel) -> Bool {
  shapes = shapes_of(lines, panel)
  for i, line in lines {
    neighbors = [i - 1, i + 1].filter_map(at => shapes.get(at))
    stacks = neighbors.sum(it => stacked_pairs(it, shapes[i]))
    if stacks == 0 { continue }

    options = List.filled_by(line.settings.size, at => word_shapes(panel, line.first + at))
    others = line_shapes(options, panel.pen, shapes[i].width)
    if others.any(other => neighbors.sum(it => stacked_pairs(it, other)) < stacks) { return true }
  }

  false
}

type SmallMeasure = Int where 4 <= it <= 22

test "on small panels, the two models agree" (sketches: [Sketch; 4], measure: SmallMeasure) {
  set_time_limit(120s)
  words = sketches.map(it => it.word())
  best = Best.of(Panel(words, pen: Pen { nib: 3000, room: 750 * measure, gap: 1 }))
  expect best.squares == model.least_squares(words, 1, measure)
  expect best.fewest_stacks() == model.fewest_stacks(words, 1, measure)
}
