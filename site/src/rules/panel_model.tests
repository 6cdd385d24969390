// A model that finds the best plans for a panel of real size, with its locks. It tries every break
// and every way to write each line, as model.tests does, but keeps its answers in tables.
import ./costs { ornament_cost }
import ./line { Line, Setting }
import ./model { Sketch }
import ./panel { Lock, Panel }
import ./pen { Pen }
import ./plan { Row }
import ./words { Word }

// The first and the last quarter dot of a stretch.
data Run { first: Int, last: Int }

// One way to write some words.
data Shape { width: Int, runs: List<Run>, give: Int = 0, ornament: Int = 0 }

fn shape_of(word: Word, setting: Setting) -> Shape {
  marks = model.draw([word], [setting], 0)
  var runs = List<Run>()
  for at, mark in marks {
    if mark == 0 { continue }
    if at == 0 or marks[at - 1] != mark { runs.push(Run { first: at, last: at }) }
    runs[runs.size - 1].last = at
  }

  Shape { width: marks.size, runs, ornament: ornament_cost([setting]) }
}

fn Shape.then(self, gap: Int, next: Shape) -> Shape {
  start = @width + gap
  moved = next.runs.map(run => Run { first: start + run.first, last: start + run.last })
  Shape {
    ..self,
    width: start + next.width,
    runs: @runs + moved,
    ornament: @ornament + next.ornament,
  }
}

// A spacing has the gap before each of a line's words, which is 0 for the first. A quarter dot at a
// time is handed to each gap in turn, beginning at the right margin.
fn spacings_between(least: Int, most: Int, words: Size) -> List<List<Int>> {
  var spacing = List.filled_by(words, i => if i == 0 { 0 } else { least })
  var found: List<List<Int>> = [spacing]
  for _ in least..most {
    for i in 1..words {
      spacing[i] += 1
      found.push(spacing)
    }
  }

  found
}

fn permitted_spacings(pen: Pen, words: Size) -> List<List<Int>> {
  spacings_between(max(0, pen.gap - pen.closes_by), pen.gap + pen.opens_by, words)
}

// None if the pen forbids the line's gaps.
fn spacing_of(line: Line, pen: Pen) -> List<Int>? {
  total = (line.settings.size - 1) * pen.gap + line.ease
  permitted_spacings(pen, line.settings.size).first_where(it => it.sum() == total)
}

// The shape of a line that has no words yet.
fn empty_shape(spacing: [Int], pen: Pen) -> Shape {
  Shape { width: 0, runs: [], give: spacing[1..].sum(gap => (gap - pen.gap).abs()) }
}

fn stacked_pairs(upper: Shape, lower: Shape) -> Int {
  upper.runs.sum(a => lower.runs.count(b => a.first <= b.last and b.first <= a.last))
}

fn is_within_limit(stretches: Int, pen: Pen) -> Bool {
  stretches <= (pen.most_stretches else stretches)
}

pub fn is_kept_as_set(lock: Lock, panel: Panel) -> Bool {
  stretches = lock.line.settings.flat_map(it => it.stretches).count(it => it != 0)
  measure = panel.pen.ruler().measure
  lock.ruler.gap == panel.pen.gap
    and is_within_limit(stretches, panel.pen)
    and spacing_of(lock.line, panel.pen) is not none
    and (lock.ruler.measure == measure
      or (is_centered(panel, lock.line.end())
        and shapes_of([lock.line], panel)[0].width <= measure))
}

fn is_centered(panel: Panel, end: Size) -> Bool { panel.words[end - 1].centers_line }

// Moves a centered line's stretches to where they stand on the paper.
fn placed(shape: Shape, panel: Panel, end: Size) -> Shape {
  var right = 0, left = panel.pen.ruler().measure - shape.width
  while is_centered(panel, end) and left > right + 1 { (right, left) = (right + 1, left - 1) }
  Shape {
    ..shape,
    runs: shape.runs.map(run => Run { first: right + run.first, last: right + run.last }),
  }
}

fn squares_of(width: Int, panel: Panel, end: Size) -> Int {
  left = panel.pen.ruler().measure - width
  if left > 0 and is_centered(panel, end) { 0 } else { left * left }
}

// The one way to write a centered line that fits as it usually stands. A refitted one has its
// locked forms.
fn usual_centered_shape(panel: Panel, first: Size, end: Size) -> Shape? {
  if not is_centered(panel, end) { return none }
  var forms = List.filled(end - first, Size(0))
  if panel.locks.first_where(it => it.line.first == first) is some(lock) {
    if lock.line.end() != end or is_kept_as_set(lock, panel) { return none }
    forms = lock.line.settings.map(it => it.form)
  }

  var width = -panel.pen.gap
  for i, form in forms {
    width += panel.pen.gap + panel.words[first + i].forms[form].width
  }

  ornament = ornament_cost(forms.map(form => Setting { form, stretches: [] }))
  if width <= panel.pen.ruler().measure { Shape { width, runs: [], ornament } } else { none }
}

// The spacings that a line may take. A lock leaves it one, unless it's refitted.
fn spacings(panel: Panel, first: Size, end: Size) -> List<List<Int>> {
  if panel.locks.first_where(it => it.line.first == first) is some(lock) {
    if is_kept_as_set(lock, panel) {
      return [spacing_of(lock.line, panel.pen) else panic("it's kept")]
    }
  }

  permitted_spacings(panel.pen, end - first)
}

// The shapes that a word may take. A lock leaves it one form, and unless it's refitted one setting.
fn word_shapes(panel: Panel, index: Size) -> List<Shape> {
  word = panel.words[index]
  var settings = model.settings_of(word)
  if panel.locks.first_where(it => it.line.has(index)) is some(lock) {
    kept = lock.line.settings[index - lock.line.first]
    is_as_set = is_kept_as_set(lock, panel)
    settings.retain(it => if is_as_set { it == kept } else { it.form == kept.form })
  }

  settings.map(setting => shape_of(word, setting))
}

// The width of some words without their gaps, and the stretches that it takes. Those are only
// counted if there's a limit.
data Tally { width: Int, stretches: Int = 0 }

fn Tally.then(self, shape: Shape, pen: Pen) -> Tally? {
  stretches = if pen.most_stretches is none { 0 } else { @stretches + shape.runs.size }
  if not is_within_limit(stretches, pen) { return none }
  Tally { width: @width + shape.width, stretches }
}

// The tallies that a line can have once it has one more word.
fn widened(tallies: Set<Tally>, shapes: [Shape], pen: Pen) -> Set<Tally> {
  var wider = Set<Tally>(), seen = Set<(Int, Int)>()
  for shape in shapes {
    if seen.has((shape.width, shape.runs.size)) { continue }
    seen.add((shape.width, shape.runs.size))
    for tally in tallies {
      if tally.then(shape, pen) is some(longer) { wider.add(longer) }
    }
  }

  wider
}

// Every way to write the line from `first` at just this width. `options` has the shapes of each of
// its words.
fn line_shapes(panel: Panel, first: Size, options: [List<Shape>], width: Int) -> List<Shape> {
  end = first + options.size
  if usual_centered_shape(panel, first, end) is some(usual) { return [usual] }

  var rests: List<Set<Tally>> = [Set.of([Tally { width: 0 }])]
  for shapes in reverse options[1..] { rests.insert(0, widened(rests[0], shapes, panel.pen)) }
  rest_widths = rests.map(tallies => Set.of(tallies.keys().map(it => it.width)))

  spacings(panel, first, end).flat_map(spacing => {
    var found: List<Shape> = [empty_shape(spacing, panel.pen)]
    for i, shapes in options {
      room = width - spacing[i..].sum()
      found = found.flat_map(before => {
        shapes
          .filter(next => rest_widths[i].has(room - before.width - next.width))
          .filter(next => is_within_limit(before.runs.size + next.runs.size, panel.pen))
          .map(next => before.then(spacing[i], next))
      })
    }

    found.map(shape => placed(shape, panel, end))
  })
}

// How many there are, without listing them.
fn count_ways(panel: Panel, first: Size, options: [List<Shape>], width: Int) -> Int {
  if usual_centered_shape(panel, first, first + options.size) is not none { return 1 }
  var counts = Map<Tally, Int>()
  counts[Tally { width: 0 }] = 1
  for shapes in options {
    var longer = Map<Tally, Int>()
    for before, count in counts {
      for shape in shapes {
        if before.then(shape, panel.pen) is some(tally) { longer.get_or_insert(tally, 0) += count }
      }
    }

    counts = longer
  }

  totals = spacings(panel, first, first + options.size).map(it => it.sum())
  counts.map((tally, count) => if totals.has(width - tally.width) { count } else { 0 }).sum()
}

// A line that may begin at some word, at the width that's closest to the margin.
data Choice { end: Size, width: Int }

fn choices(panel: Panel, options: [List<Shape>], first: Size) -> List<Choice> {
  ruler = panel.pen.ruler()
  lock = panel.locks.first_where(it => it.line.has(first))
  var found = List<Choice>(), tallies = Set.of([Tally { width: 0 }])
  for end in first + 1..=panel.words.size {
    tallies = widened(tallies, options[end - 1], panel.pen)
    totals = spacings(panel, first, end).map(it => it.sum())
    widths = tallies.keys().flat_map(it => totals.map(total => it.width + total))
    inside = widths.filter(width => width <= ruler.measure).max()
    choice = Choice {
      end,
      width: usual_centered_shape(panel, first, end)?.width else inside else widths.min() else 0,
    }

    if lock is some(kept) {
      if end == kept.line.end() { return [choice] }
      continue
    }

    link = panel.words[end - 1].link
    if link == :tied and end < panel.words.size { continue }
    if inside is none and not found.is_empty() { break }
    found.push(choice)
    if link == :line_end or panel.locks.any(it => it.line.first == end) { break }
  }

  found
}

// The stacked pairs of some lines, then how far their gaps are from the usual in all, and then how
// much ornament they have. The model keeps this apart from the planner's Score, which it checks.
pub data Flaws { stacks: Int = 0, give: Int = 0, ornament: Int = 0 }
pub Flaws is Ordered

pub fn Flaws.without_ornament(self) -> Flaws { Flaws { ..self, ornament: 0 } }

// A way to write a line, with the fewest flaws that there can be from it down.
data Opening { shape: Shape, flaws: Flaws }

// The openings have to be sorted with the fewest flaws first.
fn fewest_from(shape: Shape, below: [Opening]) -> Flaws {
  var fewest: Flaws? = none
  for next in below {
    if fewest is some(flaws) and flaws <= next.flaws { break }
    found = Flaws { ..next.flaws, stacks: next.flaws.stacks + stacked_pairs(shape, next.shape) }
    if found <= (fewest else found) { fewest = found }
  }

  rest = fewest else Flaws {}
  Flaws { ..rest, give: rest.give + shape.give, ornament: rest.ornament + shape.ornament }
}

// The plans that have the least sum of squared shortfalls. For each word, `lines` has the lines of
// those plans that begin there.
pub type Best {
  pub squares: Int,
  lines: List<List<Choice>>,
  options: List<List<Shape>>,
  panel: Panel,
}

pub fn Best.of(panel: Panel) -> Best {
  count = panel.words.size
  options = List.filled_by(count, i => word_shapes(panel, i))

  var squares = List.filled(count + 1, 0), lines = List.filled(count, List<Choice>())
  for first in reverse 0..count {
    totals = choices(panel, options, first)
      .map(it => (it, squares_of(it.width, panel, it.end) + squares[it.end]))
    squares[first] = totals.map(it => it.1).min() else 0
    lines[first] = totals.filter(it => it.1 == squares[first]).map(it => it.0)
  }

  for first in 1..count {
    if not lines[..first].any(above => above.any(it => it.end == first)) { lines[first] = [] }
  }

  Best { squares: squares[0], lines, options, panel }
}

pub fn Best.line_count(self) -> Int { @lines.sum(found => found.size) }

// The most ways in which any one of their lines can be written.
pub fn Best.most_ways(self) -> Int {
  var most = 0
  for first, found in @lines {
    for choice in found {
      most = max(most, count_ways(@panel, first, @options[first..choice.end], choice.width))
    }
  }

  most
}

pub fn Best.fewest_stacks(self) -> Int { @fewest_flaws().stacks }

pub fn Best.fewest_flaws(self) -> Flaws {
  var openings = List.filled(@lines.size + 1, List<Opening>())
  for first in reverse 0..@lines.size {
    found = @lines[first].flat_map(choice => {
      line_shapes(@panel, first, @options[first..choice.end], choice.width)
        .map(shape => Opening { shape, flaws: fewest_from(shape, openings[choice.end]) })
    })

    openings[first] = found.sorted_by(it => it.flaws)
  }

  openings[0].first()?.flaws else Flaws {}
}

fn shapes_of(lines: [Line], panel: Panel) -> List<Shape> {
  lines.map(line => {
    spacing = spacing_of(line, panel.pen) else panic("a gap is out of range")
    var shape = empty_shape(spacing, panel.pen)
    for i, setting in line.settings {
      shape = shape.then(spacing[i], shape_of(panel.words[line.first + i], setting))
    }

    placed(shape, panel, line.end())
  })
}

pub fn squares_in(lines: [Line], panel: Panel) -> Int {
  lines.sum(line => squares_of(shapes_of([line], panel)[0].width, panel, line.end()))
}

// Whether the line is as wide as it should be, and is drawn with its stretches where they stand.
pub fn is_drawn_truly(row: Row, panel: Panel) -> Bool {
  shape = shapes_of([row.line], panel)[0]
  options = List.filled_by(panel.words.size, i => word_shapes(panel, i))
  choices(panel, options, row.line.first).has(Choice { end: row.line.end(), width: shape.width })
    and row.spans().map(it => Run { first: it.start, last: it.end - 1 }) == shape.runs
}

pub fn stacks_in(lines: [Line], panel: Panel) -> Int {
  shapes = shapes_of(lines, panel)
  var stacks = 0
  for i in 1..shapes.size { stacks += stacked_pairs(shapes[i - 1], shapes[i]) }
  stacks
}

pub fn flaws_in(lines: [Line], panel: Panel) -> Flaws {
  shapes = shapes_of(lines, panel)
  (give, ornament) = (shapes.sum(it => it.give), shapes.sum(it => it.ornament))
  Flaws { stacks: stacks_in(lines, panel), give, ornament }
}

fn flaws_between(neighbors: [Shape], shape: Shape) -> Flaws {
  Flaws { stacks: neighbors.sum(it => stacked_pairs(it, shape)), give: shape.give }
}

// Whether writing just one of these lines in another way, at the same width, would undo a stack, or
// bring its gaps nearer the usual without making one.
pub fn could_improve_one(lines: [Line], panel: Panel) -> Bool {
  shapes = shapes_of(lines, panel)
  for i, line in lines {
    neighbors = [i - 1, i + 1].filter_map(at => shapes.get(at))
    flaws = flaws_between(neighbors, shapes[i])
    if flaws == Flaws {} { continue }

    options = List.filled_by(line.settings.size, at => word_shapes(panel, line.first + at))
    others = line_shapes(panel, line.first, options, shapes[i].width)
    if others.any(other => flaws_between(neighbors, other) < flaws) { return true }
  }

  false
}

type SmallMeasure = Int where 4 <= it <= 22

test "on small panels, the two models agree" (sketches: [Sketch; 4], measure: SmallMeasure) {
  set_time_limit(120s)
  words = sketches.map(it => it.word())
  best = Best.of(Panel(words, pen: Pen { nib: 3000, room: 750 * measure, gap: 1 }))
  expect best.squares == model.least_squares(words, 1, measure)
  expect best.fewest_stacks() == model.fewest_stacks(words, 1, measure)
}
