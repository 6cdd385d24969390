// A slow, plain model to compare the planner with. It lists every way to write a few small words,
// and shares none of the planner's arithmetic.
import ./dots { Length }
import ./line { Setting }
import ./samples
import ./words { Form, Link, Word }

type Small = Int where 0 <= it <= 3
data JoinSketch { at: Small, least: Small, extra: Small }
data FormSketch { width: Small, first: JoinSketch?, second: JoinSketch? }

// What a test generates in place of a Word.
pub data Sketch { usual: FormSketch, alternate: FormSketch?, link: Link }

fn FormSketch.form(self) -> Form {
  var joins = List<(Length, Length, Length)>()
  if @first is some(join) {
    joins.push((join.at, join.least + 1, join.least + 1 + join.extra))
  }

  if @second is some(join) {
    joins.push((3 + join.at, join.least + 2, join.least + 2 + join.extra % 2))
  }

  samples.form(6 + @width, joins: joins)
}

pub fn Sketch.word(self) -> Word {
  var forms: List<Form> = [@usual.form()]
  if @alternate is some(other) { forms.push(other.form()) }
  samples.word_of(forms, link: @link)
}

// One way to write some words, with each quarter dot marked by the number of the stretch that it's
// in, or 0 if it isn't in one.
pub data Way { settings: List<Setting>, marks: List<Int> }

pub fn draw(words: [Word], settings: [Setting], gap: Length) -> List<Int> {
  var marks = List<Int>(), number = 0
  for i, setting in settings {
    if i > 0 { marks.grow_by(gap, 0) }
    form = words[i].forms[setting.form]
    for at in 0..=form.width {
      for j, join in form.joins {
        if join.at != at { continue }
        number += 1
        marks.grow_by(setting.stretches[j], number)
      }

      if at < form.width { marks.push(0) }
    }
  }

  marks
}

pub fn stacked_pairs(upper: [Int], lower: [Int]) -> Int {
  var pairs = Set<(Int, Int)>()
  for at in 0..min(upper.size, lower.size) {
    if upper[at] > 0 and lower[at] > 0 { pairs.add((upper[at], lower[at])) }
  }

  pairs.size
}

pub fn settings_of(word: Word) -> List<Setting> {
  var all = List<Setting>()
  for index, form in word.forms {
    var lists: List<List<Length>> = [[]]
    for join in form.joins {
      var longer = List<List<Length>>()
      for list in lists {
        longer.push(list + [0])
        for length in join.least..=join.most { longer.push(list + [length]) }
      }

      lists = longer
    }

    for stretches in lists { all.push(Setting { form: index, stretches }) }
  }

  all
}

// How close these words can come to the margin, without crossing it if they can help it.
pub fn closest_width(words: [Word], gap: Length, measure: Int) -> Int {
  var widths: List<Int> = [-gap]
  for word in words {
    own = settings_of(word).map(setting => Int(draw([word], [setting], 0).size))
    widths = Set.of(widths.flat_map(before => own.map(width => before + gap + width))).keys()
  }

  widths.filter(width => width <= measure).max() else widths.min() else 0
}

// Every way to write them at that width.
pub fn closest_ways(words: [Word], gap: Length, measure: Int) -> List<Way> {
  var lists: List<List<Setting>> = [[]]
  for word in words {
    options = settings_of(word)
    lists = lists.flat_map(list => options.map(setting => list + [setting]))
  }

  best = closest_width(words, gap, measure)
  ways = lists.map(settings => Way { settings, marks: draw(words, settings, gap) })
  ways.filter(way => way.marks.size == best)
}

// How many of these words the first line may take. It crosses the margin only if it has to.
fn first_line_sizes(words: [Word], gap: Length, measure: Int) -> List<Int> {
  var sizes = List<Int>()
  for size in 1..=words.size {
    link = words[size - 1].link
    if link == :tied and size < words.size { continue }
    if sizes.is_empty() or closest_width(words[..size], gap, measure) <= measure {
      sizes.push(size)
    }

    if link == :line_end { break }
  }

  sizes
}

fn squares_with(size: Int, words: [Word], gap: Length, measure: Int) -> Int {
  (measure - closest_width(words[..size], gap, measure)).pow(2)
    + least_squares(words[size..], gap, measure)
}

// The least sum of squared shortfalls that any plan has.
pub fn least_squares(words: [Word], gap: Length, measure: Int) -> Int {
  first_line_sizes(words, gap, measure).map(size => squares_with(size, words, gap, measure)).min()
    else 0
}

// Each way to begin such a plan, with the fewest stacked pairs that it can lead to.
fn openings(words: [Word], gap: Length, measure: Int) -> List<(Way, Int)> {
  var found = List<(Way, Int)>()
  for size in first_line_sizes(words, gap, measure) {
    if squares_with(size, words, gap, measure) > least_squares(words, gap, measure) { continue }
    below = openings(words[size..], gap, measure)
    for way in closest_ways(words[..size], gap, measure) {
      stacks = below.map(((next, rest)) => stacked_pairs(way.marks, next.marks) + rest).min() else 0
      found.push((way, stacks))
    }
  }

  found
}

pub fn fewest_stacks(words: [Word], gap: Length, measure: Int) -> Int {
  openings(words, gap, measure).map(it => it.1).min() else 0
}
