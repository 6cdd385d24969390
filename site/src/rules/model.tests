// A slow, plain model to compare the planner with. It lists every way to write a few small words,
// and shares none of the planner's arithmetic.
import ./dots { Length }
import ./line { Setting }
import ./samples
import ./words { Form, Link, Word }

type Small = Int where 0 <= it <= 3
data JoinSketch { at: Small, least: Small, extra: Small }
data FormSketch { width: Small, first: JoinSketch?, second: JoinSketch? }

// What a test generates in place of a Word.
pub data Sketch { usual: FormSketch, alternate: FormSketch?, link: Link }

fn FormSketch.form(self) -> Form {
  var joins = List<(Length, Length, Length)>()
  if @first is some(join) {
    joins.push((join.at, join.least + 1, join.least + 1 + join.extra))
  }

  if @second is some(join) {
    joins.push((3 + join.at, join.least + 2, join.least + 2 + join.extra % 2))
  }

  samples.form(6 + @width, joins: joins)
}

pub fn Sketch.word(self) -> Word {
  var forms: List<Form> = [@usual.form()]
  if @alternate is some(other) { forms.push(other.form()) }
  samples.word_of(forms, link: @link)
}

// One way to write some words, with each quarter dot marked by the number of the stretch that it's
// in, or 0 if it isn't in one.
pub data Way { settings: List<Setting>, marks: List<Int> }

pub fn draw(words: [Word], settings: [Setting], gap: Length) -> List<Int> {
  var marks = List<Int>(), number = 0
  for i, setting in settings {
    if i > 0 { marks.grow_by(gap, 0) }
    form = words[i].forms[setting.form]
    for at in 0..=form.width {
      for j, join in form.joins {
        if join.at != at { continue }
        number += 1
        marks.grow_by(setting.stretches[j], number)
      }

      if at < form.width { marks.push(0) }
    }
  }

  marks
}

pub fn stacked_pairs(upper: [Int], lower: [Int]) -> Int {
  var pairs = Set<(Int, Int)>()
  for at in 0..min(upper.size, lower.size) {
    if upper[at] > 0 and lower[at] > 0 { pairs.add((upper[at], lower[at])) }
  }

  pairs.size
}

fn settings_of(word: Word) -> List<Setting> {
  var all = List<Setting>()
  for index, form in word.forms {
    var lists: List<List<Length>> = [[]]
    for join in form.joins {
      var longer = List<List<Length>>()
      for list in lists {
        longer.push(list + [0])
        for length in join.least..=join.most { longer.push(list + [length]) }
      }

      lists = longer
    }

    for stretches in lists { all.push(Setting { form: index, stretches }) }
  }

  all
}

// Every way that comes as close to the margin as these words can, without crossing it if they can.
pub fn closest_ways(words: [Word], gap: Length, measure: Int) -> List<Way> {
  var lists: List<List<Setting>> = [[]]
  for word in words {
    options = settings_of(word)
    lists = lists.flat_map(list => options.map(setting => list + [setting]))
  }

  ways = lists.map(settings => Way { settings, marks: draw(words, settings, gap) })
  widths = ways.map(way => Int(way.marks.size))
  best = widths.filter(width => width <= measure).max() else widths.min() else 0
  ways.filter(way => way.marks.size == best)
}
