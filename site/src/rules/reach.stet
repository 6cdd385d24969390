// The widths that a run of words can be written at. They needn't be one unbroken range, since a
// join can't be stretched by less than its shortest stretch.
import ./dots { Length }
import ./words { Form, Word }

data Range { low: Int, high: Int }

pub type Reach { ranges: List<Range> }

// The reach of a line that has no words yet. The first word makes up for the gap.
pub fn Reach.new(gap: Length) -> Reach { Reach { ranges: [Range { low: -gap, high: -gap }] } }

pub fn Reach.of(words: [Word], gap: Length) -> Reach {
  var reach = Reach(gap)
  for word in words { reach = reach.with_word(word, gap) }
  reach
}

pub fn Reach.with_word(self, word: Word, gap: Length) -> Reach {
  var reach = Reach { ranges: [] }
  for form in word.forms { reach = reach.union(@with_form(form, gap)) }
  reach
}

fn Reach.with_form(self, form: Form, gap: Length) -> Reach {
  var reach = @plus(gap + form.width, gap + form.width)
  for join in form.joins { reach = reach.union(reach.plus(join.least, join.most)) }
  reach
}

fn Reach.plus(self, least: Int, most: Int) -> Reach {
  Reach { ranges: @ranges.map(range => Range { low: range.low + least, high: range.high + most }) }
}

// Ranges that meet are merged, or their number would double at every join.
fn Reach.union(self, other: Reach) -> Reach {
  var ranges = List<Range>()
  for range in (@ranges + other.ranges).sorted_by(it => it.low) {
    if ranges.last() is some(last) and range.low <= last.high + 1 {
      ranges[ranges.size - 1] = Range { low: last.low, high: max(last.high, range.high) }
    } else {
      ranges.push(range)
    }
  }

  Reach { ranges }
}

// The greatest width that stays inside the margin, or the narrowest of all if none does.
pub fn Reach.closest(self, measure: Int) -> Int {
  inside = @ranges.filter(range => range.low <= measure).map(range => min(range.high, measure))
  inside.max() else @ranges.map(range => range.low).min() else panic("every word has a form")
}
