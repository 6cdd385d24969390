// The widths that a run of words can be written at. They needn't be one unbroken range, since a
// join can't be stretched by less than its shortest stretch.
import ./dots { Length }
import ./line {
  Setting, are_permitted, is_as_close, least_width, narrowest_form, width_of, word_width,
}
import ./pen { max_measure }
import ./words { Form, Word }

data Range { low: Int, high: Int }

pub type Reach { ranges: List<Range> }

spec fn covers(ranges: [Range], width: Int) -> Bool {
  any range in ranges { range.low <= width <= range.high }
}

pub spec fn Reach.has(self, width: Int) -> Bool { covers(@ranges, width) }

// No width is less than `least`, so the reach has none that's too narrow to be written.
pub spec fn Reach.is_at_least(self, least: Int) -> Bool {
  every range in @ranges { least <= range.low <= range.high }
}

// Unlike an Int, its width has no limit, so a claim can add to it.
spec data Bound { width: Int }

// The reach of a line that has no words yet. The first word makes up for the gap.
pub fn Reach.new(gap: Length) -> Reach { Reach { ranges: [Range { low: -gap, high: -gap }] } }

pub fn Reach.of(words: [Word], gap: Length) -> Reach {
  claim every settings: List<Setting> {
    if are_permitted(settings, words) { result.has(width_of(words, settings, gap, words.size)) }
  }

  claim result.has(least_width(words, gap))

  var reach = Reach(gap)
  for word in words { reach = reach.with_word(word, gap) }

  reach
}

pub fn Reach.with_word(self, word: Word, gap: Length) -> Reach {
  claim every before: Int, setting: Setting {
    if @has(before) and setting.is_permitted(word) {
      result.has(before + gap + word_width(word, setting))
    }
  }

  claim every before: Int {
    if @has(before) { result.has(before + gap + narrowest_form(word)) }
  }

  claim every bound: Bound {
    if @is_at_least(bound.width) { result.is_at_least(bound.width + gap + narrowest_form(word)) }
  }

  var reach = Reach { ranges: [] }
  for form in word.forms { reach = reach.union(@with_form(form, gap)) }

  reach
}

spec fn suit(stretches: [Length], form: Form) -> Bool {
  stretches.size == form.joins.size
    and every j in 0..stretches.size { form.joins[j].permits(stretches[j]) }
}

fn Reach.with_form(self, form: Form, gap: Length) -> Reach {
  claim every before: Int, stretches: List<Length> {
    if @has(before) and suit(stretches, form) {
      result.has(before + gap + form.width + stretches.sum(it => Int(it)))
    }
  }

  claim every before: Int {
    if @has(before) { result.has(before + gap + form.width) }
  }

  claim every bound: Bound {
    if @is_at_least(bound.width) { result.is_at_least(bound.width + gap + form.width) }
  }

  var reach = @plus(gap + form.width, gap + form.width)
  for j, join in form.joins {
    invariant every before: Int, stretches: List<Length> {
      if @has(before) and suit(stretches, form) {
        reach.has(before + gap + form.width + stretches[..j].sum(it => Int(it)))
      }
    }

    reach = reach.union(reach.plus(join.least, join.most))
  }

  reach
}

fn Reach.plus(self, least: Int, most: Int) -> Reach {
  claim every width: Int, added: Int {
    if @has(width) and least <= added <= most { result.has(width + added) }
  }

  Reach { ranges: @ranges.map(range => Range { low: range.low + least, high: range.high + most }) }
}

// Ranges that meet are merged, or their number would double at every join. So are those beyond the
// longest line, where only the least width matters.
fn Reach.union(self, other: Reach) -> Reach {
  claim every width: Int {
    if @has(width) or other.has(width) { result.has(width) }
  }

  claim every bound: Bound {
    if @is_at_least(bound.width) and other.is_at_least(bound.width) {
      result.is_at_least(bound.width)
    }
  }

  var ranges = List<Range>()
  sorted = (@ranges + other.ranges).sorted_by(it => it.low)
  for i, range in sorted {
    invariant every width: Int {
      if covers(sorted[..i], width) { covers(ranges, width) }
    }

    invariant if ranges.last() is some(last) {
      every later in sorted[i..] { last.low <= later.low }
    }

    if ranges.last() is some(last) and (range.low <= last.high + 1 or last.high > max_measure) {
      ranges[ranges.size - 1] = Range { low: last.low, high: max(last.high, range.high) }
    } else {
      ranges.push(range)
    }
  }

  Reach { ranges }
}

// The greatest width that stays inside the margin, or the narrowest of all if none does.
pub fn Reach.closest(self, measure: Int) -> Int {
  claim every width: Int {
    if @has(width) { is_as_close(result, width, measure) }
  }

  claim every bound: Bound {
    if @is_at_least(bound.width) { result >= bound.width }
  }

  inside = @ranges.filter(range => range.low <= measure).map(range => min(range.high, measure))
  inside.max() else @ranges.map(range => range.low).min() else panic("every word has a form")
}
