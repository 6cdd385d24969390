// The widths that a run of words can be written at. They needn't be one unbroken range, since a
// join can't be stretched by less than its shortest stretch.
import ./dots { Length }
import ./line {
  Setting, are_permitted, count_stretches, is_as_close, keep_to_limit, least_width, narrowest_form,
  width_of, word_width,
}
import ./pen { Ruler, StretchLimit, max_measure }
import ./words { Form, Join, Word }

// Widths that take this many stretches. Those are only counted if there's a limit on them.
data Range { low: Int, high: Int, stretches: Int = 0 }

pub type Reach { ranges: List<Range> }

spec fn covers(ranges: [Range], width: Int, stretches: Int) -> Bool {
  any range in ranges {
    range.low <= width <= range.high and range.stretches <= stretches
  }
}

pub spec fn Reach.has(self, width: Int, stretches: Int) -> Bool {
  covers(@ranges, width, stretches)
}

spec fn is_within(stretches: Int, limit: StretchLimit?) -> Bool {
  most = limit else return true
  stretches <= most
}

// No width is less than `least`, so the reach has none that's too narrow to be written.
pub spec fn Reach.is_at_least(self, least: Int) -> Bool {
  every range in @ranges { least <= range.low <= range.high }
}

// Unlike an Int, its width has no limit, so a claim can add to it.
spec data Bound { width: Int }

// The reach of a line that has no words yet. The first word makes up for the gap.
pub fn Reach.new(gap: Length) -> Reach { Reach { ranges: [Range { low: -gap, high: -gap }] } }

pub fn Reach.of(words: [Word], ruler: Ruler) -> Reach {
  claim every settings: List<Setting> {
    if are_permitted(settings, words) and keep_to_limit(settings, ruler) {
      result.has(width_of(words, settings, ruler.gap, words.size), count_stretches(settings))
    }
  }

  claim result.has(least_width(words, ruler.gap), 0)

  var reach = Reach(ruler.gap)
  for word in words {
    reach = reach.with_word(word, ruler.gap, ruler.most_stretches)
  }

  reach
}

pub fn Reach.with_word(self, word: Word, gap: Length, limit: StretchLimit?) -> Reach {
  claim every before: Int, used: Int, setting: Setting {
    stretches = used + setting.stretches.count(it => it > 0)
    if @has(before, used) and setting.is_permitted(word) and is_within(stretches, limit) {
      result.has(before + gap + word_width(word, setting), stretches)
    }
  }

  claim every before: Int {
    if @has(before, 0) { result.has(before + gap + narrowest_form(word), 0) }
  }

  claim every bound: Bound {
    if @is_at_least(bound.width) { result.is_at_least(bound.width + gap + narrowest_form(word)) }
  }

  var reach = Reach { ranges: [] }
  for form in word.forms { reach = reach.union(@with_form(form, gap, limit)) }

  reach
}

spec fn suit(stretches: [Length], form: Form) -> Bool {
  stretches.size == form.joins.size
    and every j in 0..stretches.size { form.joins[j].permits(stretches[j]) }
}

fn Reach.with_form(self, form: Form, gap: Length, limit: StretchLimit?) -> Reach {
  claim every before: Int, used: Int, lengths: List<Length> {
    stretches = used + lengths.count(it => it > 0)
    if @has(before, used) and suit(lengths, form) and is_within(stretches, limit) {
      result.has(before + gap + form.width + lengths.sum(it => Int(it)), stretches)
    }
  }

  claim every before: Int {
    if @has(before, 0) { result.has(before + gap + form.width, 0) }
  }

  claim every bound: Bound {
    if @is_at_least(bound.width) { result.is_at_least(bound.width + gap + form.width) }
  }

  var reach = @plus(gap + form.width, gap + form.width)
  for j, join in form.joins {
    invariant every before: Int, used: Int, lengths: List<Length> {
      stretches = used + lengths[..j].count(it => it > 0)
      if @has(before, used) and suit(lengths, form) and is_within(stretches, limit) {
        reach.has(before + gap + form.width + lengths[..j].sum(it => Int(it)), stretches)
      }
    }

    reach = reach.union(reach.with_one_more_stretch(limit).plus(join.least, join.most))
  }

  reach
}

// Counts a stretch, and leaves out the widths that have none to spare.
fn Reach.with_one_more_stretch(self, limit: StretchLimit?) -> Reach {
  most = limit else return self
  spare = @ranges.filter(range => range.stretches < most)
  Reach { ranges: spare.map(range => Range { ..range, stretches: range.stretches + 1 }) }
}

fn Reach.plus(self, least: Int, most: Int) -> Reach {
  claim every width: Int, stretches: Int, added: Int {
    if @has(width, stretches) and least <= added <= most { result.has(width + added, stretches) }
  }

  Reach { ranges: @ranges.map(it => Range { ..it, low: it.low + least, high: it.high + most }) }
}

// Ranges that meet are merged, or their number would double at every join. So are those beyond the
// longest line, where only the least width matters.
fn Reach.union(self, other: Reach) -> Reach {
  claim every width: Int, stretches: Int {
    if @has(width, stretches) or other.has(width, stretches) { result.has(width, stretches) }
  }

  claim every bound: Bound {
    if @is_at_least(bound.width) and other.is_at_least(bound.width) {
      result.is_at_least(bound.width)
    }
  }

  var ranges = List<Range>()
  sorted = (@ranges + other.ranges).sorted_by(it => (it.stretches, it.low))
  for i, range in sorted {
    invariant every width: Int, stretches: Int {
      if covers(sorted[..i], width, stretches) { covers(ranges, width, stretches) }
    }

    invariant if ranges.last() is some(last) {
      every later in sorted[i..] { (last.stretches, last.low) <= (later.stretches, later.low) }
    }

    if ranges.last() is some(last)
        and last.stretches == range.stretches
        and (range.low <= last.high + 1 or last.high > max_measure) {
      ranges[ranges.size - 1] = Range { ..last, high: max(last.high, range.high) }
    } else {
      ranges.push(range)
    }
  }

  Reach { ranges }
}

// The greatest width that stays inside the margin, or the narrowest of all if none does.
pub fn Reach.closest(self, measure: Int) -> Int {
  claim every width: Int, stretches: Int {
    if @has(width, stretches) { is_as_close(result, width, measure) }
  }

  claim every bound: Bound {
    if @is_at_least(bound.width) { result >= bound.width }
  }

  inside = @ranges.filter(range => range.low <= measure).map(range => min(range.high, measure))
  inside.max() else @ranges.map(range => range.low).min() else panic("every word has a form")
}
