// The widths that a run of words can be written at, with its gaps at their narrowest. They needn't
// be one unbroken range, since a join can't be stretched by less than its shortest stretch.
import ./dots { Length }
import ./line {
  Setting, are_permitted, count_stretches, keep_to_limit, least_width, narrowest_form, width_of,
  word_width,
}
import ./pen { Ruler, StretchLimit, keeps_to_range, max_measure, play_of }
import ./well_fitted { is_as_close }
import ./words { Form, Join, Word }

// Widths that take this many stretches. Those are only counted if there's a limit on them.
data Range { low: Int, high: Int, stretches: Int = 0 }

pub type Reach { ranges: List<Range> }

spec fn covers(ranges: [Range], width: Int, stretches: Int) -> Bool {
  any range in ranges {
    range.low <= width <= range.high and range.stretches <= stretches
  }
}

pub spec fn Reach.has(self, width: Int, stretches: Int) -> Bool {
  opaque

  covers(@ranges, width, stretches)
}

spec fn is_within(stretches: Int, limit: StretchLimit?) -> Bool {
  most = limit else return true
  stretches <= most
}

// No width is less than `least`, so the reach has none that's too narrow to be written.
pub spec fn Reach.is_at_least(self, least: Int) -> Bool {
  every range in @ranges { least <= range.low <= range.high }
}

// Unlike an Int, its width has no limit, so a claim can add to it.
spec data Bound { width: Int }

// The same, for a number of stretches.
spec data Count { stretches: Int }

// The reach of a line that has no words yet. The first word makes up for the gap.
pub fn Reach.new(gap: Length) -> Reach { Reach { ranges: [Range { low: -gap, high: -gap }] } }

pub fn Reach.of(words: [Word], ruler: Ruler) -> Reach {
  claim every settings: List<Setting> {
    if are_permitted(settings, words) and keep_to_limit(settings, ruler) {
      result.has(
        width_of(words, settings, ruler.least_gap(), words.size),
        count_stretches(settings),
      )
    }
  }

  claim result.has(least_width(words, ruler.least_gap()), 0)

  var reach = Reach(ruler.least_gap())
  for i, word in words {
    invariant every settings: List<Setting> {
      if are_permitted(settings, words) and keep_to_limit(settings, ruler) {
        reach.has(width_of(words, settings, ruler.least_gap(), i), count_stretches(settings[..i]))
      }
    }

    reach = reach.with_word(word, ruler.least_gap(), ruler.most_stretches)
  }

  reach
}

pub fn Reach.with_word(self, word: Word, gap: Length, limit: StretchLimit?) -> Reach {
  claim every before: Int, used: Count, setting: Setting {
    stretches = used.stretches + setting.stretches.count(it => it > 0)
    if @has(before, used.stretches) and setting.is_permitted(word) and is_within(stretches, limit) {
      result.has(before + gap + word_width(word, setting), stretches)
    }
  }

  claim every before: Int {
    if @has(before, 0) { result.has(before + gap + narrowest_form(word), 0) }
  }

  claim every bound: Bound {
    if @is_at_least(bound.width) { result.is_at_least(bound.width + gap + narrowest_form(word)) }
  }

  var reach = Reach { ranges: [] }
  for form in word.forms { reach = reach.union(@with_form(form, gap, limit)) }

  reach
}

spec fn suit(stretches: [Length], form: Form) -> Bool {
  stretches.size == form.joins.size
    and every j in 0..stretches.size { form.joins[j].permits(stretches[j]) }
}

fn Reach.with_form(self, form: Form, gap: Length, limit: StretchLimit?) -> Reach {
  claim every before: Int, used: Count, lengths: List<Length> {
    stretches = used.stretches + lengths.count(it => it > 0)
    if @has(before, used.stretches) and suit(lengths, form) and is_within(stretches, limit) {
      result.has(before + gap + form.width + lengths.sum(it => Int(it)), stretches)
    }
  }

  claim every before: Int {
    if @has(before, 0) { result.has(before + gap + form.width, 0) }
  }

  claim every bound: Bound {
    if @is_at_least(bound.width) { result.is_at_least(bound.width + gap + form.width) }
  }

  var reach = @plus(gap + form.width, gap + form.width)
  for j, join in form.joins {
    invariant every before: Int, used: Count, lengths: List<Length> {
      if @has(before, used.stretches) and suit(lengths, form) {
        stretches = used.stretches + lengths[..j].count(it => it > 0)
        width = before + gap + form.width + lengths[..j].sum(it => Int(it))
        if is_within(stretches, limit) { reach.has(width, stretches) }
      }
    }

    reach = reach.union(reach.stretched(join, limit))
  }

  reach
}

// Leaves out the widths that have no stretch to spare.
fn Reach.stretched(self, join: Join, limit: StretchLimit?) -> Reach {
  claim every width: Int, used: Count, added: Int {
    if @has(width, used.stretches)
        and join.least <= added <= join.most
        and is_within(used.stretches + 1, limit) {
      result.has(width + added, used.stretches + 1)
    }
  }

  most = limit else return @plus(join.least, join.most)
  ranges = @ranges.filter(it => it.stretches < most).map(it => {
    Range { low: it.low + join.least, high: it.high + join.most, stretches: it.stretches + 1 }
  })

  Reach { ranges }
}

fn Reach.plus(self, least: Int, most: Int) -> Reach {
  claim every width: Int, used: Count, added: Int {
    if @has(width, used.stretches) and least <= added <= most {
      result.has(width + added, used.stretches)
    }
  }

  Reach { ranges: @ranges.map(it => Range { ..it, low: it.low + least, high: it.high + most }) }
}

// Sorting by one number is much quicker than by a pair.
const beyond_any_width = 1 << 24

// Ranges that meet are merged, or their number would double at every join. So are those beyond the
// longest line, where only the least width matters.
fn Reach.union(self, other: Reach) -> Reach {
  claim every width: Int, used: Count {
    if @has(width, used.stretches) or other.has(width, used.stretches) {
      result.has(width, used.stretches)
    }
  }

  claim every bound: Bound {
    if @is_at_least(bound.width) and other.is_at_least(bound.width) {
      result.is_at_least(bound.width)
    }
  }

  var ranges = List<Range>()
  sorted = (@ranges + other.ranges).sorted_by(it => it.stretches * beyond_any_width + it.low)
  for i, range in sorted {
    invariant every width: Int, used: Count {
      if covers(sorted[..i], width, used.stretches) { covers(ranges, width, used.stretches) }
    }

    invariant if ranges.last() is some(last) {
      every later in sorted[i..] {
        last.stretches * beyond_any_width + last.low
          <= later.stretches * beyond_any_width + later.low
      }
    }

    if ranges.last() is some(last)
        and last.stretches == range.stretches
        and (range.low <= last.high + 1 or last.high > max_measure) {
      ranges[ranges.size - 1] = Range { ..last, high: max(last.high, range.high) }
    } else {
      ranges.push(range)
    }
  }

  Reach { ranges }
}

// The greatest width that stays inside the margin, or the narrowest of all if none does. The line
// has this many gaps to open.
pub fn Reach.closest(self, ruler: Ruler, gaps: Size) -> Int {
  claim every width: Int, used: Count, opening: Int {
    if @has(width, used.stretches) and 0 <= opening <= play_of(ruler, gaps) {
      is_as_close(result, width + opening, ruler.measure)
    }
  }

  claim every bound: Bound {
    if @is_at_least(bound.width) { result >= bound.width }
  }

  (measure, play) = (ruler.measure, ruler.play(gaps))
  inside =
    @ranges.filter(range => range.low <= measure).map(range => min(range.high + play, measure))
  inside.max() else @ranges.map(range => range.low).min() else panic("every word has a form")
}

// The eases with which the line can be just this wide.
fn Reach.ease_ranges(self, width: Int, ruler: Ruler, gaps: Size) -> List<Range> {
  (least, most) = (ruler.least_ease(gaps), ruler.most_ease(gaps))
  @ranges
    .map(it => Range {
      low: least + max(0, width - it.high),
      high: min(most, least + width - it.low),
    })
    .filter(it => it.low <= it.high)
}

// Each of them, with those that are nearest the usual first.
pub fn Reach.eases(self, width: Int, ruler: Ruler, gaps: Size) -> List<Int> {
  claim every ease in result { keeps_to_range(ease, gaps, ruler) }

  var found = List<Int>(), next = ruler.least_ease(gaps)
  for range in @ease_ranges(width, ruler, gaps).sorted_by(it => it.low) {
    for ease in max(next, range.low)..=range.high { found.push(ease) }
    next = max(next, range.high + 1)
  }

  found.sorted_by(ease => ease.abs())
}

// The least that the gaps have to give for the line to be this wide.
pub fn Reach.least_give(self, width: Int, ruler: Ruler, gaps: Size) -> Int {
  if not ruler.has_range() { return 0 }
  gives = @ease_ranges(width, ruler, gaps).map(it => max(0, max(it.low, -it.high)))
  gives.min() else panic("the line can be this wide")
}
