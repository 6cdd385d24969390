// One line of a panel: which words are on it, how each is written, and where that puts it.
// Positions are in quarters of a dot from the right margin, where the writing begins.
import ./dots { Length }
import ./pen { Ruler, keeps_to_range, play_of }
import ./words { Word }

// How one word is written. It has a stretch for each of the form's joins, which is 0 for a join
// that's left as it is.
pub data Setting { form: Size, stretches: List<Length> }

// One of a word's forms, with nothing stretched.
pub fn Setting.plain(word: Word, form: Size) -> Setting {
  Setting { form, stretches: List.filled(word.forms[form].joins.size, 0) }
}

// A run of words that begins at the word whose index is `first`. Its gaps share `ease` among
// them, on top of the usual gap.
pub data Line { first: Size, settings: List<Setting>, ease: Int = 0 }

pub fn Line.end(self) -> Int { @first + @settings.size }

pub fn Line.has(self, word: Int) -> Bool { @first <= word < @end() }

pub fn Line.is_centered(self, words: [Word]) -> Bool {
  words.get(@end() - 1)?.centers_line else false
}

// Whether this is one of the word's own forms, with every stretch inside its join's range.
pub fn Setting.is_permitted(self, word: Word) -> Bool {
  @form < word.forms.size
    and @stretches.size == word.forms[@form].joins.size
    and every j in 0..@stretches.size { word.forms[@form].joins[j].permits(@stretches[j]) }
}

pub fn Line.is_permitted(self, words: [Word]) -> Bool {
  @first < @end() <= words.size
    and every i in 0..@settings.size { @settings[i].is_permitted(words[@first + i]) }
}

pub spec fn count_stretches(settings: [Setting]) -> Int {
  settings.sum(setting => setting.stretches.count(length => length > 0))
}

pub spec fn keep_to_limit(settings: [Setting], ruler: Ruler) -> Bool {
  limit = ruler.most_stretches else return true
  count_stretches(settings) <= limit
}

// Whether the line keeps to what she has set for every line.
pub spec fn is_obedient(line: Line, ruler: Ruler) -> Bool {
  keep_to_limit(line.settings, ruler) and keeps_to_range(line.ease, line.settings.size - 1, ruler)
}

pub fn Line.is_within_limit(self, ruler: Ruler) -> Bool {
  claim result == keep_to_limit(@settings, ruler)

  limit = ruler.most_stretches else return true
  @settings.sum(setting => setting.stretches.count(length => length > 0)) <= limit
}

pub fn Line.obeys(self, ruler: Ruler) -> Bool {
  claim result == is_obedient(self, ruler)

  gaps = @settings.size - 1
  @is_within_limit(ruler) and ruler.least_ease(gaps) <= @ease <= ruler.most_ease(gaps)
}

// The gap after each of a line's words, with the wider ones first. The last word has none.
pub fn gaps_after(words: Size, ruler: Ruler, ease: Int) -> List<Int> {
  require words > 0
  claim result.size == words and result[words - 1] == 0
  claim if keeps_to_range(ease, words - 1, ruler) {
    result.sum(gap => gap - ruler.gap) == ease - ruler.gap
      and every gap in result[..words - 1] { ruler.least_gap() <= gap <= ruler.most_gap() }
  }

  claim every j in 0..words - 1 {
    every i in 0..j { result[j] <= result[i] <= result[j] + 1 }
  }

  if words == 1 { return [0] }
  (share, wider) = (ease.floor_div(words - 1), ease.floor_mod(words - 1))
  var gaps = List<Int>()
  for i in 0..words - 1 {
    invariant gaps.size == i and gaps.sum(gap => gap - ruler.gap) == i * share + min(i, wider)

    gaps.push(ruler.gap + share + Int(i < wider))
  }

  gaps.push(0)
  gaps
}

pub spec fn are_permitted(settings: [Setting], words: [Word]) -> Bool {
  settings.size == words.size and every i in 0..words.size { settings[i].is_permitted(words[i]) }
}

pub spec fn word_width(word: Word, setting: Setting) -> Int {
  (word.forms.get(setting.form)?.width else 0) + setting.stretches.sum(it => Int(it))
}

// How wide the first `count` words are in these settings, with the gaps between them.
pub spec fn width_of(words: [Word], settings: [Setting], gap: Int, count: Int) -> Int {
  decreases count

  if count <= 0 or count > words.size or count > settings.size { return -gap }
  width_of(words, settings, gap, count - 1)
    + gap
    + word_width(words[count - 1], settings[count - 1])
}

pub proof fn same_width(
  a: [Word],
  in_a: [Setting],
  b: [Word],
  in_b: [Setting],
  gap: Int,
  count: Int,
) {
  require a.size == in_a.size == b.size == in_b.size
  require every i in 0..a.size { word_width(a[i], in_a[i]) == word_width(b[i], in_b[i]) }
  claim width_of(a, in_a, gap, count) == width_of(b, in_b, gap, count)
}

// How wide a line is, from the start of its first word to the end of its last. `own` has its words.
pub spec fn line_width(line: Line, own: [Word], ruler: Ruler) -> Int {
  width_of(own, line.settings, ruler.gap, own.size) + line.ease
}

pub spec fn narrowest_form(word: Word) -> Int {
  word.forms.map(form => Int(form.width)).min() else 0
}

// How wide these words are in their narrowest forms, with nothing stretched.
pub spec fn least_width(words: [Word], gap: Int) -> Int {
  words.sum(word => narrowest_form(word) + gap) - gap
}

// Whether these words make a centered line.
pub fn are_centered(words: [Word]) -> Bool { words.last()?.centers_line else false }

// Whether they make one that fits in usual forms, at the usual gap, with no stretch.
pub spec fn fit_plainly(words: [Word], ruler: Ruler) -> Bool {
  usual = words.map(_ => Setting { form: 0, stretches: [] })
  are_centered(words) and width_of(words, usual, ruler.gap, words.size) <= ruler.measure
}

// These words as they're written then. Returns none if they aren't centered, or don't fit so.
pub fn plain_line(words: [Word], ruler: Ruler) -> Line? {
  claim (result is not none) == fit_plainly(words, ruler)
  claim if result is some(line) {
    line.first == 0
      and are_permitted(line.settings, words)
      and is_obedient(line, ruler)
      and is_fitted(line, words, ruler)
      and line_width(line, words, ruler) <= ruler.measure
  }

  if not are_centered(words) { return none }
  line = Line { first: 0, settings: words.map(word => Setting.plain(word, 0)) }
  spec usual = words.map(_ => Setting { form: 0, stretches: [] })
  proof same_width(words, line.settings, words, usual, ruler.gap, words.size)
  if line.width(words, ruler) <= ruler.measure { line } else { none }
}

// Whether the line has the usual gaps, and no stretch.
pub spec fn Line.is_bare(self) -> Bool {
  @ease == 0 and every setting in @settings {
    every length in setting.stretches { length == 0 }
  }
}

// How far from the right margin these words start, if they're this wide.
pub fn indent(words: [Word], width: Int, ruler: Ruler) -> Int {
  if are_centered(words) { max(0, ruler.measure - width) / 2 } else { 0 }
}

// Any width inside the margin is better than one that crosses it, and then the nearer the better.
pub spec fn is_as_close(width: Int, other: Int, measure: Int) -> Bool {
  if other <= measure { other <= width <= measure } else { width <= other }
}

// However the gaps open from their narrowest, these settings do no better than `width`.
pub spec fn is_no_worse(width: Int, words: [Word], other: [Setting], ruler: Ruler) -> Bool {
  every opening in 0..=play_of(ruler, words.size - 1) {
    is_as_close(
      width,
      width_of(words, other, ruler.least_gap(), words.size) + opening,
      ruler.measure,
    )
  }
}

// No permitted way to write these words is better than `width`.
pub spec fn is_closest(width: Int, words: [Word], ruler: Ruler) -> Bool {
  every other: List<Setting> {
    if are_permitted(other, words) and keep_to_limit(other, ruler) {
      is_no_worse(width, words, other, ruler)
    }
  }
}

// The same, of the ways that keep the forms of these settings.
pub spec fn is_closest_in_forms(width: Int, words: [Word], kept: [Setting], ruler: Ruler) -> Bool {
  every other: List<Setting> {
    if are_permitted(other, words)
        and keep_to_limit(other, ruler)
        and have_same_forms(other, kept) {
      is_no_worse(width, words, other, ruler)
    }
  }
}

// A centered line that fits plainly is written so. Any other comes as close to the margin as it
// can.
pub spec fn is_fitted(line: Line, own: [Word], ruler: Ruler) -> Bool {
  if fit_plainly(own, ruler) {
    line.is_bare() and every setting in line.settings { setting.form == 0 }
  } else {
    is_closest(line_width(line, own, ruler), own, ruler)
  }
}

// The same, where the line's own forms are the only ones that it may have.
pub spec fn is_fitted_in_forms(line: Line, own: [Word], ruler: Ruler) -> Bool {
  unstretched = line.settings.map(it => Setting { form: it.form, stretches: [] })
  if are_centered(own) and width_of(own, unstretched, ruler.gap, own.size) <= ruler.measure {
    line.is_bare()
  } else {
    is_closest_in_forms(line_width(line, own, ruler), own, line.settings, ruler)
  }
}

pub spec fn have_same_forms(a: [Setting], b: [Setting]) -> Bool {
  a.size == b.size and every i in 0..a.size { a[i].form == b[i].form }
}

// The part of a line from `start` up to `end`.
pub data Span { start: Int, end: Int }

pub fn Span.length(self) -> Int { @end - @start }

// Whether some quarter dot is in both.
pub spec fn share_a_place(a: Span, b: Span) -> Bool {
  any at in a.start..a.end { b.start <= at < b.end }
}

pub fn Span.overlaps(self, other: Span) -> Bool {
  claim result == share_a_place(self, other)

  max(@start, other.start) < min(@end, other.end)
}

// A join that's stretched. `place` is the number of letters before it.
pub data Stretch { place: Size, span: Span, starts_at_guess: Bool = false }

// A word in its place on the line.
pub data Block { word: Size, form: Size, span: Span, stretches: List<Stretch> }

fn place_word(index: Size, word: Word, setting: Setting, start: Int) -> Block {
  require setting.is_permitted(word)
  claim result.word == index and result.span.start == start and is_true_to(result, word)
  claim follows(result, word, setting) and holds_its_stretches(result)
  claim result.span.end == start + word_width(word, setting)
  claim result.stretches.size == setting.stretches.count(length => length > 0)

  form = word.forms[setting.form]
  var stretches = List<Stretch>(), added = 0
  for j, length in setting.stretches {
    from = start + form.joins[j].at + added
    if length > 0 {
      stretches.push(Stretch {
        place: form.joins[j].place,
        span: Span { start: from, end: from + length },
        starts_at_guess: form.joins[j].is_guess,
      })
    }

    added += length
  }

  Block {
    word: index,
    form: setting.form,
    span: Span { start, end: start + form.width + added },
    stretches,
  }
}

// A block is its word's form, made wider only by stretches that the form permits. No join has two.
// Each begins at its join, which the word's earlier stretches have pushed along, and is marked
// just when that join's position is a guess.
pub spec fn is_true_to(block: Block, word: Word) -> Bool {
  block.form < word.forms.size
    and (every i in 1..block.stretches.size {
      block.stretches[i - 1].place < block.stretches[i].place
    })
    and block.span.end == block.span.start + word.forms[block.form].width + total(block.stretches)
    and every i, stretch in block.stretches {
      any join in word.forms[block.form].joins {
        join.place == stretch.place
          and join.is_guess == stretch.starts_at_guess
          and join.least <= stretch.span.end - stretch.span.start <= join.most
          and stretch.span.start == block.span.start + join.at + total(block.stretches[..i])
      }
    }
}

spec fn total(stretches: [Stretch]) -> Int { stretches.sum(it => it.span.end - it.span.start) }

// No stretch sticks out of its word, or runs into the next one.
pub spec fn holds_its_stretches(block: Block) -> Bool {
  (every it in block.stretches {
    block.span.start <= it.span.start < it.span.end <= block.span.end
  })
    and every i in 1..block.stretches.size {
      block.stretches[i - 1].span.end <= block.stretches[i].span.start
    }
}

// A block has its setting's form, and each of its stretches at the join that it was set for.
pub spec fn follows(block: Block, word: Word, setting: Setting) -> Bool {
  block.form == setting.form
    and setting.is_permitted(word)
    and block.stretches.map(it => it.span.end - it.span.start)
      == setting.stretches.filter(it => it > 0).map(it => Int(it))
    and every j, length in setting.stretches {
      length == 0 or any it in block.stretches {
        it.place == word.forms[block.form].joins[j].place and it.span.end == it.span.start + length
      }
    }
}

// Each gap is in her range. None is wider than an earlier one, or narrower by more than a quarter.
pub spec fn are_evenly_spaced(blocks: [Block], ruler: Ruler) -> Bool {
  every j in 1..blocks.size {
    gap = blocks[j].span.start - blocks[j - 1].span.end
    max(0, ruler.gap - ruler.closes_by) <= gap <= ruler.gap + ruler.opens_by and every i in 1..j {
      gap <= blocks[i].span.start - blocks[i - 1].span.end <= gap + 1
    }
  }
}

pub fn Line.width(self, words: [Word], ruler: Ruler) -> Int {
  require @is_permitted(words)
  claim result == line_width(self, words[@first..@end()], ruler)

  var width = -ruler.gap
  for i, setting in @settings {
    invariant width == width_of(words[@first..@end()], @settings, ruler.gap, i)

    form = words[@first + i].forms[setting.form]
    width += ruler.gap + form.width + setting.stretches.sum(it => Int(it))
  }

  width + @ease
}

// Sets the words down one after another, from the right margin unless they're centered.
pub fn Line.blocks(self, words: [Word], ruler: Ruler) -> List<Block> {
  require @is_permitted(words) and @obeys(ruler)
  claim result.size == @settings.size
  claim every i in 0..result.size {
    result[i].word == @first + i
      and is_true_to(result[i], words[@first + i])
      and follows(result[i], words[@first + i], @settings[i])
      and holds_its_stretches(result[i])
  }

  spec own = words[@first..@end()]
  claim result[0].span.start
    == if are_centered(own) { max(0, ruler.measure - line_width(self, own, ruler)) / 2 } else { 0 }
  claim are_evenly_spaced(result, ruler)
  claim result.sum(block => block.stretches.size) == count_stretches(@settings)
  claim result[result.size - 1].span.end == result[0].span.start + line_width(self, own, ruler)

  gaps = gaps_after(@settings.size, ruler, @ease)
  var blocks = List<Block>(), start = indent(words[@first..@end()], @width(words, ruler), ruler)
  spec first_start = start
  for i, setting in @settings {
    invariant blocks.size == i
      and (if i == 0 { start } else { blocks[0].span.start }) == first_start
    invariant if i > 0 { start == blocks[i - 1].span.end + gaps[i - 1] }
    invariant every k in 1..i { blocks[k].span.start - blocks[k - 1].span.end == gaps[k - 1] }
    invariant start
      == first_start
        + width_of(own, @settings, ruler.gap, i)
        + ruler.gap
        + gaps[..i].sum(gap => gap - ruler.gap)
    invariant blocks.sum(block => block.stretches.size) == count_stretches(@settings[..i])

    block = place_word(@first + i, words[@first + i], setting, start)
    start = block.span.end + gaps[i]
    blocks.push(block)
  }

  blocks
}

// Where the line is stretched.
pub fn Line.stretch_spans(self, words: [Word], ruler: Ruler) -> List<Span> {
  require @is_permitted(words)

  @blocks(words, ruler).flat_map(block => block.stretches.map(stretch => stretch.span))
}

// How many pairs of stretches, one from each of two lines, would stand above one another.
pub fn count_stacks(upper: [Span], lower: [Span]) -> Int {
  claim result >= 0
  claim (result == 0) == every above in upper {
    every below in lower { not share_a_place(above, below) }
  }

  upper.sum(above => lower.count(below => above.overlaps(below)))
}
