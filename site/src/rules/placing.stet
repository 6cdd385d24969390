// Where a line puts its words and stretches, and which stretches stand above one another. Positions
// are in quarters of a dot from the right margin, where the writing begins.
import ./line { Line, Setting, are_centered, count_stretches, line_width, width_of, word_width }
import ./pen { Ruler, keeps_to_range }
import ./words { Word }

// The part of a line from `start` up to `end`.
pub data Span { start: Int, end: Int }

pub fn Span.length(self) -> Int { @end - @start }

// Whether some quarter dot is in both.
pub spec fn share_a_place(a: Span, b: Span) -> Bool {
  any at in a.start..a.end { b.start <= at < b.end }
}

pub fn Span.overlaps(self, other: Span) -> Bool {
  claim result == share_a_place(self, other)

  max(@start, other.start) < min(@end, other.end)
}

// A join that's stretched. `place` is the number of letters before it.
pub data Stretch { place: Size, span: Span, starts_at_guess: Bool = false }

// A word in its place on the line.
pub data Block { word: Size, form: Size, span: Span, stretches: List<Stretch> }

fn place_word(index: Size, word: Word, setting: Setting, start: Int) -> Block {
  require setting.is_permitted(word)
  claim result.word == index and result.span.start == start and is_true_to(result, word)
  claim follows(result, word, setting) and holds_its_stretches(result)
  claim result.span.end == start + word_width(word, setting)
  claim result.stretches.size == setting.stretches.count(length => length > 0)

  form = word.forms[setting.form]
  var stretches = List<Stretch>(), added = 0
  for j, length in setting.stretches {
    from = start + form.joins[j].at + added
    if length > 0 {
      stretches.push(Stretch {
        place: form.joins[j].place,
        span: Span { start: from, end: from + length },
        starts_at_guess: form.joins[j].is_guess,
      })
    }

    added += length
  }

  Block {
    word: index,
    form: setting.form,
    span: Span { start, end: start + form.width + added },
    stretches,
  }
}

// A block is its word's form, made wider only by stretches that the form permits. No join has two.
// Each begins at its join, which the word's earlier stretches have pushed along, and is marked
// just when that join's position is a guess.
pub spec fn is_true_to(block: Block, word: Word) -> Bool {
  block.form < word.forms.size
    and (every i in 1..block.stretches.size {
      block.stretches[i - 1].place < block.stretches[i].place
    })
    and block.span.end == block.span.start + word.forms[block.form].width + total(block.stretches)
    and every i, stretch in block.stretches {
      any join in word.forms[block.form].joins {
        join.place == stretch.place
          and join.is_guess == stretch.starts_at_guess
          and join.least <= stretch.span.end - stretch.span.start <= join.most
          and stretch.span.start == block.span.start + join.at + total(block.stretches[..i])
      }
    }
}

spec fn total(stretches: [Stretch]) -> Int { stretches.sum(it => it.span.end - it.span.start) }

// No stretch sticks out of its word, or runs into the next one.
pub spec fn holds_its_stretches(block: Block) -> Bool {
  (every it in block.stretches {
    block.span.start <= it.span.start < it.span.end <= block.span.end
  })
    and every i in 1..block.stretches.size {
      block.stretches[i - 1].span.end <= block.stretches[i].span.start
    }
}

// A block has its setting's form, and each of its stretches at the join that it was set for.
pub spec fn follows(block: Block, word: Word, setting: Setting) -> Bool {
  block.form == setting.form
    and setting.is_permitted(word)
    and block.stretches.map(it => it.span.end - it.span.start)
      == setting.stretches.filter(it => it > 0).map(it => Int(it))
    and every j, length in setting.stretches {
      length == 0 or any it in block.stretches {
        it.place == word.forms[block.form].joins[j].place and it.span.end == it.span.start + length
      }
    }
}

// Each gap is in her range. None is wider than an earlier one, or narrower by more than a quarter.
pub spec fn are_evenly_spaced(blocks: [Block], ruler: Ruler) -> Bool {
  every j in 1..blocks.size {
    gap = blocks[j].span.start - blocks[j - 1].span.end
    max(0, ruler.gap - ruler.closes_by) <= gap <= ruler.gap + ruler.opens_by and every i in 1..j {
      gap <= blocks[i].span.start - blocks[i - 1].span.end <= gap + 1
    }
  }
}

// The gap after each of a line's words, with the wider ones first. The last word has none.
pub fn gaps_after(words: Size, ruler: Ruler, ease: Int) -> List<Int> {
  require words > 0
  claim result.size == words and result[words - 1] == 0
  claim if keeps_to_range(ease, words - 1, ruler) {
    result.sum(gap => gap - ruler.gap) == ease - ruler.gap
      and every gap in result[..words - 1] { ruler.least_gap() <= gap <= ruler.most_gap() }
  }

  claim every j in 0..words - 1 {
    every i in 0..j { result[j] <= result[i] <= result[j] + 1 }
  }

  if words == 1 { return [0] }
  (share, wider) = (ease.floor_div(words - 1), ease.floor_mod(words - 1))
  var gaps = List<Int>()
  for i in 0..words - 1 {
    invariant gaps.size == i and gaps.sum(gap => gap - ruler.gap) == i * share + min(i, wider)

    gaps.push(ruler.gap + share + Int(i < wider))
  }

  gaps.push(0)
  gaps
}

// How far from the right margin these words start, if they're this wide.
pub fn indent(words: [Word], width: Int, ruler: Ruler) -> Int {
  if are_centered(words) { max(0, ruler.measure - width) / 2 } else { 0 }
}

// Sets the words down one after another, from the right margin unless they're centered.
pub fn place_words(line: Line, words: [Word], ruler: Ruler) -> List<Block> {
  require line.is_permitted(words) and line.obeys(ruler)
  claim result.size == line.settings.size
  claim every i in 0..result.size {
    result[i].word == line.first + i
      and is_true_to(result[i], words[line.first + i])
      and follows(result[i], words[line.first + i], line.settings[i])
      and holds_its_stretches(result[i])
  }

  spec own = words[line.first..line.end()]
  claim result[0].span.start
    == if are_centered(own) { max(0, ruler.measure - line_width(line, own, ruler)) / 2 } else { 0 }
  claim are_evenly_spaced(result, ruler)
  claim result.sum(block => block.stretches.size) == count_stretches(line.settings)
  claim result[result.size - 1].span.end == result[0].span.start + line_width(line, own, ruler)

  gaps = gaps_after(line.settings.size, ruler, line.ease)
  var blocks = List<Block>()
  var start = indent(words[line.first..line.end()], line.width(words, ruler), ruler)
  spec first_start = start
  for i, setting in line.settings {
    invariant blocks.size == i
      and (if i == 0 { start } else { blocks[0].span.start }) == first_start
    invariant if i > 0 { start == blocks[i - 1].span.end + gaps[i - 1] }
    invariant every k in 1..i { blocks[k].span.start - blocks[k - 1].span.end == gaps[k - 1] }
    invariant start
      == first_start
        + width_of(own, line.settings, ruler.gap, i)
        + ruler.gap
        + gaps[..i].sum(gap => gap - ruler.gap)
    invariant blocks.sum(block => block.stretches.size) == count_stretches(line.settings[..i])

    block = place_word(line.first + i, words[line.first + i], setting, start)
    start = block.span.end + gaps[i]
    blocks.push(block)
  }

  blocks
}

// Where the line is stretched.
pub fn stretch_spans(line: Line, words: [Word], ruler: Ruler) -> List<Span> {
  require line.is_permitted(words)

  place_words(line, words, ruler).flat_map(block => block.stretches.map(stretch => stretch.span))
}

// How many pairs of stretches, one from each of two lines, would stand above one another.
pub fn count_stacks(upper: [Span], lower: [Span]) -> Int {
  claim result >= 0
  claim (result == 0) == every above in upper {
    every below in lower { not share_a_place(above, below) }
  }

  upper.sum(above => lower.count(below => above.overlaps(below)))
}
