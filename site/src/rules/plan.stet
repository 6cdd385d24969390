// The finished plan, as the page draws and prints it. The brief's rules are claimed here, of the
// very blocks that are drawn.
import ./line { Line, is_obedient, line_width }
import ./panel { Panel, are_apart, is_held }
import ./pen { Pen, Ruler }
import ./placing {
  Block, Span, are_evenly_spaced, count_stacks, follows, holds_its_stretches, is_true_to,
  place_words, share_a_place,
}
import ./planner { Layout }
import ./validity { honors, is_well_filled }
import ./well_fitted { is_fitted, is_fitted_in_forms }
import ./words { Word }

// A line that's `refitted` has a lock that doesn't hold, so its stretches and gaps were chosen
// afresh.
pub type Hold = free | locked | refitted

// `shortfall` is the distance from the end of the last word to the margin, in quarters of a dot.
// It's negative for a line that crosses the margin. What a centered line leaves, on both sides
// together, is `spare` and not a shortfall.
pub data Row { line: Line, blocks: List<Block>, shortfall: Int, spare: Int, hold: Hold }

// To lock a row and move no other, pass `basis` to Panel.lock.
pub data Plan { words: List<Word>, pen: Pen, measure: Int, rows: List<Row>, basis: Size }

spec fn words_on(rows: [Row]) -> [Int] { rows.flat_map(row => row.blocks.map(it => Int(it.word))) }

spec fn is_drawn_from_its_line(row: Row, words: [Word], ruler: Ruler) -> Bool {
  blocks = row.blocks
  blocks.size == row.line.settings.size
    and blocks.size > 0
    and (every i in 0..blocks.size {
      blocks[i].word == row.line.first + i
        and is_true_to(blocks[i], words[row.line.first + i])
        and follows(blocks[i], words[row.line.first + i], row.line.settings[i])
        and holds_its_stretches(blocks[i])
    })
    and blocks[0].span.start == row.spare / 2
    and are_evenly_spaced(blocks, ruler)
    and blocks[blocks.size - 1].span.end - blocks[0].span.start + row.shortfall + row.spare
      == ruler.measure
    and if words[row.line.end() - 1].centers_line {
      row.spare >= 0 and row.shortfall <= 0 and (row.spare == 0 or row.shortfall == 0)
    } else {
      row.spare == 0
    }
}

// No permitted way to write a free line's words falls less short, unless it's centered and fits
// as it usually stands. It crosses the margin only if they all do, and then by the least. That goes
// for a refitted line too, of the ways that keep its forms.
spec fn is_as_full_as_it_may_be(row: Row, words: [Word], ruler: Ruler) -> Bool {
  own = words[row.line.first..row.line.end()]
  line_width(row.line, own, ruler) + row.shortfall + row.spare == ruler.measure and match row.hold {
    :free => is_fitted(row.line, own, ruler)
    :refitted => is_fitted_in_forms(row.line, own, ruler)
    :locked => true
  }
}

spec fn hold_of(first: Size, panel: Panel, ruler: Ruler) -> Hold {
  lock = panel.lock_at(first) else return :free
  if is_held(lock, panel.words, ruler) { :locked } else { :refitted }
}

pub fn Plan.of(panel: Panel) -> Plan {
  spec words = panel.words
  claim result.words == words and result.pen == panel.pen
  claim result.measure == panel.pen.ruler().measure

  // Every word appears once, and in its original order.
  claim words_on(result.rows) == range_list(0, words.size)

  // Only permitted joins are stretched, only within their range, and just where they are in the
  // word. The blocks follow each other with even gaps that are in her range, and what a line says
  // that it leaves is exactly what they do. A centered line splits that between the margins.
  claim every row in result.rows { is_drawn_from_its_line(row, words, panel.pen.ruler()) }

  // No line, locked or free, has more stretches than her limit.
  claim every row in result.rows {
    if panel.pen.most_stretches is some(limit) { row.blocks.sum(it => it.stretches.size) <= limit }
  }

  // A line is shown as locked just when it is, and as refitted just when its lock doesn't hold.
  claim every row in result.rows {
    row.hold == hold_of(row.line.first, panel, panel.pen.ruler())
  }

  claim every row in result.rows { is_as_full_as_it_may_be(row, words, panel.pen.ruler()) }

  // Unless a line is locked, it crosses the margin only if it's one word or one phrase.
  claim every row in result.rows {
    if row.hold == :free and row.shortfall < 0 {
      every word in row.line.first..row.line.end() - 1 { words[word].link == :tied }
    }
  }

  // A word that's tied to the next one is on its line, and one that has to end a line does.
  claim every row in result.rows {
    every word in row.line.first..min(row.line.end(), words.size - 1) {
      match words[word].link {
        :tied => row.blocks.any(it => it.word == word + 1)
        :line_end => not row.blocks.any(it => it.word == word + 1)
        :open => true
      }
    }
  }

  // Any line that has a word of a locked line is that line.
  claim every row in result.rows {
    every lock in panel.locks {
      are_apart(row.line, lock.line) or honors(row.line, lock, words, panel.pen.ruler())
    }
  }

  ruler = panel.pen.ruler()
  Layout { lines, basis } = planner.break_lines(panel, ruler)
  var rows = List<Row>()
  for i, line in lines {
    invariant words_on(rows) == range_list(0, if i == 0 { 0 } else { lines[i - 1].end() })

    rows.push(Row.of(line, panel, ruler))
  }

  Plan { words: panel.words, pen: panel.pen, measure: ruler.measure, rows, basis }
}

fn Row.of(line: Line, panel: Panel, ruler: Ruler) -> Row {
  proved require line.is_permitted(panel.words) and is_obedient(line, ruler)
  proved require is_well_filled(line, panel, ruler)
  claim is_as_full_as_it_may_be(result, panel.words, ruler)
  claim if result.hold == :free and result.shortfall < 0 {
    every word in line.first..line.end() - 1 { panel.words[word].link == :tied }
  }

  claim if ruler.most_stretches is some(limit) {
    result.blocks.sum(it => it.stretches.size) <= limit
  }

  claim result.hold == hold_of(line.first, panel, ruler)
  claim result.line == line and is_drawn_from_its_line(result, panel.words, ruler)
  claim result.blocks.map(it => Int(it.word)) == range_list(line.first, line.end())
  claim every word: Int { result.blocks.any(it => it.word == word) == line.has(word) }

  blocks = place_words(line, panel.words, ruler)
  hold: Hold = match panel.lock_at(line.first) {
    some(lock) if lock.holds(panel.words, ruler) => :locked
    some(_) => :refitted
    none => :free
  }

  left = ruler.measure - line.width(panel.words, ruler)
  spare = if line.is_centered(panel.words) { max(left, 0) } else { 0 }
  Row { line, blocks, shortfall: left - spare, spare, hold }
}

spec fn Row.is_stretched_at(self, span: Span) -> Bool {
  any block in @blocks {
    any stretch in block.stretches { stretch.span == span }
  }
}

pub fn Row.spans(self) -> List<Span> {
  claim every span: Span { result.has(span) == @is_stretched_at(span) }

  @blocks.flat_map(block => block.stretches.map(it => it.span))
}

// The space after each word but the last.
pub fn Row.gaps(self) -> List<Span> {
  List.filled_by(@blocks.size - 1, i => Span {
    start: @blocks[i].span.end,
    end: @blocks[i + 1].span.start,
  })
}

// The stretches on the lines just above and just below a row.
pub fn Plan.spans_around(self, row: Size) -> List<Span> {
  claim every span: Span {
    result.has(span)
      == any i, other in @rows { (i - row).abs() == 1 and other.is_stretched_at(span) }
  }

  (@rows.get(row - 1)?.spans() else []) + (@rows.get(row + 1)?.spans() else [])
}

// How far the plan reaches from the right margin, with any line that crosses the left one.
pub fn Plan.extent(self) -> Int {
  claim result >= @measure and every row in @rows { result >= @measure - row.shortfall }
  claim result == @measure or any row in @rows { result == @measure - row.shortfall }

  @measure - min(0, @rows.map(row => row.shortfall).min() else 0)
}

pub fn Plan.height(self) -> Int { @rows.size * @pen.spacing }

// How many of the plan's stretches start at a guess.
pub fn Plan.guessed_stretches(self) -> Int {
  claim (result > 0) == any row in @rows {
    any block in row.blocks {
      any stretch in block.stretches { stretch.starts_at_guess }
    }
  }

  @rows.sum(row => row.blocks.sum(block => block.stretches.count(it => it.starts_at_guess)))
}

pub fn Plan.row_of(self, word: Size) -> Size? { @rows.find_where(row => row.line.has(word)) }

// The figures by which one plan is compared with another.
pub data Summary {
  lines: Int,
  short_lines: Int,
  shortfall: Int,
  long_lines: Int,
  stacks: Int,
  has_spare: Bool = false,
}

spec fn are_stacked(upper: Row, lower: Row) -> Bool {
  any above: Span, below: Span {
    upper.is_stretched_at(above) and lower.is_stretched_at(below) and share_a_place(above, below)
  }
}

pub fn Plan.summary(self) -> Summary {
  claim (result.stacks > 0) == any i in 1..@rows.size { are_stacked(@rows[i - 1], @rows[i]) }

  // The page says that every line is full, or centered, just when that's so and nothing is stacked.
  claim result.has_spare == any row in @rows { row.spare > 0 }
  claim result.is_flawless() == (result.stacks == 0 and every row in @rows { row.shortfall == 0 })

  var stacks = 0
  for i in 1..@rows.size {
    invariant stacks >= 0
    invariant (stacks > 0) == any k in 1..i { are_stacked(@rows[k - 1], @rows[k]) }

    stacks += count_stacks(@rows[i - 1].spans(), @rows[i].spans())
  }

  Summary {
    lines: @rows.size,
    short_lines: @rows.count(row => row.shortfall > 0),
    shortfall: @rows.sum(row => max(row.shortfall, 0)),
    long_lines: @rows.count(row => row.shortfall < 0),
    stacks,
    has_spare: @rows.any(row => row.spare > 0),
  }
}

pub fn Summary.is_flawless(self) -> Bool { @short_lines == 0 and @long_lines == 0 and @stacks == 0 }
