// Everything that the calligrapher has decided about a panel. The plan is worked out from this.
import json { Json }
import ./line { Line, is_obedient, line_width }
import ./pen { Pen, Ruler }
import ./words { Change, Link, Word, adds_no_stray_join }

// A line that she has settled, with the ruler that it was fitted to. `basis` is that of the plan
// that she locked it from, by which the planner finds that plan again.
pub data Lock { line: Line, ruler: Ruler, basis: Size = 0 }

// Whether the line stands just as she locked it. If it doesn't, it's refitted.
pub spec fn is_held(lock: Lock, words: [Word], ruler: Ruler) -> Bool {
  line = lock.line
  fits_centered = line.is_permitted(words)
    and words[line.end() - 1].centers_line
    and line_width(line, words[line.first..line.end()], ruler) <= ruler.measure
  is_obedient(line, ruler)
    and ruler.gap == lock.ruler.gap
    and (ruler.measure == lock.ruler.measure or fits_centered)
}

pub fn Lock.holds(self, words: [Word], ruler: Ruler) -> Bool {
  claim result == is_held(self, words, ruler)

  if ruler.gap != @ruler.gap or not @line.obeys(ruler) { return false }
  if ruler.measure == @ruler.measure { return true }

  // A centered line needn't reach the margin, so it only has to fit.
  @line.is_permitted(words)
    and @line.is_centered(words)
    and @line.width(words, ruler) <= ruler.measure
}

// The plan is worked out again at every change, which would be slow for a whole book.
pub const max_words = 400

pub type Panel {
  pub readonly words: List<Word>,
  pub readonly locks: List<Lock>,
  pub readonly pen: Pen,
} where words.size <= max_words
  // The locks never contradict the words or each other, so a plan can always keep them all.
  claim @locks.all(lock => is_sound(@words, lock.line))
  // allow(slow-guard): There is at most one lock for each line of a handwritten panel.
  claim every j in 0..@locks.size {
    every i in 0..j { are_apart(@locks[i].line, @locks[j].line) }
  }
  // A word centers its line only if it's sure to end one.
  claim every i, word in @words { not word.centers_line or may_center(@words, i) }
  // No change switches centering on or off on a locked line.
  claim every method {
    every i in 0..min(@words.size, old @words.size) {
      not old @is_locked(i) or @words[i].centers_line == (old @words)[i].centers_line
    }
  }
  // No change, even one that's written later, permits a stretch between letters that don't join.
  claim every method {
    @words.size == old @words.size
      and every i in 0..@words.size { adds_no_stray_join(@words[i], (old @words)[i]) }
  }

pub Panel is Json

// Whether one line may end, and the next begin, just before the word at `index`.
pub fn may_break_at(words: [Word], index: Int) -> Bool {
  index <= 0 or index >= words.size or words[index - 1].link != :tied
}

// Whether the word at `index` ends the text, or has Always break.
pub fn may_center(words: [Word], index: Int) -> Bool {
  0 <= index < words.size and (index == words.size - 1 or words[index].link == :line_end)
}

// Whether a line uses only what's permitted, splits no phrase, and runs over no break that she set.
pub fn is_sound(words: [Word], line: Line) -> Bool {
  line.is_permitted(words)
    and may_break_at(words, line.first)
    and may_break_at(words, line.end())
    and every i in line.first..line.end() - 1 { words[i].link != :line_end }
}

pub fn are_apart(a: Line, b: Line) -> Bool { a.end() <= b.first or b.end() <= a.first }

pub fn Panel.new(take words: List<Word>, pen: Pen = Pen {}) -> Panel {
  require every i, word in words { not word.centers_line or may_center(words, i) }

  Panel { words, locks: [], pen }
}

pub fn Panel.is_locked(self, word: Int) -> Bool { @locks.any(lock => lock.line.has(word)) }

// The lock on the line that begins at this word.
pub fn Panel.lock_at(self, first: Size) -> read Lock? {
  @locks.first_where(lock => lock.line.first == first)
}

pub table Conflict | message: Str {
  locked           | "That would change a locked line. Unlock it first."
  out_of_date      | "That part of the panel has changed."
  over_limit       | "That’s more than “Most stretches on a line” allows, in the Pen tab."
}

pub fn Panel.set_pen(edit self, pen: Pen) {
  claim @pen == pen and @words == old @words and @locks == old @locks

  @pen = pen
}

spec fn differ_only_at(index: Size, a: [Word], b: [Word]) -> Bool {
  index < a.size and a.size == b.size and every i in 0..a.size { i == index or a[i] == b[i] }
}

pub fn Panel.change_word(edit self, index: Size, change: Change) {
  claim @locks == old @locks and @pen == old @pen
  claim if old @is_locked(index) { fails }
  claim if index < @words.size and not old @is_locked(index) {
    if (old @words)[index].after(change) returns _ { succeeds }
  }

  claim if succeeds { differ_only_at(index, @words, old @words) }
  claim if succeeds { @words[index] == (old @words)[index].after(change) }
  claim if fails { identical(self, old self) }

  if index >= @words.size { fail Conflict.out_of_date }
  if @is_locked(index) { fail Conflict.locked }
  @words[index] = @words[index].after(change)
}

spec fn are_like(words: [Word], a: Int, b: Int) -> Bool {
  a != b and words[a].skeleton() == words[b].skeleton()
}

// Which other words have the same letters as this one.
pub fn Panel.like_words(self, index: Size) -> List<Size> {
  require index < @words.size
  claim every i: Size {
    result.has(i) == (i < @words.size and are_like(@words, i, index))
  }

  skeleton = @words[index].skeleton()
  List
    .filled_by(@words.size, i => Size(i))
    .filter(i => i != index and @words[i].skeleton() == skeleton)
}

// How many like words changed, and how many more would have but for a lock.
pub data Copied { changed: Int = 0, locked: Int = 0 }

// Gives a measured word's measurements to its like words, except for those on a locked line.
pub fn Panel.use_for_like_words(edit self, index: Size) -> Copied {
  spec before = old @words
  claim succeeds == (index < before.size and before[index].is_measured)
  claim if fails { identical(self, old self) }
  claim @locks == old @locks and @pen == old @pen and @words.size == before.size
  claim if succeeds {
    every i, word in before {
      is_given = are_like(before, i, index) and not old @is_locked(i)
      @words[i] == if is_given { word.measured_as(before[index]) } else { word }
    }
  }

  claim if succeeds {
    result.changed == range_list(0, before.size).count(i => @words[i] != before[i])
  }

  // Whatever is copied, she loses no spelling, tie, break or centering, and no word with other
  // letters or on a locked line is touched.
  claim if succeeds {
    every i, word in before {
      now = @words[i]
      now == Word { ..word, forms: now.forms, is_measured: now.is_measured }
        and (now == word or (are_like(before, i, index) and not old @is_locked(i)))
    }
  }

  if index >= @words.size or not @words[index].is_measured { fail Conflict.out_of_date }
  likes = @like_words(index)
  offered = List.filled_by(@words.size, i => {
    if likes.has(i) { @words[i].measured_as(@words[index]) } else { @words[i] }
  })

  words = List.filled_by(@words.size, i => if @is_locked(i) { @words[i] } else { offered[i] })
  copied = Copied { changed: count_changed(words, @words), locked: count_changed(offered, words) }
  @words = words
  copied
}

fn count_changed(words: [Word], before: [Word]) -> Int {
  require words.size == before.size
  claim result == range_list(0, before.size).count(i => words[i] != before[i])

  var count = 0
  for at, word in before {
    if words[at] != word { count += 1 }
  }

  count
}

// Says what may happen after a word. It's refused if a locked line would have to change.
pub fn Panel.set_link(edit self, index: Size, link: Link) {
  claim @locks == old @locks and @pen == old @pen
  claim if succeeds { @words[index].link == link } else { identical(self, old self) }
  claim if succeeds { differ_only_at(index, @words, old @words) }
  claim if succeeds {
    before = (old @words)[index]
    @words[index]
      == Word { ..before, link, centers_line: before.centers_line and may_center(@words, index) }
  }

  claim if index < @words.size and @locks.is_empty() { succeeds }

  if index >= @words.size { fail Conflict.out_of_date }
  var words = @words
  words[index].link = link
  if words[index].centers_line and not may_center(words, index) {
    if @is_locked(index) { fail Conflict.locked }
    words[index].centers_line = false
  }

  if not @locks.all(lock => is_sound(words, lock.line)) { fail Conflict.locked }
  @words = words
}

// Says whether the line that ends with a word is centered.
pub fn Panel.set_centered(edit self, index: Size, centers_line: Bool) {
  claim @locks == old @locks and @pen == old @pen
  claim succeeds == (may_center(old @words, index) and not old @is_locked(index))
  claim if succeeds { differ_only_at(index, @words, old @words) } else { identical(self, old self) }
  claim if succeeds {
    @words[index] == Word { ..(old @words)[index], centers_line }
  }

  if not may_center(@words, index) { fail Conflict.out_of_date }
  if @is_locked(index) { fail Conflict.locked }
  @words[index].centers_line = centers_line
}

// Locks a line as it is under the present pen.
pub fn Panel.lock(edit self, line: Line, basis: Size = 0) {
  spec lock = Lock { line, ruler: (old @pen).ruler(), basis }
  claim identical(@words, old @words) and identical(@pen, old @pen)
  claim if succeeds { @locks.has(lock) } else { identical(self, old self) }

  // A line that the pen forbids is always refused, so a new lock holds.
  claim if succeeds { is_held(lock, @words, @pen.ruler()) }

  // Any other sound line that has no locked word is never refused, and becomes the newest lock.
  claim if is_sound(@words, line)
      and is_obedient(line, @pen.ruler())
      and (old @locks).all(other => are_apart(other.line, line)) {
    succeeds and identical(@locks, old @locks + [lock])
  }

  if not line.is_within_limit(@pen.ruler()) { fail Conflict.over_limit }
  if not line.obeys(@pen.ruler()) { fail Conflict.out_of_date }
  @keep(Lock { line, ruler: @pen.ruler(), basis })
}

// Adds a lock, in place of any that has the same first word.
pub fn Panel.keep(edit self, lock: Lock) {
  claim identical(self, Panel { ..old self, locks: @locks })
  claim if succeeds { @locks.has(lock) } else { identical(self, old self) }
  claim every other in old @locks { other.line.first == lock.line.first or @locks.has(other) }

  others = @locks.filter(other => other.line.first != lock.line.first)
  is_clear = others.all(other => are_apart(other.line, lock.line))
  if not (is_clear and is_sound(@words, lock.line)) { fail Conflict.out_of_date }
  @locks = others + [lock]
}

// Unlocks the line that has this word.
pub fn Panel.unlock(edit self, word: Size) {
  claim @words == old @words and @pen == old @pen
  claim @locks == (old @locks).filter(lock => not lock.line.has(word))

  @locks = @locks.filter(lock => not lock.line.has(word))
}

pub fn Panel.with_oldest_locks(self, count: Size) -> Panel {
  require count <= @locks.size

  Panel { ..self, locks: @locks[..count] }
}

pub fn Panel.unlock_all(edit self) {
  claim @words == old @words and @pen == old @pen and @locks.is_empty()

  @locks = []
}
