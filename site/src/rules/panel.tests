import ./line { Setting }
import ./samples { form, word }

fn unstretched_line(first: Size, count: Size) -> Line {
  Line { first, settings: List.filled(count, Setting { form: 0, stretches: [] }) }
}

// Five words, of which the second and third are a locked line.
fn sample() -> Panel {
  var panel = Panel(List.filled(5, word(10)))
  panel.lock(unstretched_line(1, 2))
  panel
}

test "a locked line's words can't be changed until it's unlocked" {
  var panel = sample()
  panel.change_word(3, :add_form)
  expect panel.change_word(2, :add_form) fails Conflict.locked
  panel.unlock(2)
  panel.change_word(2, :add_form)
  expect panel.words.map(it => it.forms.size) == [1, 1, 2, 2, 1]
}

test "nothing can be tied across a locked line's ends, or broken inside it" {
  var panel = sample()
  expect panel.set_link(each(0, 2), :tied) fails Conflict.locked
  expect panel.set_link(1, :line_end) fails Conflict.locked
  panel.set_link(1, :tied)
  panel.set_link(2, :line_end)
}

test "a line that overlaps a lock, or splits a phrase, can't be locked" {
  var panel = sample()
  expect panel.lock(unstretched_line(2, 2)) fails Conflict.out_of_date
  panel.set_link(3, :tied)
  expect panel.lock(unstretched_line(3, 1)) fails Conflict.out_of_date
  panel.lock(unstretched_line(3, 2))
  expect panel.locks.size == 2
}

test "locking a line twice leaves one lock" {
  var panel = sample()
  panel.lock(unstretched_line(1, 2))
  expect panel == sample()
}

fn marks(panel: Panel) -> List<Bool> { panel.words.map(word => word.centers_line) }

test "only the last word, or one with Always break, can center its line" {
  var panel = Panel([word(10), word(10, link: :line_end), word(10)])
  expect panel.set_centered(each(0, 3), true) fails Conflict.out_of_date
  panel.set_centered(1, true)
  panel.set_centered(2, true)
  expect marks(panel) == [false, true, true]
  panel.set_link(1, each(Link.open, Link.tied))
  panel.set_link(1, :line_end)
  expect marks(panel) == [false, false, true]
}

test "centering can't be switched on a locked line, even by taking away its break" {
  var panel = Panel([word(10), word(10, link: :line_end), word(10)])
  is_centered = each(true, false)
  panel.set_centered(1, is_centered)
  panel.lock(unstretched_line(0, 2))
  expect panel.set_centered(1, not is_centered) fails Conflict.locked
  if is_centered { expect panel.set_link(1, :open) fails Conflict.locked }
}

fn widths(panel: Panel) -> List<Int> { panel.words.map(word => Int(word.forms[0].width)) }

test "a word's measurements go to its like words, and those that had them aren't counted" {
  other = Word { ..word(30), text: "مستقيمة" }
  guessed = Word { ..word(10), is_measured: false }
  var panel = Panel([word(20), other, word(10), word(10), guessed])
  expect panel.like_words(2) == [0, 3, 4] and panel.like_words(1) == []
  expect panel.use_for_like_words(each(4, 5)) fails Conflict.out_of_date
  expect panel.use_for_like_words(2) == Copied { changed: 2 }
  expect panel.words == [word(10), other, word(10), word(10), word(10)]
  expect panel.use_for_like_words(2) == Copied {}
}

test "a like word on a locked line is left alone, but can give its own measurements" {
  var panel = Panel([word(10), word(10), word(20), word(30)])
  panel.lock(unstretched_line(1, 2))
  expect panel.use_for_like_words(0) == Copied { changed: 1, locked: 1 }
  expect widths(panel) == [10, 10, 20, 10]
  expect panel.use_for_like_words(2) == Copied { changed: 2, locked: 1 }
  expect widths(panel) == [20, 10, 20, 20] and panel.locks.size == 1
}

// Each spelling has a number, which like words share.
const spellings: List<(Text, Int)> = [("قلم", 1), ("قَلَمٌ", 1), ("قلب", 2), ("قَلْب", 2), ("لقم", 3)]

type Spelling = Size where it < 5
data Drawn { spelling: Spelling, is_wide: Bool, link: Link, is_measured: Bool, is_locked: Bool }

test "using a word for its like words does what a plain model does" (drawn: [Drawn; 6]) {
  before = drawn.map(it => Word {
    text: spellings[it.spelling].0,
    forms: if it.is_wide { [form(20, joins: [(4, 4, 8)]), form(30)] } else { [form(10)] },
    link: it.link,
    is_measured: it.is_measured,
    centers_line: it.link == :line_end and it.is_wide,
  })

  var panel = Panel(before)
  for i, word in before {
    line = Line { first: i, settings: [Setting.unstretched(word, 0)] }
    if drawn[i].is_locked and is_sound(before, line) { panel.lock(line) }
  }

  index = each(0..6)
  if not before[index].is_measured { return }
  var expected = copy before, counts = Copied {}
  for i, it in drawn {
    if spellings[it.spelling].1 != spellings[drawn[index].spelling].1 { continue }
    if it.is_measured and it.is_wide == drawn[index].is_wide { continue }
    if panel.is_locked(i) {
      counts.locked += 1
      continue
    }

    (expected[i].forms, expected[i].is_measured) = (before[index].forms, true)
    counts.changed += 1
  }

  expect panel.use_for_like_words(index) == counts
  expect panel.words == expected
}
