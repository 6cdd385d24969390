import ./line { Setting }
import ./samples { word }

fn plain_line(first: Size, count: Size) -> Line {
  Line { first, settings: List.filled(count, Setting { form: 0, stretches: [] }) }
}

// Five words, of which the second and third are a locked line.
fn sample() -> Panel {
  var panel = Panel(List.filled(5, word(10)))
  panel.lock(plain_line(1, 2))
  panel
}

test "a locked line's words can't be changed until it's unlocked" {
  var panel = sample()
  panel.change_word(3, :add_form)
  expect panel.change_word(2, :add_form) fails Conflict.locked
  panel.unlock(2)
  panel.change_word(2, :add_form)
  expect panel.words.map(it => it.forms.size) == [1, 1, 2, 2, 1]
}

test "nothing can be tied across a locked line's ends, or broken inside it" {
  var panel = sample()
  expect panel.set_link(each(0, 2), :tied) fails Conflict.locked
  expect panel.set_link(1, :line_end) fails Conflict.locked
  panel.set_link(1, :tied)
  panel.set_link(2, :line_end)
}

test "a line that overlaps a lock, or splits a phrase, can't be locked" {
  var panel = sample()
  expect panel.lock(plain_line(2, 2)) fails Conflict.out_of_date
  panel.set_link(3, :tied)
  expect panel.lock(plain_line(3, 1)) fails Conflict.out_of_date
  panel.lock(plain_line(3, 2))
  expect panel.locks.size == 2
}

test "locking a line twice leaves one lock" {
  var panel = sample()
  panel.lock(plain_line(1, 2))
  expect panel == sample()
}

fn marks(panel: Panel) -> List<Bool> { panel.words.map(word => word.centers_line) }

test "only the last word, or one with Always break, can center its line" {
  var panel = Panel([word(10), word(10, link: :line_end), word(10)])
  expect panel.set_centered(each(0, 3), true) fails Conflict.out_of_date
  panel.set_centered(1, true)
  panel.set_centered(2, true)
  expect marks(panel) == [false, true, true]
  panel.set_link(1, each(Link.open, Link.tied))
  panel.set_link(1, :line_end)
  expect marks(panel) == [false, false, true]
}

test "centering can't be switched on a locked line, even by taking away its break" {
  var panel = Panel([word(10), word(10, link: :line_end), word(10)])
  is_centered = each(true, false)
  panel.set_centered(1, is_centered)
  panel.lock(plain_line(0, 2))
  expect panel.set_centered(1, not is_centered) fails Conflict.locked
  if is_centered { expect panel.set_link(1, :open) fails Conflict.locked }
}
