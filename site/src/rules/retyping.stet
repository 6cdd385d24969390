// Changes a panel's text, and keeps as much as it can of the work that has been done on it.
import unicode
import ./line { Line }
import ./matching { find_sources }
import ./panel { Lock, Panel, max_words }
import ./script
import ./words { Form, Link, Word }

// The text as she would type it, with a new line wherever a break is set.
pub fn text_of(words: [Word]) -> Text {
  words.map(word => "{word.text}{if word.link == :line_end { "\n" } else { " " }}").join("").trim()
}

pub data Typed { text: Text, ends_line: Bool }

// The skeleton that it will have as a Word. `read` has made its letters plain already.
fn Typed.skeleton(self) -> Text { script.skeleton(@text) }

fn Typed.link(self) -> Link {
  if @ends_line { :line_end } else { :open }
}

pub fn read(text: Str) -> List<Typed> {
  var found = List<Typed>()
  for pasted in script.plain(text).lines() {
    line = script.without_stretches(script.without_spaces_before_marks(pasted))

    // A pasted text often has direction marks between its words, which aren't words themselves.
    for word in unicode.words(line) {
      visible = unicode.trim_where(word, unicode.is_default_ignorable)
      if not visible.is_empty() { found.push(Typed { text: visible, ends_line: false }) }
    }

    if not found.is_empty() { found[found.size - 1].ends_line = true }
  }

  if not found.is_empty() { found[found.size - 1].ends_line = false }
  found
}

// A word keeps its measurements if the old text had it anywhere, whatever its vowel marks, and even
// in presentation forms. A tie or a lock goes along with its words, if they still follow each
// other, and a word goes on centering its line if it's still sure to end one. Returns none if there
// are too many words.
pub fn retype(panel: Panel, typed: [Typed]) -> Panel? {
  claim (result is none) == (typed.size > max_words)
  claim if result is some(retyped) { retyped.words.map(it => it.text) == typed.map(it => it.text) }

  // The pen stays, and a lock may only be moved along or dropped.
  claim if result is some(retyped) {
    retyped.pen == panel.pen and every lock in retyped.locks {
      any earlier in panel.locks { is_moved(lock, earlier) }
    }
  }

  // A stretch between letters that don't join is only ever on a word that had one.
  claim if result is some(retyped) {
    every word in retyped.words {
      not word.has_stray_join() or any earlier in panel.words {
        earlier.has_stray_join() and word.forms == earlier.plain().forms
      }
    }
  }

  if typed.size > max_words { return none }
  before = panel.words.map(word => word.skeleton())
  after = typed.map(word => word.skeleton())

  // A word's source is the word of the old text that it still is. One with none has been added.
  sources = find_sources(panel, before, after)
  words = List.filled_by(typed.size, i => match sources[i] {
    some(at) => kept_word(panel.words[at], typed[i], sequel_of(sources, i))
    none => added_word(typed[i], find_like_word(panel.words, before, after[i]))
  })

  var retyped = Panel(words, pen: panel.pen)
  for lock in panel.locks { carry_over(edit retyped, lock, panel.words, sources) }
  retyped
}

spec fn is_moved(lock: Lock, earlier: Lock) -> Bool {
  lock == Lock { ..earlier, line: Line { ..earlier.line, first: lock.line.first } }
}

// What comes after a kept word in the new text.
type Sequel = same_word | other_word | end_of_text

fn sequel_of(sources: [Size?], index: Size) -> Sequel {
  if index == sources.size - 1 { return :end_of_text }
  if are_in_a_row(sources, index, 2) { :same_word } else { :other_word }
}

fn kept_word(source: Word, typed: Typed, sequel: Sequel) -> Word {
  is_still_tied = source.link == :tied and sequel == :same_word and not typed.ends_line
  word = Word {
    ..source.plain(),
    text: typed.text,
    link: if is_still_tied { :tied } else { typed.link() },
    centers_line: source.centers_line and (typed.ends_line or sequel == :end_of_text),
  }

  // It keeps its own stray joins, which its locked line may need, but a new spelling gives it none.
  if source.has_stray_join() { word } else { word.without_stray_joins() }
}

// It takes the measurements of any like word, but not its stray joins, its tie or its centering.
fn added_word(typed: Typed, like: read Word?) -> Word {
  measurements = like?.plain() else Word(typed.text)
  word = Word { ..measurements, text: typed.text, link: typed.link(), centers_line: false }
  word.without_stray_joins()
}

// The first word with this skeleton that has been measured, or else the first that hasn't.
fn find_like_word(words: [Word], skeletons: [Text], skeleton: Str) -> read Word? {
  for i, word in words {
    if skeletons[i] == skeleton and word.is_measured { return word }
  }

  words[try skeletons.find_where(other => other == skeleton)]
}

fn carry_over(edit panel: Panel, lock: Lock, old_words: [Word], sources: [Size?]) {
  claim panel.words == old panel.words and panel.pen == old panel.pen
  claim every kept in panel.locks { (old panel.locks).has(kept) or is_moved(kept, lock) }

  first = sources.find(some(lock.line.first)) else return
  if not are_in_a_row(sources, first, lock.line.settings.size) { return }

  // A locked line can't stop being centered, so its lock goes with the mark.
  moved = Line { ..lock.line, first }
  if moved.is_centered(panel.words) != lock.line.is_centered(old_words) { return }

  // The lock is refused if a new break runs through it, and the line is then free again.
  panel.keep(Lock { ..lock, line: moved }) catch _ {}
}

// Whether the `count` words from `first` on were next to each other in the old text too.
fn are_in_a_row(sources: [Size?], first: Size, count: Size) -> Bool {
  start = sources[first] else return false
  first + count <= sources.size and every i in 0..count { sources[first + i] == some(start + i) }
}

// What a new text would cost her.
pub data Losses { measured_words: Int, ties: Int, locks: Int, centered_lines: Int = 0 }

pub fn losses(before: Panel, after: Panel) -> Losses {
  // She's warned just when something that she entered for a word is in no word of the new text.
  claim (result.measured_words > 0) == any word in before.words {
    word.has_entries() and not any other in after.words {
      other.skeleton() == word.skeleton()
        and other.plain().forms == word.plain().forms
        and other.is_measured == word.is_measured
    }
  }

  kept = Set.of(after.words.map(entries_of))
  Losses {
    measured_words: before.words.count(
      word => word.has_entries() and not kept.has(entries_of(word))
    ),
    ties: count_ties(before) - count_ties(after),
    locks: before.locks.size - after.locks.size,
    centered_lines: count_centered(before) - count_centered(after),
  }
}

fn entries_of(word: Word) -> (Text, List<Form>, Bool) {
  (word.skeleton(), word.plain().forms, word.is_measured)
}

fn count_ties(panel: Panel) -> Int { panel.words.count(word => word.link == :tied) }

fn count_centered(panel: Panel) -> Int { panel.words.count(word => word.centers_line) }
