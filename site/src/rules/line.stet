// One line of a panel: which words are on it, how each may be written, and how wide that makes it.
// Widths are in quarters of a dot.
import ./dots { Length }
import ./pen { Ruler, keeps_to_range }
import ./words { Word }

// How one word is written. It has a stretch for each of the form's joins, which is 0 for a join
// that's left as it is.
pub data Setting { form: Size, stretches: List<Length> }

// One of a word's forms, with nothing stretched.
pub fn Setting.unstretched(word: Word, form: Size) -> Setting {
  Setting { form, stretches: List.filled(word.forms[form].joins.size, 0) }
}

// A run of words that begins at the word whose index is `first`. Its gaps share `ease` among
// them, on top of the usual gap.
pub data Line { first: Size, settings: List<Setting>, ease: Int = 0 }

pub fn Line.end(self) -> Int { @first + @settings.size }

pub fn Line.has(self, word: Int) -> Bool { @first <= word < @end() }

pub fn Line.is_centered(self, words: [Word]) -> Bool {
  words.get(@end() - 1)?.centers_line else false
}

// Whether this is one of the word's own forms, with every stretch inside its join's range.
pub fn Setting.is_permitted(self, word: Word) -> Bool {
  @form < word.forms.size
    and @stretches.size == word.forms[@form].joins.size
    and every j in 0..@stretches.size { word.forms[@form].joins[j].permits(@stretches[j]) }
}

pub fn Line.is_permitted(self, words: [Word]) -> Bool {
  @first < @end() <= words.size
    and every i in 0..@settings.size { @settings[i].is_permitted(words[@first + i]) }
}

pub spec fn count_stretches(settings: [Setting]) -> Int {
  settings.sum(setting => setting.stretches.count(length => length > 0))
}

pub spec fn keep_to_limit(settings: [Setting], ruler: Ruler) -> Bool {
  limit = ruler.most_stretches else return true
  count_stretches(settings) <= limit
}

// Whether the line keeps to what she has set for every line.
pub spec fn is_obedient(line: Line, ruler: Ruler) -> Bool {
  keep_to_limit(line.settings, ruler) and keeps_to_range(line.ease, line.settings.size - 1, ruler)
}

pub fn Line.is_within_limit(self, ruler: Ruler) -> Bool {
  claim result == keep_to_limit(@settings, ruler)

  limit = ruler.most_stretches else return true
  @settings.sum(setting => setting.stretches.count(length => length > 0)) <= limit
}

pub fn Line.obeys(self, ruler: Ruler) -> Bool {
  claim result == is_obedient(self, ruler)

  gaps = @settings.size - 1
  @is_within_limit(ruler) and ruler.least_ease(gaps) <= @ease <= ruler.most_ease(gaps)
}

pub spec fn are_permitted(settings: [Setting], words: [Word]) -> Bool {
  settings.size == words.size and every i in 0..words.size { settings[i].is_permitted(words[i]) }
}

pub spec fn word_width(word: Word, setting: Setting) -> Int {
  (word.forms.get(setting.form)?.width else 0) + setting.stretches.sum(it => Int(it))
}

pub fn Setting.width(self, word: Word) -> Int {
  claim result == word_width(word, self)

  word.forms[@form].width + @stretches.sum(it => Int(it))
}

// How wide the first `count` words are in these settings, with the gaps between them.
pub spec fn width_of(words: [Word], settings: [Setting], gap: Int, count: Int) -> Int {
  decreases count

  if count <= 0 or count > words.size or count > settings.size { return -gap }
  width_of(words, settings, gap, count - 1)
    + gap
    + word_width(words[count - 1], settings[count - 1])
}

pub proof fn same_width(
  a: [Word],
  in_a: [Setting],
  b: [Word],
  in_b: [Setting],
  gap: Int,
  count: Int,
) {
  require a.size == in_a.size == b.size == in_b.size
  require every i in 0..a.size { word_width(a[i], in_a[i]) == word_width(b[i], in_b[i]) }
  claim width_of(a, in_a, gap, count) == width_of(b, in_b, gap, count)
}

// How wide a line is, from the start of its first word to the end of its last. `own` has its words.
pub spec fn line_width(line: Line, own: [Word], ruler: Ruler) -> Int {
  width_of(own, line.settings, ruler.gap, own.size) + line.ease
}

pub fn Line.width(self, words: [Word], ruler: Ruler) -> Int {
  require @is_permitted(words)
  claim result == line_width(self, words[@first..@end()], ruler)

  var width = -ruler.gap
  for i, setting in @settings {
    invariant width == width_of(words[@first..@end()], @settings, ruler.gap, i)

    width += ruler.gap + setting.width(words[@first + i])
  }

  width + @ease
}

pub spec fn narrowest_form(word: Word) -> Int {
  word.forms.map(form => Int(form.width)).min() else 0
}

// How wide these words are in their narrowest forms, with nothing stretched.
pub spec fn least_width(words: [Word], gap: Int) -> Int {
  words.sum(word => narrowest_form(word) + gap) - gap
}

// Whether these words make a centered line.
pub fn are_centered(words: [Word]) -> Bool { words.last()?.centers_line else false }
