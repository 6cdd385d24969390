// A word as the calligrapher describes it: its forms, and the joins in each that may be stretched.
import ./dots { Length }
import ./script

part words/edits, words/likeness

// A join that may be stretched, by anything from `least` to `most`. `place` is the number of
// letters before it, and `at` is its distance from the start of the unstretched word. That's a
// guess until she enters it. A join that was saved without `is_guess` counts as entered.
pub data Join { place: Size, at: Length, least: Length, most: Length, is_guess: Bool = false }
  where 0 < least <= most

// A join may always be left as it is.
pub fn Join.permits(self, stretch: Int) -> Bool { stretch == 0 or @least <= stretch <= @most }

pub type Width = Length where it > 0

// One way to write a word.
pub data Form { name: Text, width: Width, joins: List<Join> = [] } where are_in_order(joins, width)

fn are_in_order(joins: [Join], width: Int) -> Bool {
  joins.all(join => join.at <= width) and every i in 1..joins.size {
    joins[i - 1].place < joins[i].place and joins[i - 1].at <= joins[i].at
  }
}

pub fn Form.has_join(self, place: Size) -> Bool { @joins.any(join => join.place == place) }

// What may happen between a word and the next one.
pub table Link | label: Str {
  open         | "May break"
  tied         | "Keep together"
  line_end     | "Always break"
}

// The first form is the usual one, and the others are its alternates. With `centers_line`,
// whichever line ends with this word is centered.
pub data Word {
  text: Text,
  forms: List<Form>,
  link: Link = :open,
  is_measured: Bool = false,
  centers_line: Bool = false,
} where forms.size > 0 and joins_exist(text, forms)

// This doesn't ask which letters join, or correcting that would make saved panels unreadable.
// So a saved word may have a stray join, between letters that don't, but no change may add one.
fn joins_exist(text: Str, forms: [Form]) -> Bool {
  letters = script.letters(text).size
  forms.all(form => form.joins.all(join => 0 < join.place < letters))
}

pub spec fn adds_no_stray_join(word: Word, before: Word) -> Bool {
  word.text == before.text and every place: Size {
    script.join_places(word.text).has(place)
      or word.forms.count(it => it.has_join(place)) <= before.forms.count(it => it.has_join(place))
  }
}

pub fn Word.has_stray_join(self) -> Bool {
  @forms.any(form => form.joins.any(join => not script.join_places(@text).has(join.place)))
}

pub fn Word.without_stray_joins(self) -> Word {
  claim not result.has_stray_join() and result.text == @text

  forms = @forms.map(form => Form {
    ..form,
    joins: form.joins.filter(join => script.join_places(@text).has(join.place)),
  })

  Word { ..self, forms }
}

// A word that has just been typed. Its width is a guess, and nothing in it may be stretched.
pub fn Word.new(text: Str) -> Word {
  width = script.guess_width(text).clamp(1, dots.max_length)
  Word { text, forms: [Form { name: "Usual", width }] }
}

// Whether she has given it a width, an alternate or a join.
pub fn Word.has_entries(self) -> Bool {
  @is_measured or @forms.size > 1 or not @forms[0].joins.is_empty()
}

pub fn Word.has_guessed_width(self, form: Size) -> Bool { form == 0 and not @is_measured }

pub fn count_unmeasured(words: [Word]) -> Int { words.count(word => not word.is_measured) }

pub fn Word.narrowest(self) -> Int {
  @forms.map(form => Int(form.width)).min() else panic("every word has a form")
}

pub fn Word.widest(self) -> Int {
  @forms.map(form => Int(form.width)).max() else panic("every word has a form")
}

// That's 0 if it has no join.
pub fn Word.longest_stretch(self) -> Int {
  @forms.flat_map(form => form.joins.map(join => Int(join.most))).max() else 0
}

// The word with no other form but this one.
pub fn Word.in_form(self, index: Size) -> Word { Word { ..self, forms: [@forms[index]] } }
