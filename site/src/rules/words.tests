import random { Rng }

fn Word.usual(self, change: FormChange) -> Word { @after(:change_form(0, change)) }

fn pen_word() -> Word { Word("قلم").usual(:set_width(32)) }

test "a new word has a guessed width, and nothing to stretch" {
  word = Word("قلم")
  expect word.forms == [Form { name: "Usual", width: 30 }] and not word.is_measured
  expect pen_word().is_measured
}

test "joins are kept in the order of their letters" {
  word = pen_word().usual(:permit(2)).usual(:permit(1))
  expect word.forms[0].joins.map(join => (join.place, join.at)) == [(1, 11), (2, 19)]
  expect word.usual(:forbid(1)).forms[0].joins.map(join => join.place) == [2]
  expect word.usual(:move_join(2, 33)) fails :out_of_order

  entered = word.usual(:move_join(2, 19))
  expect entered.usual(:move_join(1, 20)) fails :out_of_order
  expect entered.usual(:set_width(18)) fails :too_narrow
}

// Each join's position in dots, with a sign before a guess.
fn Word.positions(self) -> List<Text> {
  @forms[0].joins.map(join => "{if join.is_guess { "≈" } else { "" }}{dots.text(join.at)}")
}

test "a guess follows the width, and an entered position stays" {
  word = Word("الرحيم").usual(:permit(5))
  expect word.positions() == ["≈11¾"]
  expect word.usual(:set_width(11 * 4)).positions() == ["≈8¾"]
  expect word.usual(:set_range(5, 4, 8)).usual(:set_width(20 * 4)).positions() == ["≈15¾"]
  expect word.usual(:move_join(5, 47)).usual(:set_width(20 * 4)).positions() == ["11¾"]
  expect word.usual(:move_join(5, 47)).usual(:permit(5)).positions() == ["11¾"]
}

test "a guess gives way to a position on either side of it" {
  word = Word("قلم").usual(:set_width(30)).usual(:permit(1)).usual(:permit(2))
  expect word.positions() == ["≈2¾", "≈4½"]
  expect word.usual(:move_join(1, 6 * 4)).positions() == ["6", "≈6"]
  expect word.usual(:move_join(2, 1 * 4)).positions() == ["≈1", "1"]
  expect word.usual(:move_join(1, 3 * 4)).positions() == ["3", "≈4½"]
}

test "a guessed width gives way to a position, and is still a guess" {
  word = Word("قلم").usual(:permit(1)).usual(:permit(2)).usual(:move_join(2, 15 * 4))
  expect word.forms[0].width == 15 * 4 and not word.is_measured
  expect word.positions() == ["≈5½", "15"]
}

// A form of مستقيم, whose five joins are each permitted or not, and entered or not.
fn draw_form(edit rng: Rng) -> (Word, Size) {
  var word = Word("مستقيم")
  if rng.chance(0.7) {
    word = word.usual(:set_width(1 + rng.below(80))).after(:add_form)
  }

  index: Size = rng.below(word.forms.size)
  for _ in 0..rng.below(12) {
    place: Size = 1 + rng.below(5)
    how: FormChange = if rng.chance(0.6) {
      :permit(place)
    } else {
      :move_join(place, rng.below(90))
    }

    word = word.after(:change_form(index, how)) catch _ { continue }
  }

  (word, index)
}

test "a new width leaves the guesses as if she had permitted those joins afterward" (seed: u32) {
  var rng = random.new(seed)
  (word, index) = draw_form(edit rng)
  resize: Change = :change_form(index, :set_width(1 + rng.below(120)))
  var guessed = word.forms[index].joins.filter(it => it.is_guess).map(it => it.place)
  rng.shuffle(edit guessed)

  var model = word
  for place in guessed { model = model.after(:change_form(index, :forbid(place))) }
  model = model.after(resize) catch _ {
    expect word.after(resize) fails :too_narrow
    return
  }

  for place in guessed { model = model.after(:change_form(index, :permit(place))) }
  expect word.after(resize) == model
}

test "a join is only permitted where the letters join" {
  expect Word("ورد").usual(:permit(each(1, 2))) fails :missing
}

test "a saved join between letters that don't join can be changed or removed, but not permitted" {
  join = Join { place: 1, at: 4, least: 4, most: 8 }
  forms: List<Form> = [Form { name: "Usual", width: 30, joins: [join] }]
  word = Word { text: "ورد", forms, is_measured: true }
  expect word.usual(:set_range(1, 4, 9)).usual(:set_width(40)).has_stray_join()
  expect word.usual(:forbid(1)).usual(:permit(1)) fails :missing
  expect word.after(:add_form).after(:change_form(1, :permit(1))) fails :missing
}

test "a range can't be empty" {
  word = pen_word().usual(:permit(1))
  expect word.usual(:set_range(1, 9, 8)) fails :bad_range
  expect word.usual(:set_range(1, 0, 8)) fails :bad_range
  join = word.usual(:set_range(1, 8, 9)).forms[0].joins[0]
  expect [0, 1, 7, 8, 9, 10].filter(stretch => join.permits(stretch)) == [0, 8, 9]
}

test "alternates get names of their own, and the usual form stays" {
  word = pen_word().after(:add_form).after(:add_form).after(:remove_form(1)).after(:add_form)
  expect word.forms.map(form => form.name) == ["Usual", "Alternate 2", "Alternate 1"]
  expect word.after(:remove_form(0)) fails :missing
  expect word.after(:change_form(1, :rename(" "))) fails :no_name
}

test "any changes are either made or refused" (changes: List<Change>) {
  var word = each(Word("مستقيم"), Word("مستقيم").usual(:set_width(60)))
  for change in changes {
    word = word.after(change) catch _ { continue }
  }

  expect word.text == "مستقيم"
}

test "a change to a form that has gone is refused" {
  expect pen_word().after(:change_form(1, :permit(1))) fails :missing
}

// A measured word that's 10 dots wide, whose joins start 1 dot in, 2 dots in and so on.
fn saved_word(text: Str, places: [Size]) -> Word {
  joins = List.filled_by(places.size, i => {
    Join { place: places[i], at: 4 * (i + 1), least: 4, most: 8 }
  })

  Word { text, forms: [Form { name: "Usual", width: 40, joins }], is_measured: true }
}

test "like words have the same letters, whatever their marks and however they were pasted" {
  expect Word(each("قَلَمٌ", "قلـٔم", "\u{fed7}\u{fee0}\u{fee2}")).skeleton() == Word("قلم").skeleton()
  expect Word(each("قلب", "ملق", "القلم", "قل\u{200c}م")).skeleton() != Word("قلم").skeleton()
}

test "a word takes all of a like word's measurements, and keeps the rest of itself" {
  like = pen_word()
    .usual(:permit(1))
    .usual(:permit(2))
    .usual(:move_join(2, 20))
    .after(:add_form)
    .after(:change_form(1, :permit(2)))
  word = Word { ..Word("قَلَمٌ").usual(:permit(2)), link: :line_end, centers_line: true }
  measured = word.measured_as(like)
  expect measured == Word { ..word, forms: like.forms, is_measured: true }
  expect measured.positions() == ["≈2¾", "5"]
  expect measured.measured_as(pen_word()).forms == [Form { name: "Usual", width: 32 }]
}

test "a join between letters that don't join is copied only to a form that has it too" {
  like = saved_word("وقلم", [1, 2])
  expect Word("وقلم").measured_as(like).forms[0].joins == like.forms[0].joins[1..]
  expect saved_word("وقلم", [1]).usual(:set_width(20)).measured_as(like) == like
  expect like.measured_as(saved_word("وقلم", [])).forms[0].joins.is_empty()
}

test "a copied join stays between its own two letters, in a word that was saved as pasted" {
  // The ligature is one letter that stands for two, and the mark is a letter that stands for none.
  (pasted, place, spelled, plain_place) =
    each(("ا\u{fef9}سلام", 3, "الإسلام", 4), ("ر\u{fe76}حمن", 3, "رحمن", 2))
  (saved, plain) = (saved_word(pasted, [place]), saved_word(spelled, [plain_place]))
  expect Word(spelled).measured_as(saved) == plain
  expect Word(pasted).measured_as(plain) == saved and Word(pasted).measured_as(saved) == saved
}

test "a pasted word gets no join inside a ligature, or beside a presentation form" {
  like = saved_word("الله", [2, 3])
  pasted = each("\u{fdf2}", "ا\u{fedf}\u{fee0}\u{feea}")
  expect Word(pasted).measured_as(like) == saved_word(pasted, [])
}

// The ways in which each part of بلاس might have been pasted.
const pasted_parts: List<List<Text>> = [
  ["ب", "بَ", "ب\u{fe76}", "\u{fe91}"],
  ["لا", "لَا", "ل\u{fe76}ا", "\u{fefc}"],
  ["س", "سَ", "س\u{fe76}", "\u{feb1}"],
]

// A word with joins anywhere, as a saved file may have them.
fn draw_spelling(edit rng: Rng) -> Word {
  text = (pasted_parts + pasted_parts).map(ways => ways[rng.below(ways.size)]).join("")
  var places = List<Size>()
  for place in 1..script.letters(text).size {
    is_before_mark = script.letters(text)[place] == "\u{fe76}"
    if not is_before_mark and rng.chance(0.5) { places.push(place) }
  }

  saved_word(text, places)
}

test "however two like words were pasted, a copied join is between the same letters" (seed: u32) {
  var rng = random.new(seed)
  (word, like) = (draw_spelling(edit rng), draw_spelling(edit rng))
  measured = word.measured_as(like)
  expect word.skeleton() == like.skeleton()
  expect measured.plain().forms[0].joins.all(join => like.plain().forms[0].joins.has(join))
  expect measured.measured_as(like) == measured and like.measured_as(like) == like
}
