import unicode

test "vowel marks stay with their letters" {
  expect letters("قَلَمٌ") == ["قَ", "لَ", "مٌ"]
  expect join_places("قَلَمٌ") == [1, 2]
}

test "there's no join after a letter that only joins backward" {
  expect join_places("دولت") == [3]
  expect join_places("ورد") == []
}

test "lam and alif can't be pulled apart" { expect join_places("سلام") == [1] }

test "Ottoman letters join, and a non-joiner or a hamza stops them" {
  expect join_places("ایچنده") == [2, 3, 4]
  expect join_places("نامه\u{200c}سی") == [1, 3, 5]
  expect join_places("شيء") == [1]
}

test "there's no join after the marked waws of Ottoman dictionaries" {
  expect join_places(each("قۉل", "قۏل", "قۅل")) == [1]
}

// Unicode has a character for each shape of most letters. One that joins both ways has four shapes,
// and one that only joins backward has two.
test "a letter joins the next one just when it has a shape for doing so" {
  var shapes = Map<Text, Int>()
  for code in 0xfb50..=0xfef4 {
    letter = unicode.nfkc("{Char.of(code) else panic("not a character")}")
    if 0xfc00 <= code < 0xfe80 { continue }  // These are ligatures and marks.
    if letter.char_count() == 1 { shapes.get_or_insert(letter, 0) += 1 }
  }

  // Noon ghunna joins both ways, though it was only given two shapes.
  shapes["ں"] = 4
  expect shapes.count((_, count) => count == 2) == 27
  for letter, count in shapes {
    if count > 1 {
      expect join_places("ب{letter}ب") == if count == 4 { [1, 2][..] } else { [1][..] }
    }
  }
}

test "digits, punctuation and other scripts have no joins" {
  expect join_places(each("kalem", "١٤٤٨", "ب،", "")) == []
}

test "a width is guessed from the shapes of the letters" {
  expect guess_width("بب") == 8 + 20
  expect guess_position("بب", 1, 56) == 16
}

expect without_stretches("قـــلم") == "قلم"
expect show_join("قلم", 2) == "لــم"

const seats: List<Char> = ['ب', 'ل', 'ا', 'ي', '\u{640}']
const marks: List<Text> = ["", "", "\u{64e}", "\u{654}\u{64b}", "\u{670}", "\u{6e7}"]

test "only a tatweel that carries nothing is dropped, and one that stays moves no join" (
  choices: List<(u8, u8)>,
) {
  parts = choices.map(((seat, mark)) => (seats[seat % seats.size], marks[mark % marks.size]))
  spelled = parts.map(((seat, mark)) => "{seat}{mark}")
  tidied = without_stretches("ق{spelled.join("")}")
  expect tidied == "ق{spelled.filter(part => part != tatweel).join("")}"

  seated = parts.filter(it => it.0 != '\u{640}').map(((seat, mark)) => {
    if mark.starts_with("\u{654}") {
      unicode.compose_chars(seat, '\u{654}') else seat
    } else {
      seat
    }
  })

  bare = "ق{seated.map(it => "{it}").join("")}"
  expect skeleton(tidied) == bare and join_places(tidied) == join_places(bare)
}

test "a presentation form becomes its plain letters and marks" {
  (pasted, spelled) = each(
    ("\u{fed7}\u{fee0}\u{fee2}", "قلم"),
    ("\u{fef5}", "ل\u{622}"),
    ("\u{fb7c}\u{fbff}", "چی"),
    ("\u{fdf2}", "الله"),
    ("\u{fe91}\u{fe77}\u{feae}", "ب\u{64e}ر"),
    ("\u{fead}\u{fe8f}\u{fc61}", "رب\u{64f}\u{651}"),
  )
  expect plain(pasted) == spelled
}

test "a sign for a whole phrase stays, and so does all that's no Arabic presentation form" {
  text = each("ﷺ", "ﷻ", "﷽", "\u{fd47}", "﴾﴿", "ﬁ½²…", "\u{fb4f}", "\u{675}", "ب\u{651}\u{64e}")
  expect plain(text) == text
}

test "no stretch is offered beside the high hamza that one presentation form is spelled with" {
  expect join_places(plain("ب\u{fbdd}ب")) == [1]
}

// The last two are ones that Unicode itself wouldn't look past.
const vowel_marks: List<Text> = ["", "\u{64e}", "\u{651}\u{650}", "\u{670}", "\u{657}", "\u{6e1}"]

test "any letter with any mark is the one character that Unicode has for both, or else itself" {
  vowel = each(vowel_marks)
  for letter in arabic_characters().filter(unicode.is_letter) {
    if "{letter}" == tatweel { continue }
    for mark in arabic_characters().filter(is_visible_mark) {
      meant = "ب{unicode.compose_chars(letter, mark) else letter}ب"
      for typed in ["ب{letter}{vowel}{mark}ب", "ب{letter}{mark}{vowel}ب"] {
        expect skeleton(typed) == meant
      }

      // On a tatweel, a mark has no letter for a seat.
      expect skeleton("ب{letter}{vowel}{tatweel}{mark}ب") == "ب{letter}ب"
    }
  }
}

test "a letter has the same joins and guessed width, whether it's one character or two" {
  for letter in arabic_characters() {
    (whole, parted) = ("ل{letter}ب", "ل{unicode.nfd("{letter}")}ب")
    expect join_places(parted) == join_places(whole) and guess_width(parted) == guess_width(whole)
  }
}

test "a letter takes one hamza or madda, and any other is a mark" {
  expect skeleton("\u{627}\u{654}\u{653}") == "\u{623}" and skeleton("\u{623}\u{653}") == "\u{623}"
  expect skeleton("\u{648}\u{653}\u{654}") == "\u{624}"
}

fn arabic_characters() -> List<Char> {
  List.filled_by(0x100, i => Char.of(0x600 + i) else panic("not a character"))
}
