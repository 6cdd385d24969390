import random { Rng }
import unicode
import ../examples { Example }
import ./line { Setting }
import ./plan { Plan }
import ./words { Form, Join }

fn retyped(panel: Panel, text: Str) -> Panel { retype(panel, read(text)) else panic("too long") }

// The words are 11, 12, 13 and 14 wide. The first two are tied, and the last two are a locked line.
fn sample() -> Panel {
  var panel = retyped(Panel([]), "قلم حسن كتاب خط")
  for i in 0..4 { panel.change_word(i, :change_form(0, :set_width(11 + i))) }
  panel.set_link(0, :tied)
  panel.lock(Line { first: 2, settings: List.filled(2, Setting { form: 0, stretches: [] }) })
  panel
}

fn measured(panel: Panel) -> List<Int> {
  panel.words.map(word => if word.is_measured { Int(word.forms[0].width) } else { 0 })
}

test "spaces, blank lines, direction marks and typed stretches are tidied away" {
  words = retyped(Panel([]), "\n قـــلم\u{a0}\u{200f} حسن \r\n\n ــ خط\n").words
  expect text_of(words) == "قلم حسن\nخط"
  expect words.map(word => word.link) == [:open, :line_end, :open]
}

test "a hamza that's written between two letters isn't moved onto one of them" {
  expect read("شَيْ\u{640}\u{654}\u{64b}ا")[0].text == "شَيْ\u{640}\u{654}\u{64b}ا"
}

test "the same text changes nothing" {
  expect retyped(sample(), text_of(sample().words)) == sample()
}

test "a word that's added in front moves the tie and the lock along" {
  panel = retyped(sample(), "نون قَلَم حسن كتاب خط")
  expect measured(panel) == [0, 11, 12, 13, 14] and panel.words[1].text == "قَلَم"
  expect panel.words[1].link == :tied and panel.locks.map(lock => lock.line.first) == [3]
  expect losses(sample(), panel) == Losses { measured_words: 0, ties: 0, locks: 0 }
}

test "a word that's moved or repeated keeps its measurements" {
  expect measured(retyped(sample(), "خط قلم حسن كتاب قلم")) == [14, 11, 12, 13, 11]
}

test "a new word takes the measurements of a like word that has been measured" {
  var panel = retyped(Panel([]), "خط قلم خط")
  panel.change_word(2, :change_form(0, :set_width(9)))
  expect measured(retyped(panel, "خط قلم خط خط")) == [0, 0, 9, 9]
}

test "a saved join between letters that don't join stays on its own word, and goes to no other" {
  joins = [1, 3].map(place => Join { place, at: 4 * place, least: 4, most: 8 })
  word = Word { text: "دولت", forms: [Form { name: "Usual", width: 30, joins }] }
  expect retyped(Panel([word]), "دولت دولت").words.map(it => it.forms[0].joins)
    == [joins, [joins[1]]]
}

// The prayer has رب twice, and each is tied to the word after it.
test "a word that the text has twice keeps its own measurements and its own tie" {
  var panel = Example.prayer.panel()
  panel.change_word(4, :change_form(0, :set_width(40)))
  (opening, close) = (panel.words[..4], panel.words[4..])
  expect retyped(panel, "رب تمم بالخير").words == close
  expect retyped(panel, "رب تمم بالخير رب يسر ولا تعسر").words == close + opening
  expect retyped(panel, "رب اغفر {text_of(panel.words)}").words[2..] == panel.words
}

test "a locked line is kept, though its first word also ends a longer run of words that were cut" {
  var panel = retyped(Panel([]), "نون في من رب حسن رب قلم")
  panel.lock(Line { first: 5, settings: List.filled(2, Setting { form: 0, stretches: [] }) })
  expect retyped(panel, "في من رب قلم").locks.map(lock => lock.line.first) == [2]
}

test "a tie or a lock goes when its words are parted" {
  panel = retyped(sample(), each("قلم نون حسن كتاب نون خط", "قلم\nحسن كتاب\nخط"))
  expect losses(sample(), panel) == Losses { measured_words: 0, ties: 1, locks: 1 }
  expect losses(sample(), retyped(sample(), "قلم كتاب"))
    == Losses { measured_words: 2, ties: 1, locks: 1 }
}

test "she's warned of dropping a word's own width, though another like it stays" {
  var panel = Example.prayer.panel()
  panel.change_word(4, :change_form(0, :set_width(40)))
  expect losses(panel, retyped(panel, "رب يسر ولا تعسر تمم بالخير")).measured_words == 1
}

test "she's warned of dropping a word's joins, though its width is still a guess" {
  var panel = retyped(Panel([]), "قلم خط نون")
  panel.change_word(0, :change_form(0, :permit(1)))
  expect losses(panel, retyped(panel, "خط")).measured_words == 1
}

const common_words: List<Text> = ["رب", "في", "من"]

fn draw_common(edit rng: Rng) -> List<Text> {
  List.filled_by(rng.below(3), _ => common_words[rng.below(common_words.size)])
}

type Bond = loose | phrase | locked_line
data Verse { words: List<Word>, bond: Bond }

// Verses share their common words, but no two have the same widths. Each has a word of its own too,
// and a loose one has one at each end, so there's just one way to read any edit that keeps it
// whole.
fn draw_verse(edit rng: Rng, number: Int) -> Verse {
  bond = Bond.all[rng.below(Bond.all.size)]
  own: List<Text> = ["قلم{number}"]
  texts = if bond == :loose {
    own + draw_common(edit rng) + ["خط{number}"]
  } else {
    draw_common(edit rng) + own + draw_common(edit rng)
  }

  words = List.filled_by(texts.size, i => Word {
    text: texts[i],
    forms: [Form { name: "Usual", width: 10 * number + i + 1 }],
    link: if bond == :phrase and i + 1 < texts.size { :tied } else { :open },
    is_measured: true,
  })

  Verse { words, bond }
}

fn Verse.line(self, first: Size) -> Line {
  Line { first, settings: @words.map(word => Setting.unstretched(word, 0)) }
}

test "a verse keeps its measurements, ties and lock, whatever is cut, moved or added" (seed: u32) {
  var rng = random.new(seed)
  verses = List.filled_by(1 + rng.below(8), number => draw_verse(edit rng, number))
  var panel = Panel(verses.flat_map(verse => verse.words))
  for i, verse in verses {
    if verse.bond == :locked_line { panel.lock(verse.line(verses[..i].sum(it => it.words.size))) }
  }

  var kept = verses.filter(_ => rng.chance(0.7))
  if rng.chance(0.5) { rng.shuffle(edit kept) }
  var texts = List<Text>(), firsts = List<Size>()
  for verse in kept {
    if rng.chance(0.3) { texts.append(draw_common(edit rng)) }
    firsts.push(texts.size)
    texts.append(verse.words.map(word => word.text))
  }

  edited = retyped(panel, texts.join(" "))
  expect edited.locks.size == kept.count(verse => verse.bond == :locked_line)
  for i, verse in kept {
    expect edited.words[firsts[i]..firsts[i] + verse.words.size] == verse.words
    if verse.bond == :locked_line {
      expect edited.lock_at(firsts[i])?.line == verse.line(firsts[i])
    }
  }
}

// The shortest are one letter long, and the last has a non-joiner inside it.
const vocabulary: List<Text> = ["و", "بِ", "قَلَم", "خط", "١٤٤٨", "۝", "نامه\u{200c}سی"]
const separators: List<Text> = [" ", "  ", "\t", "\u{a0}", " \u{200f}", "\n", "\r\n\n"]

test "every word that's typed is in the plan once, and in its order" (choices: List<(u8, u8)>) {
  typed = choices[..min(choices.size, 400)].map(((word, separator)) => {
    (vocabulary[word % vocabulary.size], separators[separator % separators.size])
  })

  plan = Plan.of(retyped(sample(), typed.map(((word, separator)) => word + separator).join("")))
  drawn = plan.rows.flat_map(row => row.blocks.map(block => plan.words[block.word].text))
  expect drawn == typed.map(it => it.0)
  for i in 1..typed.size {
    expect (plan.words[i - 1].link == :line_end) == typed[i - 1].1.contains("\n")
  }
}

test "any text reads back as the words that it was read as" (text: Text) {
  typed = read(text)
  again = retype(sample(), typed).map(panel => read(text_of(panel.words)))
  expect again == if typed.size <= 400 { some(typed) } else { none }
}

// Every character of the two blocks, but for the byte order mark.
fn presentation_forms() -> List<Text> {
  var found = List<Text>()
  for (first, last) in [(0xfb50, 0xfdff), (0xfe70, 0xfefe)] {
    for code in first..=last { found.push("{Char.of(code) else panic("not a character")}") }
  }

  found
}

fn is_mark_first(text: Str) -> Bool { unicode.mark_category(text.char_list()[0]) is not none }

test "a presentation form parts words just as its plain spelling does, wherever in one it stands" {
  for form in presentation_forms() {
    spelled = script.plain(form)
    typed = read("1 {form} 2{form}\n{form}3 4{form}5")
    opening: List<Text> = if is_mark_first(spelled) { ["1{spelled}"] } else { ["1", spelled] }
    expect typed.map(it => it.text) == opening + ["2{spelled}", "{spelled}3", "4{spelled}5"]
    expect typed.map(it => it.ends_line) == opening.map(_ => false) + [true, false, false]
    expect spelled == unicode.nfkc(spelled) or form == "ﷺ" or form == "ﷻ"
  }
}

test "a join stays between its own two letters when its word is made plain" {
  // The ligature was one letter and becomes two, and the mark was a letter and becomes none.
  (saved, place, spelled, plain_place) =
    each(("ا\u{fef9}سلام", 3, "الإسلام", 4), ("ر\u{fe76}حم", 3, "رَحم", 2))
  join = Join { place, at: 20, least: 4, most: 8 }
  word = Word { text: saved, forms: [Form { name: "Usual", width: 40, joins: [join] }] }
  edited = retyped(Panel([word]), saved).words[0]
  expect edited.text == spelled and edited.forms[0].joins == [Join { ..join, place: plain_place }]
}

test "she's warned of losing a word that a file gave a join before a mark" {
  join = Join { place: 1, at: 20, least: 4, most: 8 }
  word = Word { text: "ب\u{fe76}", forms: [Form { name: "Usual", width: 40, joins: [join] }] }
  expect losses(Panel([word]), retyped(Panel([word]), word.text)).measured_words == 1
}

// A word of plain letters and presentation forms, with every join that the page would offer.
fn draw_pasted(edit rng: Rng, forms: [Text]) -> Word {
  parts: List<Text> = ["ب", "س", "م", "\u{fe76}", "\u{fefc}", forms[rng.below(forms.size)]]
  text = List.filled_by(1 + rng.below(6), _ => parts[rng.below(parts.size)]).join("")
  var word = Word(text).after(:change_form(0, :set_width(20 + rng.below(40))))
  for place in script.join_places(text) { word = word.after(:change_form(0, :permit(place))) }
  Word { ..word, link: if rng.chance(0.3) { :tied } else { :open } }
}

test "accepting a saved panel's text makes it plain, and keeps all of her work" (seed: u32) {
  var rng = random.new(seed)
  forms = presentation_forms()
  var words = List.filled_by(rng.below(12), _ => draw_pasted(edit rng, forms))

  // Only a new line keeps a mark from the word before it.
  for i in 1..words.size {
    if is_mark_first(script.plain(words[i].text)) { words[i - 1].link = :line_end }
  }

  var panel = Panel(words + [Word("خط")])
  for row in Plan.of(panel).rows {
    if rng.chance(0.5) { panel.lock(row.line) }
  }

  edited = retyped(panel, text_of(panel.words))
  expect losses(panel, edited) == Losses { measured_words: 0, ties: 0, locks: 0 }
  expect edited.locks == panel.locks
  for i, word in words {
    (now, form) = (edited.words[i], word.forms[0])
    expect now.text == script.plain(word.text) and now.forms[0].width == form.width
    expect now.forms[0].joins.map(
      it => (it.at, script.skeleton(script.show_join(now.text, it.place)))
    ) == form.joins.map(it => (it.at, script.skeleton(script.show_join(word.text, it.place))))
  }
}

test "a panel takes 400 words, and no more" {
  expect retype(sample(), read("خط\n".repeat(400)))?.words.size == 400
  expect retype(sample(), read("خط\n".repeat(401))) is none
}

// The heading and the last line are centered.
fn centered_sample() -> Panel {
  var panel = retyped(Panel([]), "قلم حسن\nكتاب خط")
  for last in [1, 3] { panel.set_centered(last, true) }
  panel
}

test "a word centers its line for as long as it ends the text or has Always break" {
  (text, marked, dropped) = each(
    ("قلم حسن\nكتاب خط", "حسن خط", 0),
    ("نون قلم حَسَن\nكتاب نون خط", "حَسَن خط", 0),
    ("قلم حسن\nكتاب خط\nنون", "حسن خط", 0),
    ("كتاب خط\nقلم حسن", "خط حسن", 0),
    ("قلم حسن\nكتاب خط نون", "حسن", 1),
    ("قلم حسن كتاب خط", "خط", 1),
    ("قلم\nكتاب", "", 2),
    ("قلم حسن\nكتاب خط\nحسن", "حسن خط", 0),
    ("قلم حسن\nكتاب خط نون خط", "حسن", 1),
  )
  panel = retyped(centered_sample(), text)
  expect panel.words.filter(it => it.centers_line).map(it => it.text).join(" ") == marked
  expect losses(centered_sample(), panel).centered_lines == dropped
}

test "a locked line that would stop being centered is unlocked" {
  var panel = centered_sample()
  panel.lock(Line { first: 2, settings: List.filled(2, Setting { form: 0, stretches: [] }) })
  expect retyped(panel, "قلم حسن\nكتاب خط\nنون").locks == panel.locks
  expect losses(panel, retyped(panel, "قلم حسن\nكتاب خط نون"))
    == Losses { measured_words: 0, ties: 0, locks: 1, centered_lines: 1 }
}

type Kind = letter | mark | space | unseen | tatweel | new_line

// What a text may be pasted with. The signs are read as letters are, and the last mark is a
// presentation form.
table characters(kind: Kind) -> Str {
  :letter   => "بار۝۞۩"
  :mark     => "\u{64e}\u{654}\u{670}\u{6d6}\u{6db}\u{6e2}\u{8f0}\u{301}\u{fe76}"
  :space    => " \t\u{a0}\u{1680}\u{2003}\u{2009}\u{200a}\u{2028}\u{202f}\u{205f}\u{3000}"
  :unseen   => "\u{34f}\u{200b}\u{200d}\u{200f}\u{2060}"
  :tatweel  => "ـ"
  :new_line => "\n"
}

fn seen(text: Str) -> Text {
  text.char_list().filter(c => not unicode.is_default_ignorable(c)).map(c => "{c}").join("")
}

test "a word ends at a new line, or at spaces that no mark follows, and nowhere else" (
  choices: List<(Kind, u8)>,
) {
  pasted = choices[..min(choices.size, 400)].map(((kind, choice)) => {
    among = characters(kind).char_list()
    (kind, "{among[choice % among.size]}")
  })

  var expected = List<Text>(), has_ended = true
  for i, (kind, character) in pasted {
    is_before_mark = pasted[i + 1..].first_where(it => it.0 is not :space | :unseen)?.0 == :mark
    if kind == :new_line or (kind == :space and not is_before_mark) { has_ended = true }
    if kind is :letter | :mark or (kind == :tatweel and is_before_mark) {
      if has_ended { expected.push("") }
      expected[expected.size - 1].add(script.plain(character))
      has_ended = false
    }
  }

  typed = read(pasted.map(it => it.1).join(""))
  expect typed.map(it => seen(it.text)) == expected

  // No mark is parted from a word on its line, and accepting the text again changes nothing.
  for i in 1..typed.size {
    expect typed[i - 1].ends_line or not is_mark_first(typed[i].text)
  }

  expect retype(Panel([]), typed).map(panel => read(text_of(panel.words))) == typed
}
