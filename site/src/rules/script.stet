// What the page knows of Arabic script: where letters join, and roughly how wide they are.
import unicode

const tatweel = "ـ"
const non_joiner = "\u{200c}"

// Like the usual hamza, this joins on neither side.
const high_hamza = '\u{674}'

// These join the letter before them, and never the one after. They're Unicode's right-joining
// letters, of those that `takes_a_join` knows.
const final_letters = "آأؤإاةدذرزوٱٲٳٵٶٷڈډڊڋڌڍڎڏڐڑڒړڔڕږڗژڙۀۃۄۅۆۇۈۉۊۋۍۏےۓەݙݚݛݫݬݱݳݴݸݹ"
const alifs = "اآأإٱ"

// Splits a word into its letters, each with its vowel marks, and any tatweel that carries them.
pub fn letters(word: Str) -> List<Text> {
  var found = List<Text>()
  for c in word.chars {
    is_attached = is_visible_mark(c) or unicode.is_default_ignorable(c) or "{c}" == tatweel
    if is_attached and not found.is_empty() {
      found[found.size - 1].push_char(c)
    } else {
      found.push("{c}")
    }
  }

  found
}

fn is_visible_mark(c: Char) -> Bool {
  unicode.mark_category(c) is not none and not unicode.is_default_ignorable(c)
}

// A stretch that's typed into the text is dropped, since stretching is the planner's job. A tatweel
// that carries a mark, such as a hamza with no seat, is part of the spelling and stays.
pub fn without_stretches(text: Str) -> Text {
  var kept = ""
  for i, part in text.split_text(tatweel) {
    if i > 0 and begins_with_mark(part) { kept.add(tatweel) }
    kept.add(part)
  }

  kept
}

fn begins_with_mark(text: Str) -> Bool {
  is_visible_mark(base(unicode.trim_where(text, unicode.is_default_ignorable)))
}

// Some texts seat a mark on a space, but it belongs on the letter before it. What can't be seen,
// such as a direction mark, doesn't keep the two apart.
pub fn without_spaces_before_marks(line: Str) -> Text {
  var kept = List<Text>(), is_before_mark = false
  for c in reverse line.char_list() {
    is_space = unicode.trim("{c}").is_empty()
    if not is_space and not unicode.is_default_ignorable(c) { is_before_mark = is_visible_mark(c) }
    if not (is_space and is_before_mark) { kept.push("{c}") }
  }

  kept.reversed().join("")
}

// Turns Unicode's Arabic presentation forms, which a PDF often has, into plain letters and marks.
pub fn plain(text: Str) -> Text {
  // Few words have any, and each of a panel's is asked several times for every key that she types.
  if not text.chars.any(c => plain_spellings.has(c)) { return text }
  text.char_list().map(c => plain_spellings.get(c) else "{c}").join("")
}

// This is worked out when the page is built, so that it needn't download all of Unicode's tables.
const plain_spellings: Map<Char, Text> = find_plain_spellings()

fn find_plain_spellings() -> Map<Char, Text> {
  var found = Map<Char, Text>()
  for (first, last) in [(0xfb50, 0xfdff), (0xfe70, 0xfefc)] {
    for code in first..=last {
      form = Char.of(code) else panic("each of these is a character")
      spelled = unicode.nfkc("{form}")

      // Unicode seats a mark on a space or a tatweel, but it belongs on the letter before it.
      unseated = spelled.strip_prefix(" ") else spelled.strip_prefix(tatweel) else spelled

      // A sign for a whole phrase would become several words.
      if not unseated.contains(" ") { found[form] = unseated }
    }
  }

  found
}

// How many letters there are before a place in a word, once the word is plain.
pub fn plain_place(word: Str, place: Size) -> Size {
  letters(plain(letters(word)[..place].join(""))).size
}

fn base(letter: Str) -> Char { letter.char_list().first() else ' ' }

// The letters that Unicode has both as one character, and as another letter with a hamza or a
// madda. Like `plain_spellings`, this is worked out when the page is built.
const composed: Map<Text, Char> = Map.of("آأإؤئۀۂۓ".char_list(), c => (unicode.nfd("{c}"), c))

// A letter as one character. What a tatweel carries isn't on the letter before it.
fn unmarked(letter: Str) -> Char {
  (own, _) = letter.cut_text(tatweel)
  seat = base(letter)
  own.char_list().filter_map(mark => composed.get("{seat}{mark}")).first() else seat
}

// A word without its vowel marks. Two words with the same skeleton have the same joins.
pub fn skeleton(word: Str) -> Text {
  letters(word)
    .map(it => "{unmarked(it)}{if it.contains(non_joiner) { non_joiner } else { "" }}")
    .join("")
}

fn is_among(letter: Str, group: Str) -> Bool { group.contains("{base(letter)}") }

fn takes_a_join(letter: Str) -> Bool {
  c = base(letter)
  c is '\u{622}'..='\u{6d5}' | '\u{750}'..='\u{77f}' and unicode.is_letter(c) and c != high_hamza
}

fn are_joined(letter: Str, next: Str) -> Bool {
  takes_a_join(letter)
    and takes_a_join(next)
    and not is_among(letter, final_letters)
    and not letter.contains(non_joiner)
}

// The places where a word could be stretched, each as the number of letters before it. Lam and alif
// are written as one shape, so there's no such place between them.
pub fn join_places(word: Str) -> List<Size> {
  all = letters(word)
  var places = List<Size>()
  for place in 1..all.size {
    (letter, next) = (all[place - 1], all[place])
    is_lam_alif = is_among(letter, "ل") and is_among(next, alifs)
    if are_joined(letter, next) and not is_lam_alif { places.push(place) }
  }

  places
}

// The two letters of a join, with a stretch between them.
pub fn show_join(word: Str, place: Size) -> Text {
  letters(word)[place - 1..place + 1].join(tatweel.repeat(2))
}

// Widths in quarters of a dot, for a letter that joins the next one and for one that doesn't.
table Shape | letters: Str | joined: Int | ending: Int {
  upright   | "اآأإٱ"      | 6           | 6
  tooth     | "بتثپ"       | 8           | 20
  bowl      | "نيىئی"      | 8           | 17
  lam       | "ل"          | 7           | 16
  hook      | "جحخچعغ"     | 15          | 16
  teeth     | "سش"         | 19          | 28
  loop      | "صض"         | 20          | 28
  mast      | "طظ"         | 17          | 19
  knot      | "فقڤ"        | 11          | 20
  kaf       | "كکگڭ"       | 14          | 19
  eye       | "مهةۀەھ"     | 12          | 12
  tail      | "دذرزژوؤء"   | 11          | 11
}

const unknown_width = 10

fn guess_letter_widths(word: Str) -> List<Int> {
  all = letters(word)
  List.filled_by(all.size, i => {
    shape = Shape.all.first_where(it => is_among(all[i], it.letters)) else return unknown_width
    if i + 1 < all.size and are_joined(all[i], all[i + 1]) { shape.joined } else { shape.ending }
  })
}

// A first guess at a word's width in quarters of a dot, for use until it has been measured.
pub fn guess_width(word: Str) -> Int { guess_letter_widths(word).sum() }

// A guess at how far a join is from the start of a word that's `width` wide.
pub fn guess_position(word: Str, place: Size, width: Int) -> Int {
  widths = guess_letter_widths(word)
  width * widths[..place].sum() / widths.sum()
}
