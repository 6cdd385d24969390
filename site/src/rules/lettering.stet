// Cuts a word's text at its stretches and verse stops, so that each part can be drawn in its
// measured place.
import ./placing { Block, Span }
import ./script

// A verse stop is drawn as a rosette, and its text is the number that goes inside, if any.
pub data Piece { text: Text, span: Span, is_rosette: Bool = false }

const verse_stop = "\u{6dd}"

// This keeps a letter in the shape that it has when it's joined.
const joiner = "\u{200d}"

// Letters that their join's position leaves no room for go into a neighboring piece.
pub fn pieces(word: Str, block: Block) -> List<Piece> {
  letters = script.letters(word)
  var found = List<Piece>(), place: Size = 0, start = block.span.start, lead = ""
  for stretch in block.stretches {
    if start < stretch.span.start {
      text = "{lead}{letters[place..stretch.place].join("")}{joiner}"
      found.push(Piece { text, span: Span { start, end: stretch.span.start } })
      (place, lead) = (stretch.place, joiner)
    }

    start = stretch.span.end
  }

  rest = letters[place..].join("")
  if start < block.span.end {
    found.push(Piece { text: "{lead}{rest}", span: Span { start, end: block.span.end } })
  } else {
    found[found.size - 1].text.add(rest)
  }

  found.flat_map(piece => cut_at_stops(piece))
}

// The parts share the piece's room as their guessed widths would.
fn cut_at_stops(piece: Piece) -> List<Piece> {
  if not piece.text.contains(verse_stop) { return [piece] }

  var parts = List<Text>()
  for letter in script.letters(piece.text) {
    is_in_stop = parts.last()?.starts_with(verse_stop) else false
    if parts.is_empty() or letter.starts_with(verse_stop) or (is_in_stop and not is_digit(letter)) {
      parts.push("")
    }

    parts[parts.size - 1].add(letter)
  }

  widths = parts.map(part => script.guess_width(part))
  edges = List.filled_by(parts.size + 1, i => {
    piece.span.start + piece.span.length() * widths[..i].sum() / widths.sum()
  })

  List.filled_by(parts.size, i => Piece {
    text: parts[i].replace(verse_stop, ""),
    span: Span { start: edges[i], end: edges[i + 1] },
    is_rosette: parts[i].starts_with(verse_stop),
  })
}

fn is_digit(letter: Str) -> Bool {
  letter.char_list().first() is some('0'..='9' | '٠'..='٩' | '۰'..='۹')
}

test "a verse stop is a piece of its own, with its number" {
  block = Block { word: 0, form: 0, span: Span { start: 10, end: 70 }, stretches: [] }
  (word, expected) = each(
    ("۝", "() 10-70"),
    ("۝١٢", "(١٢) 10-70"),
    ("من۝", "من 10-54, () 54-70"),
    ("۝7من", "(7) 10-34, من 34-70"),
    ("۝۝", "() 10-40, () 40-70"),
  )
  shown = pieces(word, block).map(it => {
    "{if it.is_rosette { "({it.text})" } else { it.text }} {it.span.start}-{it.span.end}"
  })

  expect shown.join(", ") == expected
}

test "a word is cut on both sides of a stretch" {
  stretch = placing.Stretch { place: 2, span: Span { start: 14, end: 20 } }
  block = Block { word: 0, form: 0, span: Span { start: 10, end: 25 }, stretches: [stretch] }
  expect pieces("قَلم", block) == [
    Piece { text: "قَل\u{200d}", span: Span { start: 10, end: 14 } },
    Piece { text: "\u{200d}م", span: Span { start: 20, end: 25 } },
  ]
}

test "a word with two stretches has each letter in one piece" {
  stretches = [(1, 12, 15), (3, 21, 30)].map(((place, start, end)) => {
    placing.Stretch { place, span: Span { start, end } }
  })

  block = Block { word: 0, form: 0, span: Span { start: 10, end: 34 }, stretches }
  expect pieces("مستقيم", block)
      .map(it => (it.text.replace(joiner, "-"), it.span.start, it.span.end))
    == [("م-", 10, 12), ("-ست-", 15, 21), ("-قيم", 30, 34)]
}

// The first four joins of مستقيم are at any of the positions in a word that's 3 wide.
test "each letter is in just one piece, in order, and every piece has room" (joins: [u8?; 4]) {
  ats = joins.map(join => (join else 0) % 4).sorted()
  var stretches = List<placing.Stretch>()
  for i, join in joins {
    if join is none { continue }
    start = ats[i] + 5 * stretches.size
    stretches.push(placing.Stretch { place: i + 1, span: Span { start, end: start + 5 } })
  }

  span = Span { start: 0, end: 3 + 5 * stretches.size }
  found = pieces("مستقيم", Block { word: 0, form: 0, span, stretches })
  expect found.map(it => it.text).join("").replace(joiner, "") == "مستقيم"
  expect found.all(it => it.span.length() > 0) and found.sum(it => it.span.length()) == 3
}
