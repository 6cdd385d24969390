// Cuts a word's text at its stretches, so that each part can be drawn in its measured place.
import ./line { Block, Span }
import ./script

pub data Piece { text: Text, span: Span }

// This keeps a letter in the shape that it has when it's joined.
const joiner = "\u{200d}"

// Letters that their join's position leaves no room for go into a neighboring piece.
pub fn pieces(word: Str, block: Block) -> List<Piece> {
  letters = script.letters(word)
  var found = List<Piece>(), place: Size = 0, start = block.span.start, lead = ""
  for stretch in block.stretches {
    if start < stretch.span.start {
      text = "{lead}{letters[place..stretch.place].join("")}{joiner}"
      found.push(Piece { text, span: Span { start, end: stretch.span.start } })
      (place, lead) = (stretch.place, joiner)
    }

    start = stretch.span.end
  }

  rest = letters[place..].join("")
  if start < block.span.end {
    found.push(Piece { text: "{lead}{rest}", span: Span { start, end: block.span.end } })
  } else {
    found[found.size - 1].text.add(rest)
  }

  found
}

test "a word is cut on both sides of a stretch" {
  stretch = line.Stretch { place: 2, span: Span { start: 14, end: 20 } }
  block = Block { word: 0, form: 0, span: Span { start: 10, end: 25 }, stretches: [stretch] }
  expect pieces("قَلم", block) == [
    Piece { text: "قَل\u{200d}", span: Span { start: 10, end: 14 } },
    Piece { text: "\u{200d}م", span: Span { start: 20, end: 25 } },
  ]
}

test "a word with two stretches has each letter in one piece" {
  stretches = [(1, 12, 15), (3, 21, 30)].map(((place, start, end)) => {
    line.Stretch { place, span: Span { start, end } }
  })

  block = Block { word: 0, form: 0, span: Span { start: 10, end: 34 }, stretches }
  expect pieces("مستقيم", block)
      .map(it => (it.text.replace(joiner, "-"), it.span.start, it.span.end))
    == [("م-", 10, 12), ("-ست-", 15, 21), ("-قيم", 30, 34)]
}

// The first four joins of مستقيم are at any of the positions in a word that's 3 wide.
test "each letter is in just one piece, in order, and every piece has room" (joins: [u8?; 4]) {
  ats = joins.map(join => (join else 0) % 4).sorted()
  var stretches = List<line.Stretch>()
  for i, join in joins {
    if join is none { continue }
    start = ats[i] + 5 * stretches.size
    stretches.push(line.Stretch { place: i + 1, span: Span { start, end: start + 5 } })
  }

  span = Span { start: 0, end: 3 + 5 * stretches.size }
  found = pieces("مستقيم", Block { word: 0, form: 0, span, stretches })
  expect found.map(it => it.text).join("").replace(joiner, "") == "مستقيم"
  expect found.all(it => it.span.length() > 0) and found.sum(it => it.span.length()) == 3
}
