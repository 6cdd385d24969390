// A long text with many joins can be broken into full lines in a great many ways, and trying the
// stretches of each would be slow. This keeps the breaks that need the least stretching or
// squeezing.
import ./pen { Ruler }
import ./well_fitted { usual_centered_line }
import ./words { Word }

// A panel gets this many candidate lines, and a few more for each line that it has.
const spare_lines = 24
const tries_per_line = 3

const unreached = 1 << 60

// `ends` has the places where a line that begins at each word may end. Every line that's kept is
// part of a whole plan whose other lines are kept too.
pub fn shortlist(ends: [List<Size>], words: [Word], ruler: Ruler) -> List<List<Size>> {
  claim result.size == ends.size
  claim every first in 0..ends.size {
    every end in result[first] { ends[first].has(end) }
  }

  strains = plan_strains(ends, words, ruler)
  ranked = strains.values().sorted()
  wanted = spare_lines + tries_per_line * count_lines(ends)
  limit = ranked.get(wanted - 1) else ranked.last() else 0
  List.filled_by(
    ends.size,
    first => ends[first].filter(end => (strains.get((first, end)) else unreached) <= limit),
  )
}

fn count_lines(ends: [List<Size>]) -> Int {
  var count = 0, first = 0
  while first < ends.size {
    first = ends[first].last() else panic("a best plan goes on")
    count += 1
  }

  count
}

// How far a line's words are from filling it as they usually stand.
fn strain(words: [Word], first: Int, end: Int, ruler: Ruler) -> Int {
  if usual_centered_line(words[first..end], ruler) is not none { return 0 }
  usual = words[first..end].sum(word => word.forms[0].width + ruler.gap) - ruler.gap

  // Lines that tie are all kept, and gaps that give make many more of them. So there, each has a
  // trifle of its own.
  trifle = if ruler.has_range() { first * end % 31 } else { 0 }
  (ruler.measure - usual).pow(2) + trifle
}

// For each line that some plan has, the least total strain of such a plan.
fn plan_strains(ends: [List<Size>], words: [Word], ruler: Ruler) -> Map<(Int, Int), Int> {
  var after = List.filled(ends.size + 1, 0)
  for first in reverse 0..ends.size {
    after[first] =
      ends[first].map(end => strain(words, first, end, ruler) + after[end]).min() else 0
  }

  var before = List.filled(ends.size + 1, unreached), strains = Map<(Int, Int), Int>()
  before[0] = 0
  for first in 0..ends.size {
    if before[first] == unreached { continue }
    for end in ends[first] {
      so_far = before[first] + strain(words, first, end, ruler)
      before[end] = min(before[end], so_far)
      strains[(first, end)] = so_far + after[end]
    }
  }

  strains
}
