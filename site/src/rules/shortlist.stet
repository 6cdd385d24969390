// A long text with many joins can be broken into full lines in a great many ways, and trying the
// stretches of each would be slow. This keeps the breaks that need the least stretching or
// squeezing, and those whose gaps have to give the least.
import ./line { plain_line }
import ./pen { Ruler }
import ./words { Word }

// A panel gets this many candidate lines, and a few more for each line that it has.
const spare_lines = 24
const tries_per_line = 3

const unreached = 1 << 60

// A quarter dot of give counts for more than any strain that a line inside the margin can have.
const give_strain = 1 << 24

// `ends` has the places where a line that begins at each word may end, and `gives` has the lines
// whose gaps have to give. Every line that's kept is part of a whole plan whose other lines are
// kept too.
pub fn shortlist(
  ends: [List<Size>],
  gives: Map<(Int, Int), Int>,
  words: [Word],
  ruler: Ruler,
) -> List<List<Size>> {
  claim result.size == ends.size
  claim every first in 0..ends.size {
    every end in result[first] { ends[first].has(end) }
  }

  var kept = least_strained(ends, (first, end) => strain(words, first, end, ruler))
  if not gives.is_empty() {
    steadiest = least_strained(ends, (first, end) => {
      give_strain * (gives.get((first, end)) else 0) + strain(words, first, end, ruler)
    })

    for line in steadiest { kept.add(line) }
  }

  List.filled_by(ends.size, first => ends[first].filter(end => kept.has((first, end))))
}

fn least_strained(ends: [List<Size>], strain_of: fn(Int, Int) -> Int) -> Set<(Int, Int)> {
  strains = plan_strains(ends, strain_of)
  ranked = strains.values().sorted()
  wanted = spare_lines + tries_per_line * count_lines(ends)
  limit = ranked.get(wanted - 1) else ranked.last() else 0
  Set.of(strains.keys().filter(line => strains.get(line) is some(total) and total <= limit))
}

fn count_lines(ends: [List<Size>]) -> Int {
  var count = 0, first = 0
  while first < ends.size {
    first = ends[first].last() else panic("a best plan goes on")
    count += 1
  }

  count
}

// How far a line's words are from filling it as they usually stand.
fn strain(words: [Word], first: Int, end: Int, ruler: Ruler) -> Int {
  if plain_line(words[first..end], ruler) is not none { return 0 }
  usual = words[first..end].sum(word => word.forms[0].width + ruler.gap) - ruler.gap

  // Lines that tie are all kept, and gaps that give make many more of them. So there, each has a
  // trifle of its own.
  trifle = if ruler.has_range() { first * end % 31 } else { 0 }
  (ruler.measure - usual).pow(2) + trifle
}

// For each line that some plan has, the least total strain of such a plan.
fn plan_strains(ends: [List<Size>], strain_of: fn(Int, Int) -> Int) -> Map<(Int, Int), Int> {
  var after = List.filled(ends.size + 1, 0)
  for first in reverse 0..ends.size {
    after[first] = ends[first].map(end => strain_of(first, end) + after[end]).min() else 0
  }

  var before = List.filled(ends.size + 1, unreached), strains = Map<(Int, Int), Int>()
  before[0] = 0
  for first in 0..ends.size {
    if before[first] == unreached { continue }
    for end in ends[first] {
      so_far = before[first] + strain_of(first, end)
      before[end] = min(before[end], so_far)
      strains[(first, end)] = so_far + after[end]
    }
  }

  strains
}
