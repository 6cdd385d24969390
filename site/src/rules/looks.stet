// How hard the search tries. It takes up to three looks at a panel, and a long panel can afford
// less of each than a short one.
import ./pen { Ruler }
import ./words { Word }

// A look lists up to `ways` ways to write each line, and fits each with up to `eases` eases. With
// `lists_eases` the ways that it lists have all of those eases, and otherwise just the nearest.
pub data Look { ways: Size, eases: Size, lists_eases: Bool }

// The first look is exhaustive as long as no line can be written in more ways than this, and the
// shortlist has left no line out.
const first_ways = 60

// `ends` has the places where a line that begins at each word may end.
pub fn Look.first(ends: [List<Size>], words: [Word], ruler: Ruler) -> Look {
  eases = affordable_eases(sum_over(ends, words.map(count_lengths)), ruler)
  Look { ways: first_ways, eases, lists_eases: false }
}

// The same look with more ways. Returns none if not even twice as many can be afforded.
pub fn Look.with_more_ways(self, ends: [List<Size>], words: [Word]) -> Look? {
  ways = affordable_ways(ends, words)
  if ways < 2 * @ways { none } else { Look { ..self, ways } }
}

const least_listed_eases = 16

// The last look lists the ways with each of a line's eases, so that neighbors can give together,
// but only if it can afford enough eases for that.
pub fn Look.last(ends: [List<Size>], words: [Word], ruler: Ruler) -> Look {
  eases = Look.first(ends, words, ruler).eases
  Look { ways: affordable_ways(ends, words), eases, lists_eases: eases >= least_listed_eases }
}

// How many eases each line may try when it's settled, by which time its words are known.
pub fn settling_eases(words: [Word], ruler: Ruler) -> Size {
  affordable_eases(words.sum(count_lengths), ruler)
}

// The work of listing ways goes by their number times the joins on the lines that are tried. This
// is the most that the product may be.
const listing_effort = 15_000
const max_ways = 600

fn affordable_ways(ends: [List<Size>], words: [Word]) -> Size {
  joins = sum_over(ends, words.map(word => word.forms.sum(form => form.joins.size)))
  (listing_effort / max(1, joins)).clamp(first_ways, max_ways)
}

// Each ease that's tried takes another pass over a line. Its work goes by the lengths that its
// words may have, its own length and the limit on stretches. This is the most that may be spent so.
const easing_effort = 300_000_000

// Under a limit, a pass fills one more table of costs for each stretch that's allowed. But
// costs.stet trims those, so as a rough estimate it takes this many to add the work of a whole one.
const trimmed_tables_per_whole = 3

// There are always the nearest two, since a line may be able to open or to close by as little.
fn affordable_eases(lengths: Int, ruler: Ruler) -> Size {
  tables = 1 + (ruler.most_stretches else 0) / trimmed_tables_per_whole
  work = lengths * ruler.measure * tables
  max(2, easing_effort / max(1, work))
}

fn count_lengths(word: Word) -> Int {
  word.forms.sum(form => 1 + form.joins.sum(join => join.most - join.least + 1))
}

// Adds up a figure for each word, which counts once for each of these lines that it's on.
fn sum_over(ends: [List<Size>], figures: [Int]) -> Int {
  var total = 0
  for first, found in ends { total += found.sum(end => figures[first..end].sum()) }
  total
}
