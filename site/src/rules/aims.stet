// What a line's words aim for: the width that's closest to the margin, and the gaps with which they
// can be written at it.
import ./line { least_width }
import ./pen { Ruler, keeps_to_range }
import ./placing { gaps_after, indent }
import ./reach { Reach }
import ./well_fitted { is_closest }
import ./words { Word }

// `eases` has the ones that are nearest the usual first.
pub data Aim { ruler: Ruler, width: Int, eases: List<Int> }

// If the width can be met with more than `tries` eases, the furthest are left out.
pub fn Aim.of(words: [Word], ruler: Ruler, tries: Size) -> Aim {
  require not words.is_empty()
  claim result.ruler == ruler and is_closest(result.width, words, ruler)
  claim every ease in result.eases { keeps_to_range(ease, words.size - 1, ruler) }
  claim if least_width(words, ruler.least_gap()) <= ruler.measure { result.width <= ruler.measure }

  reach = Reach.of(words, ruler)
  width = reach.closest(ruler, words.size - 1)
  var eases = reach.eases(width, ruler, words.size - 1)
  eases.truncate(tries)
  Aim { ruler, width, eases }
}

// A line whose gaps are settled, so that only its forms and stretches are left to choose. It has to
// run from `start` to `end`, and `gaps` has the one after each word.
pub data Frame { ruler: Ruler, start: Int, end: Int, gaps: List<Int> }

pub fn Aim.frame(self, words: [Word], ease: Int) -> Frame {
  start = indent(words, @width, @ruler)
  Frame { ruler: @ruler, start, end: start + @width, gaps: gaps_after(words.size, @ruler, ease) }
}
