// Chooses where lines may end, by their widths alone.
import ./line { Line, least_width }
import ./panel { Panel, may_break_at }
import ./pen { Ruler }
import ./reach { Reach }
import ./shortlist { shortlist }
import ./well_fitted { usual_centered_line }

// A place for a line to end, how far that line would be from the margin, and the least that its
// gaps would have to give for that. What a centered line has spare counts for nothing.
data Ending { end: Size, shortfall: Int, give: Int = 0 }

// Whether the words from `first` up to `end` may make a line, if one may begin at `first`.
pub spec fn may_run(panel: Panel, first: Int, end: Int) -> Bool {
  0 <= first < end <= panel.words.size
    and may_break_at(panel.words, end)
    and (every i in first..end - 1 { panel.words[i].link != :line_end })
    and every lock in panel.locks {
      end <= lock.line.first
        or lock.line.end() <= first
        or (first == lock.line.first and end == lock.line.end())
    }
}

// Whether those words can be written inside the margin, or else can't be parted.
pub spec fn fits_or_is_whole(panel: Panel, ruler: Ruler, first: Int, end: Int) -> Bool {
  require 0 <= first < end <= panel.words.size

  panel.lock_at(first) is not none
    or least_width(panel.words[first..end], ruler.least_gap()) <= ruler.measure
    or every i in first..end - 1 { panel.words[i].link == :tied }
}

pub spec fn has_usable_ends(line: Line, panel: Panel, ruler: Ruler) -> Bool {
  may_break_at(panel.words, line.first)
    and may_run(panel, line.first, line.end())
    and fits_or_is_whole(panel, ruler, line.first, line.end())
}

// `ends` has a list for each word, and a line that begins there may end at any place in it.
pub spec fn are_usable(ends: [List<Size>], panel: Panel, ruler: Ruler) -> Bool {
  ends.size == panel.words.size and every first in 0..ends.size {
    every end in ends[first] {
      may_run(panel, first, end) and fits_or_is_whole(panel, ruler, first, end)
    }
  }
}

// For each word, the places where a line that begins there can end in one of the best plans. Those
// are the plans with the least sum of squared shortfalls, so that two lines a little short are
// preferred to one that's very short. The list is empty for a word that begins no such line.
// `steady` has just those of the plans whose gaps have to give the least.
pub data BestEnds { steady: List<List<Size>>, all: List<List<Size>> }

pub fn best_ends(panel: Panel, ruler: Ruler) -> BestEnds {
  claim are_usable(result.steady, panel, ruler) and are_usable(result.all, panel, ruler)

  count = panel.words.size
  var least = List.filled(count + 1, 0), ends = List.filled(count, List<Size>())
  var least_give = List.filled(count + 1, 0), steady_ends = List.filled(count, List<Size>())
  for first in reverse 0..count {
    invariant are_usable(ends, panel, ruler) and are_usable(steady_ends, panel, ruler)

    totals = endings(panel, ruler, first).map(it => (it, it.shortfall.pow(2) + least[it.end]))
    least[first] = totals.map(it => it.1).min() else continue
    best = totals.filter(it => it.1 == least[first]).map(it => it.0)
    ends[first] = best.map(it => it.end)

    gives = best.map(it => (it.end, it.give + least_give[it.end]))
    least_give[first] = gives.map(it => it.1).min() else continue
    steady_ends[first] = gives.filter(it => it.1 == least_give[first]).map(it => it.0)
  }

  steady = shortlist(steady_ends, panel.words, ruler)
  if not ruler.has_range() { return BestEnds { steady, all: steady } }
  BestEnds { steady, all: merged(steady, shortlist(ends, panel.words, ruler)) }
}

fn merged(a: [List<Size>], b: [List<Size>]) -> List<List<Size>> {
  require a.size == b.size
  claim result.size == a.size
  claim every first in 0..a.size {
    every end in result[first] { a[first].has(end) or b[first].has(end) }
  }

  List.filled_by(a.size, first => a[first] + b[first].filter(end => not a[first].has(end)))
}

fn endings(panel: Panel, ruler: Ruler, first: Size) -> List<Ending> {
  proved require first < panel.words.size
  claim every ending in result { may_run(panel, first, ending.end) }
  claim every ending in result { fits_or_is_whole(panel, ruler, first, ending.end) }

  if panel.locks.first_where(lock => lock.line.has(first)) is some(lock) {
    if first > lock.line.first { return [] }
    return [Ending { end: lock.line.end(), shortfall: 0 }]
  }

  var found = List<Ending>(), reach = Reach(ruler.least_gap())
  for end in first + 1..=panel.words.size {
    invariant every ending in found { may_run(panel, first, ending.end) }
    invariant every ending in found { fits_or_is_whole(panel, ruler, first, ending.end) }
    invariant reach.is_at_least(least_width(panel.words[first..end - 1], ruler.least_gap()))
    invariant if found.is_empty() {
      every i in first..end - 1 { panel.words[i].link == :tied }
    }

    invariant every i in first..end - 1 { panel.words[i].link != :line_end }
    invariant every lock in panel.locks {
      end <= lock.line.first or lock.line.end() <= first or end > panel.words.size
    }

    word = panel.words[end - 1]
    reach = reach.with_word(word, ruler.least_gap(), ruler.most_stretches)

    // A word or a phrase that's too wide for any line gets one to itself.
    width = reach.closest(ruler, end - first - 1)
    shortfall = ruler.measure - width
    if may_break_at(panel.words, end) and (shortfall >= 0 or found.is_empty()) {
      needs_no_give = usual_centered_line(panel.words[first..end], ruler) is not none
      found.push(Ending {
        end,
        shortfall: if word.centers_line { min(shortfall, 0) } else { shortfall },
        give: if needs_no_give { 0 } else { reach.least_give(width, ruler, end - first - 1) },
      })
    }

    is_full = shortfall < 0 and not found.is_empty()
    if is_full or word.link == :line_end or panel.is_locked(end) { break }
  }

  found
}
