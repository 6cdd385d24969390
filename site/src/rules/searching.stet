// Of the line breaks that come closest to the margin, this looks for those whose stretches can be
// kept from standing above one another.
import ./breaks { BestEnds }
import ./drafting { fit_downward }
import ./line { Line }
import ./looks { Look }
import ./panel { Panel }
import ./pen { Ruler }
import ./scores { Score }
import ./settling { settle }
import ./validity { are_valid }

pub fn search(panel: Panel, ruler: Ruler) -> List<Line> {
  claim are_valid(result, panel, ruler)

  // The first look is among the breaks whose gaps give no more than the margin needs.
  BestEnds { steady, all } = breaks.best_ends(panel, ruler)
  first = Look.first(steady, panel.words, ruler)
  var lines = take_look(first, steady, panel, ruler)
  var score = Score.of_lines(lines, panel.words, ruler)

  // If that leaves a stack or any give, the second tries more ways to write the same lines.
  if not score.is_clean() and first.with_more_ways(steady, panel.words) is some(second) {
    others = take_look(second, steady, panel, ruler)
    found = Score.of_lines(others, panel.words, ruler)
    if found.is_cleaner_than(score) { (lines, score) = (others, found) }
  }

  // If some is still left, and gaps may give, the last takes in breaks whose gaps give more.
  if not score.is_clean() and ruler.has_range() {
    others = take_look(Look.last(all, panel.words, ruler), all, panel, ruler)
    if Score.of_lines(others, panel.words, ruler) < score { lines = others }
  }

  lines
}

fn take_look(look: Look, ends: [List<Size>], panel: Panel, ruler: Ruler) -> List<Line> {
  proved require breaks.are_usable(ends, panel, ruler)
  claim are_valid(result, panel, ruler)

  lines = fit_downward(ends, look, panel, ruler)
  if ruler.has_range() { settle(lines, panel, ruler) } else { lines }
}
