// Improves a drafted plan one line at a time, and keeps its breaks.
import ./breaks { has_usable_ends }
import ./line { Line }
import ./looks
import ./panel { Panel }
import ./pen { Ruler }
import ./placing { stretch_spans }
import ./refitting { fit_line }
import ./scores { Score }
import ./validity { is_valid }

// A line may have given way to a draft that wasn't taken. So each is fitted again between its real
// neighbors, until none can undo a stack or bring its gaps nearer the usual.
pub fn settle(fitted: [Line], panel: Panel, ruler: Ruler) -> List<Line> {
  proved require every line in fitted {
    has_usable_ends(line, panel, ruler) and is_valid(line, panel, ruler)
  }

  claim have_same_breaks(result, fitted)
  claim every line in result { is_valid(line, panel, ruler) }

  tries = looks.settling_eases(panel.words, ruler)
  var lines: List<Line> = fitted, i = 0
  while i < lines.size {
    invariant have_same_breaks(lines, fitted) and i >= 0
    invariant every line in lines { is_valid(line, panel, ruler) }

    line = lines[i]
    neighbors = [i - 1, i + 1].filter_map(at => lines.get(at))
    around = neighbors.flat_map(it => stretch_spans(it, panel.words, ruler))
    score = Score.of_line(line, around, panel.words, ruler)
    if not score.is_clean() {
      other = fit_line(panel, ruler, line.first, line.end(), around, tries)
      if Score.of_line(other, around, panel.words, ruler).is_cleaner_than(score) {
        lines[i] = other
        i = max(0, i - 1)
        continue
      }
    }

    i += 1
  }

  lines
}

spec fn have_same_breaks(a: [Line], b: [Line]) -> Bool {
  a.size == b.size
    and every i in 0..a.size { a[i].first == b[i].first and a[i].end() == b[i].end() }
}
