// What the planner promises of its lines. Each stage of the search claims this, and plan.stet
// draws the brief's rules from it.
import ./line { Line, is_obedient, line_width }
import ./panel { Lock, Panel, are_apart, is_held, is_sound }
import ./pen { Ruler }
import ./well_fitted { is_fitted, is_fitted_in_forms }
import ./words { Word }

// A locked line keeps its words and their forms. It keeps its stretches and gaps too, for as long
// as its lock holds.
pub spec fn honors(line: Line, lock: Lock, words: [Word], ruler: Ruler) -> Bool {
  line.first == lock.line.first
    and line.settings.size == lock.line.settings.size
    and (every i in 0..line.settings.size { line.settings[i].form == lock.line.settings[i].form })
    and (not is_held(lock, words, ruler) or line == lock.line)
}

spec fn is_allowed(line: Line, panel: Panel, ruler: Ruler) -> Bool {
  is_sound(panel.words, line) and is_obedient(line, ruler) and every lock in panel.locks {
    are_apart(line, lock.line) or honors(line, lock, panel.words, ruler)
  }
}

// A line that isn't locked is fitted, and crosses the margin only if its words can't be parted. One
// that's refitted is fitted in its own forms.
pub spec fn is_well_filled(line: Line, panel: Panel, ruler: Ruler) -> Bool {
  if line.end() > panel.words.size { return false }
  words = panel.words[line.first..line.end()]
  width = line_width(line, words, ruler)
  match panel.lock_at(line.first) {
    none => is_fitted(line, words, ruler)
      and (width <= ruler.measure
        or every i in line.first..line.end() - 1 { panel.words[i].link == :tied })
    some(lock) => is_held(lock, panel.words, ruler) or is_fitted_in_forms(line, words, ruler)
  }
}

pub spec fn is_valid(line: Line, panel: Panel, ruler: Ruler) -> Bool {
  is_allowed(line, panel, ruler) and is_well_filled(line, panel, ruler)
}

// The lines follow on from each other, from the first word up to `end`.
spec fn run_to(lines: [Line], end: Int) -> Bool {
  if lines.is_empty() { return end == 0 }
  lines[0].first == 0
    and lines[lines.size - 1].end() == end
    and every i in 1..lines.size { lines[i].first == lines[i - 1].end() }
}

spec fn share_no_word(lines: [Line]) -> Bool {
  every j in 0..lines.size {
    every i in 0..j { lines[i].end() <= lines[j].first }
  }
}

// The lines have each of the panel's words once, in order, and every one of them is valid.
pub spec fn are_valid(lines: [Line], panel: Panel, ruler: Ruler) -> Bool {
  run_to(lines, panel.words.size)
    and share_no_word(lines)
    and every line in lines { is_valid(line, panel, ruler) }
}
