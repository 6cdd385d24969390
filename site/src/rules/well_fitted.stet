// What it means for a line to be fitted. fitting.stet finds such a line, and claims this of it.
import ./line {
  Line, Setting, are_centered, are_permitted, is_obedient, keep_to_limit, line_width, same_width,
  width_of,
}
import ./pen { Ruler, play_of }
import ./words { Word }

// Whether these words make a centered line that fits in usual forms, at the usual gap, with no
// stretch.
pub spec fn are_centered_and_fit(words: [Word], ruler: Ruler) -> Bool {
  usual = words.map(_ => Setting { form: 0, stretches: [] })
  are_centered(words) and width_of(words, usual, ruler.gap, words.size) <= ruler.measure
}

// These words as they're written then. Returns none if they aren't centered, or don't fit so.
pub fn usual_centered_line(words: [Word], ruler: Ruler) -> Line? {
  claim (result is not none) == are_centered_and_fit(words, ruler)
  claim if result is some(line) {
    line.first == 0
      and are_permitted(line.settings, words)
      and is_obedient(line, ruler)
      and is_fitted(line, words, ruler)
      and line_width(line, words, ruler) <= ruler.measure
  }

  if not are_centered(words) { return none }
  line = Line { first: 0, settings: words.map(word => Setting.unstretched(word, 0)) }
  spec usual = words.map(_ => Setting { form: 0, stretches: [] })
  proof same_width(words, line.settings, words, usual, ruler.gap, words.size)
  if line.width(words, ruler) <= ruler.measure { line } else { none }
}

// Whether the line has the usual gaps, and no stretch.
spec fn is_bare(line: Line) -> Bool {
  line.ease == 0 and every setting in line.settings {
    every length in setting.stretches { length == 0 }
  }
}

// Any width inside the margin is better than one that crosses it, and then the nearer the better.
pub spec fn is_as_close(width: Int, other: Int, measure: Int) -> Bool {
  if other <= measure { other <= width <= measure } else { width <= other }
}

// However the gaps open from their narrowest, these settings do no better than `width`.
pub spec fn is_no_worse(width: Int, words: [Word], other: [Setting], ruler: Ruler) -> Bool {
  every opening in 0..=play_of(ruler, words.size - 1) {
    is_as_close(
      width,
      width_of(words, other, ruler.least_gap(), words.size) + opening,
      ruler.measure,
    )
  }
}

// No permitted way to write these words is better than `width`.
pub spec fn is_closest(width: Int, words: [Word], ruler: Ruler) -> Bool {
  every other: List<Setting> {
    if are_permitted(other, words) and keep_to_limit(other, ruler) {
      is_no_worse(width, words, other, ruler)
    }
  }
}

// The same, of the ways that keep the forms of these settings.
pub spec fn is_closest_in_forms(width: Int, words: [Word], kept: [Setting], ruler: Ruler) -> Bool {
  every other: List<Setting> {
    if are_permitted(other, words)
        and keep_to_limit(other, ruler)
        and have_same_forms(other, kept) {
      is_no_worse(width, words, other, ruler)
    }
  }
}

// A centered line that fits as it usually stands is written so. Any other comes as close to the
// margin as it can.
pub spec fn is_fitted(line: Line, own: [Word], ruler: Ruler) -> Bool {
  if are_centered_and_fit(own, ruler) {
    is_bare(line) and every setting in line.settings { setting.form == 0 }
  } else {
    is_closest(line_width(line, own, ruler), own, ruler)
  }
}

// The same, where the line's own forms are the only ones that it may have.
pub spec fn is_fitted_in_forms(line: Line, own: [Word], ruler: Ruler) -> Bool {
  unstretched = line.settings.map(it => Setting { form: it.form, stretches: [] })
  if are_centered(own) and width_of(own, unstretched, ruler.gap, own.size) <= ruler.measure {
    is_bare(line)
  } else {
    is_closest_in_forms(line_width(line, own, ruler), own, line.settings, ruler)
  }
}

pub spec fn have_same_forms(a: [Setting], b: [Setting]) -> Bool {
  a.size == b.size and every i in 0..a.size { a[i].form == b[i].form }
}
