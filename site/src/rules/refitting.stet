// Fits a line where it stands in a panel, with regard to any lock on it.
import ./breaks
import ./fitting { fit }
import ./line {
  Line, Setting, are_centered, are_permitted, count_stretches, is_obedient, keep_to_limit,
  line_width, same_width,
}
import ./panel { Lock, Panel, is_held, may_break_at }
import ./pen { Ruler }
import ./placing { Span }
import ./validity { honors, is_valid }
import ./well_fitted { are_centered_and_fit, have_same_forms, is_fitted_in_forms, is_no_worse }
import ./words { Word }

// The line has the words from `first` up to `end`. It keeps clear of the spans in `avoid` if it
// can, and tries up to `tries` eases.
pub fn fit_line(
  panel: Panel,
  ruler: Ruler,
  first: Size,
  end: Size,
  avoid: [Span],
  tries: Size,
) -> Line {
  proved require may_break_at(panel.words, first) and breaks.may_run(panel, first, end)
  proved require breaks.fits_or_is_whole(panel, ruler, first, end)
  claim result.first == first and result.end() == end and is_valid(result, panel, ruler)

  if panel.lock_at(first) is some(lock) { return refit(panel.words, lock, ruler, avoid, tries) }
  Line { ..fit(panel.words[first..end], ruler, avoid, tries: tries), first }
}

// A lock that holds is kept as it is. Otherwise its line is fitted afresh, in its locked forms.
fn refit(words: [Word], lock: Lock, ruler: Ruler, avoid: [Span], tries: Size) -> Line {
  proved require lock.line.is_permitted(words)
  spec own = words[lock.line.first..lock.line.end()]
  claim result.is_permitted(words)
    and is_obedient(result, ruler)
    and honors(result, lock, words, ruler)
  claim is_held(lock, words, ruler) or is_fitted_in_forms(result, own, ruler)

  if lock.holds(words, ruler) { return lock.line }
  pinned = pin_forms(words, lock.line)
  fitted = fit(pinned, ruler, avoid, tries: tries)
  settings = List.filled_by(pinned.size, i => Setting {
    ..fitted.settings[i],
    form: lock.line.settings[i].form,
  })

  // Each way to write the line in these forms is a way to write the pinned words, at the same
  // width.
  proof same_width(own, settings, pinned, fitted.settings, ruler.gap, own.size)
  spec unstretched = settings.map(it => Setting { form: it.form, stretches: [] })
  spec usual = pinned.map(_ => Setting { form: 0, stretches: [] })
  proof same_width(own, unstretched, pinned, usual, ruler.gap, own.size)
  prove are_centered(own) == are_centered(pinned)
  prove count_stretches(settings) == count_stretches(fitted.settings)
  prove every other: List<Setting> {
    if not are_centered_and_fit(pinned, ruler)
        and are_permitted(other, own)
        and keep_to_limit(other, ruler)
        and have_same_forms(other, settings) {
      is_no_worse(line_width(fitted, pinned, ruler), own, other, ruler)
    }
  } by {
    spec twin = other.map(it => Setting { ..it, form: 0 })
    prove are_permitted(twin, pinned) and count_stretches(twin) == count_stretches(other)
    same_width(own, other, pinned, twin, ruler.least_gap(), own.size)
  }

  Line { first: lock.line.first, settings, ease: fitted.ease }
}

// The line's words, each with no other form than the one that it has there.
pub fn pin_forms(words: [Word], line: Line) -> List<Word> {
  List.filled_by(line.settings.size, i => words[line.first + i].in_form(line.settings[i].form))
}
