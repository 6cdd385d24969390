// Chooses the forms, stretches and gaps for one line, once its words are known. The costs only
// advise, and whatever is taken comes from the choices that the word permits.
import ./aims { Aim }
import ./costs { Prospect, best_form, best_stretch, find_prospects, full_allowance }
import ./dots { Length }
import ./line {
  Line, Setting, are_permitted, count_stretches, keep_to_limit, least_width, line_width,
  is_obedient,
}
import ./pen { Ruler }
import ./placing { Span }
import ./scores { Score }
import ./well_fitted { is_fitted, usual_centered_line }
import ./words { Word }

// Writes these words as a line that begins at the first of them, and comes as close to the margin
// as it can unless it's centered and fits as it usually stands. It tries up to `tries` eases.
pub fn fit(words: [Word], ruler: Ruler, avoid: [Span], tries: Size = 1) -> Line {
  require not words.is_empty()
  claim result.first == 0 and are_permitted(result.settings, words) and is_obedient(result, ruler)
  claim is_fitted(result, words, ruler)
  claim if least_width(words, ruler.least_gap()) <= ruler.measure {
    line_width(result, words, ruler) <= ruler.measure
  }

  if usual_centered_line(words, ruler) is some(usual) { return usual }

  aim = Aim.of(words, ruler, tries)
  line = fit_to(words, aim, avoid)

  // That the costs lead to the closest width isn't proved, so it's checked.
  if line.width(words, ruler) != aim.width {
    panic("a line didn't come as close to the margin as it could")
  }

  line
}

// Of the ways that meet the aim, this takes one with the best score beside the spans in `avoid`.
pub fn fit_to(words: [Word], aim: Aim, avoid: [Span]) -> Line {
  claim result.first == 0 and are_permitted(result.settings, words)
  claim keep_to_limit(result.settings, aim.ruler) and aim.eases.has(result.ease)

  var best = fit_with_ease(words, aim, aim.eases[0], avoid)
  if aim.eases.size == 1 { return best }

  var least = Score.of_line(best, avoid, words, aim.ruler)
  for ease in aim.eases[1..] {
    // The nearest eases come first, so from here on they only give more.
    if least.stacks == 0 and ease.abs() > least.give { break }
    other = fit_with_ease(words, aim, ease, avoid)
    found = Score.of_line(other, avoid, words, aim.ruler)
    if found < least { (best, least) = (other, found) }
  }

  best
}

fn fit_with_ease(words: [Word], aim: Aim, ease: Int, avoid: [Span]) -> Line {
  claim result.first == 0 and result.ease == ease and are_permitted(result.settings, words)
  claim keep_to_limit(result.settings, aim.ruler)

  frame = aim.frame(words, ease)
  prospects = find_prospects(words, frame, avoid)
  var settings = List<Setting>(), start = frame.start, allowance = full_allowance(aim.ruler)
  for i, word in words {
    invariant allowance == full_allowance(aim.ruler) - count_stretches(settings) and allowance >= 0

    setting = choose_setting(word, start, allowance, prospects[i], avoid)
    start += setting.width(word) + frame.gaps[i]
    allowance -= setting.stretches.count(it => it > 0)
    settings.push(setting)
  }

  Line { first: 0, settings, ease }
}

fn choose_setting(
  word: Word,
  start: Int,
  allowance: Int,
  by_form: [Prospect],
  avoid: [Span],
) -> Setting {
  require by_form.size == word.forms.size and allowance >= 0
  claim result.is_permitted(word) and result.stretches.count(it => it > 0) <= allowance

  (form, _) = best_form(by_form, start, allowance)
  var stretches = List<Length>(), position = start
  for j, join in word.forms[form].joins {
    left = allowance - stretches.count(it => it > 0)
    (length, _) = best_stretch(join, position, left, by_form[form].stages[j + 1], avoid)
    position += length
    stretches.push(length)
  }

  Setting { form, stretches }
}
