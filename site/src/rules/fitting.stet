// Chooses the forms and stretches for one line, once its words are known. The costs only advise,
// and whatever is taken comes from the choices that the word permits.
import ./costs {
  Prospect, best_form, best_stretch, find_prospects, form_cost, full_allowance, stretch_cost,
}
import ./dots { Length }
import ./line { Setting, Span, count_stretches, is_closest, keep_to_limit, least_width, width_of }
import ./pen { Ruler }
import ./reach { Reach }
import ./words { Word }

// How far a line strays from plain writing.
pub fn ornament_cost(settings: [Setting]) -> Int {
  settings.sum(it => form_cost(it.form) + it.stretches.sum(length => stretch_cost(length)))
}

// Returns a setting for each word, which together come as close to the margin as they can. Among
// those, it takes one whose stretches overlap the fewest of the spans in `avoid`.
pub fn fit(words: [Word], ruler: Ruler, avoid: [Span]) -> List<Setting> {
  claim result.size == words.size
  claim every i in 0..words.size { result[i].is_permitted(words[i]) }
  claim keep_to_limit(result, ruler)
  claim is_closest(width_of(words, result, ruler.gap, words.size), words, ruler)
  claim if least_width(words, ruler.gap) <= ruler.measure {
    width_of(words, result, ruler.gap, words.size) <= ruler.measure
  }

  prospects = find_prospects(words, ruler, avoid)

  var settings = List<Setting>(), start = 0
  for i, word in words {
    invariant settings.size == i and start == width_of(words, settings, ruler.gap, i) + ruler.gap

    allowance = full_allowance(ruler) - count_stretches(settings)
    setting = choose_setting(word, start, allowance, prospects[i], avoid)
    start += word.forms[setting.form].width + setting.stretches.sum(it => Int(it)) + ruler.gap
    settings.push(setting)
  }

  // That the costs lead to the closest width isn't proved, so it's checked.
  if start - ruler.gap != Reach.of(words, ruler).closest(ruler.measure) {
    panic("a line didn't come as close to the margin as it could")
  }

  settings
}

fn choose_setting(
  word: Word,
  start: Int,
  allowance: Int,
  by_form: [Prospect],
  avoid: [Span],
) -> Setting {
  require by_form.size == word.forms.size and allowance >= 0
  claim result.is_permitted(word) and result.stretches.count(it => it > 0) <= allowance

  (form, _) = best_form(by_form, start, allowance)
  var stretches = List<Length>(), position = start
  for j, join in word.forms[form].joins {
    left = allowance - stretches.count(it => it > 0)
    (length, _) = best_stretch(join, position, left, by_form[form].stages[j + 1], avoid)
    position += length
    stretches.push(length)
  }

  Setting { form, stretches }
}
