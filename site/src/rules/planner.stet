// Plans a whole panel. Of the line breaks that come closest to the margin, it looks for those whose
// stretches can be kept from standing above one another.
import ./aims { Aim }
import ./breaks { BestEnds }
import ./costs { give_cost, stack_cost }
import ./fitting { fit, fit_to }
import ./line {
  Line, Setting, Span, are_centered, are_permitted, count_stacks, count_stretches, fit_plainly,
  have_same_forms, is_fitted_in_forms, is_no_worse, keep_to_limit, line_width, is_obedient,
  plain_line, same_width,
}
import ./looks { Look }
import ./outlines { Outline }
import ./panel { Lock, Panel, is_held, may_break_at }
import ./pen { Ruler }
import ./scores { Score }
import ./validity { are_valid, honors, is_valid }
import ./words { Word }

// `basis` is how many of the panel's locks, from the oldest on, these lines were searched for with.
// They keep the newer locks without having been told of them.
pub data Layout { lines: List<Line>, basis: Size }

pub fn break_lines(panel: Panel, ruler: Ruler) -> Layout {
  claim are_valid(result.lines, panel, ruler)

  // A search is slow on a long panel, so their number mustn't grow with the locks.
  claim search.calls.size <= 2

  // Several plans may be equally good. So that locking a line moves no other, the plan that she
  // locked it from is searched for again, and is kept for as long as it has the newer locks' lines.
  basis = last_basis(panel, ruler)
  lines = search(panel.with_oldest_locks(basis), ruler)
  if panel.locks[basis..].all(lock => lines.has(lock.line)) { return Layout { lines, basis } }

  Layout { lines: search(panel, ruler), basis: panel.locks.size }
}

// Locking a line of a plan leaves every line of that plan as it was.
pub proof fn locking_moves_no_line(panel: Panel, locked: Panel, lock: Lock) {
  require identical(locked.words, panel.words) and identical(locked.pen, panel.pen)
  require identical(locked.locks, panel.locks + [lock])
  claim if break_lines(panel, lock.ruler) returns before {
    if before.lines.has(lock.line) and lock.basis == before.basis {
      if break_lines(locked, lock.ruler) returns after { after == before }
    }
  }

  if break_lines(panel, lock.ruler) returns before {
    if before.lines.has(lock.line) and lock.basis == before.basis {
      if break_lines(locked, lock.ruler) returns _ {
        prove is_held(lock, locked.words, lock.ruler)
        prove every older in panel.locks[before.basis..] { is_held(older, panel.words, lock.ruler) }
        prove last_basis(locked, lock.ruler) == before.basis
        prove identical(
          locked.with_oldest_locks(before.basis),
          panel.with_oldest_locks(before.basis),
        )
        prove search(panel.with_oldest_locks(before.basis), lock.ruler) == before.lines
        prove every newer in locked.locks[before.basis..] { before.lines.has(newer.line) }
      }
    }
  }
}

// The basis of the plan that the newest lock was made from. It takes in any lock that has to be
// refitted, since only the search does that.
fn last_basis(panel: Panel, ruler: Ruler) -> Size {
  spec recorded = min(panel.locks.last()?.basis else 0, panel.locks.size)
  claim recorded <= result <= panel.locks.size
  claim every i in result..panel.locks.size { is_held(panel.locks[i], panel.words, ruler) }
  claim result == recorded or not is_held(panel.locks[result - 1], panel.words, ruler)

  locks = panel.locks
  newest = locks.last() else return 0
  last_refitted = locks.find_last_where(lock => not lock.holds(panel.words, ruler)) else -1
  max(min(newest.basis, locks.size), last_refitted + 1)
}

fn search(panel: Panel, ruler: Ruler) -> List<Line> {
  claim are_valid(result, panel, ruler)

  // The first look is among the breaks whose gaps give no more than the margin needs.
  BestEnds { steady, all } = breaks.best_ends(panel, ruler)
  first = Look.first(steady, panel.words, ruler)
  var lines = take_look(first, steady, panel, ruler)
  var score = Score.of_lines(lines, panel.words, ruler)

  // If that leaves a stack or any give, the second tries more ways to write the same lines.
  if not score.is_clean() and first.with_more_ways(steady, panel.words) is some(second) {
    others = take_look(second, steady, panel, ruler)
    found = Score.of_lines(others, panel.words, ruler)
    if found.is_cleaner_than(score) { (lines, score) = (others, found) }
  }

  // If some is still left, and gaps may give, the last is among all of the best breaks.
  if not score.is_clean() and ruler.has_range() {
    others = take_look(Look.last(all, panel.words, ruler), all, panel, ruler)
    if Score.of_lines(others, panel.words, ruler) < score { lines = others }
  }

  lines
}

fn take_look(look: Look, ends: [List<Size>], panel: Panel, ruler: Ruler) -> List<Line> {
  proved require breaks.are_usable(ends, panel, ruler)
  claim are_valid(result, panel, ruler)

  lines = fit_downward(ends, look, panel, ruler)
  if ruler.has_range() { settle(lines, panel, ruler) } else { lines }
}

spec fn has_usable_ends(line: Line, panel: Panel, ruler: Ruler) -> Bool {
  may_break_at(panel.words, line.first)
    and breaks.may_run(panel, line.first, line.end())
    and breaks.fits_or_is_whole(panel, ruler, line.first, line.end())
}

// Each line is fitted between the one that's settled above it and the best draft for the one below.
fn fit_downward(ends: [List<Size>], look: Look, panel: Panel, ruler: Ruler) -> List<Line> {
  proved require breaks.are_usable(ends, panel, ruler)
  claim are_valid(result, panel, ruler)
  claim every line in result { has_usable_ends(line, panel, ruler) }

  drafts = draft_backward(ends, look, panel, ruler)
  penalty = stack_penalty(panel, ruler)

  var lines = List<Line>(), above = List<Span>(), first: Size = 0
  while first < panel.words.size {
    draft = cheapest_under(above, drafts[first], penalty) else panic("a best plan goes on")
    end = draft.end
    below = cheapest_under(draft.spans, drafts[end], penalty)?.spans else []
    line = fit_line(panel, ruler, first, end, above + below, look.eases)
    (above, first) = (line.stretch_spans(panel.words, ruler), end)
    lines.push(line)
  }

  lines
}

// A line may have given way to a draft that wasn't taken. So each is fitted again between its real
// neighbors, until none can undo a stack or bring its gaps nearer the usual.
fn settle(fitted: [Line], panel: Panel, ruler: Ruler) -> List<Line> {
  proved require every line in fitted {
    has_usable_ends(line, panel, ruler) and is_valid(line, panel, ruler)
  }

  claim have_same_breaks(result, fitted)
  claim every line in result { is_valid(line, panel, ruler) }

  tries = looks.settling_eases(panel.words, ruler)
  var lines: List<Line> = fitted, i = 0
  while i < lines.size {
    invariant have_same_breaks(lines, fitted) and i >= 0
    invariant every line in lines { is_valid(line, panel, ruler) }

    line = lines[i]
    around = [i - 1, i + 1].flat_map(at => lines.get(at)?.stretch_spans(panel.words, ruler) else [])
    score = Score.of_line(line, around, panel.words, ruler)
    if not score.is_clean() {
      other = fit_line(panel, ruler, line.first, line.end(), around, tries)
      if Score.of_line(other, around, panel.words, ruler).is_cleaner_than(score) {
        lines[i] = other
        i = max(0, i - 1)
        continue
      }
    }

    i += 1
  }

  lines
}

spec fn have_same_breaks(a: [Line], b: [Line]) -> Bool {
  a.size == b.size
    and every i in 0..a.size { a[i].first == b[i].first and a[i].end() == b[i].end() }
}

// One way to write a line. `cost` is the least that was found for it and all the lines below it.
data Draft { end: Size, spans: List<Span>, cost: Int }

// What a stack adds to a draft's cost. Unlike the costs within one line, a draft's include the give
// of all the lines below it, and one stack has to be worse than all that they could have.
fn stack_penalty(panel: Panel, ruler: Ruler) -> Int {
  stack_cost + give_cost * ruler.play(panel.words.size)
}

fn Draft.cost_under(self, above: [Span], penalty: Int) -> Int {
  @cost + penalty * count_stacks(above, @spans)
}

// The drafts have to be sorted with the cheapest first.
fn cheapest_under(above: [Span], drafts: [Draft], penalty: Int) -> read Draft? {
  var best = 0, least = (try drafts.first()).cost_under(above, penalty)
  for i, draft in drafts {
    // Stacks only add to a draft's cost, so no later one can do better.
    if draft.cost >= least { break }
    cost = draft.cost_under(above, penalty)
    if cost < least { (best, least) = (i, cost) }
  }

  drafts.get(best)
}

// Gives the drafts for a line that begins at each word, with the cheapest first.
fn draft_backward(ends: [List<Size>], look: Look, panel: Panel, ruler: Ruler) -> List<List<Draft>> {
  proved require breaks.are_usable(ends, panel, ruler)
  claim every first in 0..result.size {
    every draft in result[first] {
      breaks.may_run(panel, first, draft.end)
        and breaks.fits_or_is_whole(panel, ruler, first, draft.end)
    }
  }

  var drafts = List.filled(panel.words.size + 1, List<Draft>())
  for first in reverse 0..panel.words.size {
    var found = List<Draft>()
    for end in ends[first] {
      invariant every draft in found {
        breaks.may_run(panel, first, draft.end)
          and breaks.fits_or_is_whole(panel, ruler, first, draft.end)
      }

      found.append(drafts_over(drafts[end], panel, ruler, first, end, look))
    }

    drafts[first] = found.sorted_by(draft => draft.cost)
  }

  drafts
}

fn drafts_over(
  below: [Draft],
  panel: Panel,
  ruler: Ruler,
  first: Size,
  end: Size,
  look: Look,
) -> List<Draft> {
  claim every draft in result { draft.end == end }

  penalty = stack_penalty(panel, ruler)
  outlines_over(below, panel, ruler, first, end, look).map(outline => {
    rest = cheapest_under(outline.spans, below, penalty)?.cost_under(outline.spans, penalty) else 0
    Draft { end, spans: outline.spans, cost: outline.cost + rest }
  })
}

// A draft can't know what will be above it. So beside the plainest way to write the line, and the
// one that best suits the line below, there's a spread of others.
fn outlines_over(
  below: [Draft],
  panel: Panel,
  ruler: Ruler,
  first: Size,
  end: Size,
  look: Look,
) -> List<Outline> {
  words = match panel.lock_at(first) {
    some(lock) if lock.holds(panel.words, ruler) =>
      return [Outline.of(lock.line, panel.words, ruler)]
    some(lock) => pin_forms(panel.words, lock.line)
    none => copy panel.words[first..end]
  }

  if plain_line(words, ruler) is not none { return [Outline { spans: [], cost: 0 }] }
  aim = Aim.of(words, ruler, look.eases)
  eases = if look.lists_eases { aim.eases.size } else { 1 }
  var found = outlines.sample(words, aim, eases, look.ways)
  plainest = Outline.of(fit_to(words, aim, []), words, ruler)
  found.push(plainest)
  if below.first() is some(next) and count_stacks(plainest.spans, next.spans) > 0 {
    found.push(Outline.of(fit_to(words, aim, next.spans), words, ruler))
  }

  found
}

fn fit_line(
  panel: Panel,
  ruler: Ruler,
  first: Size,
  end: Size,
  avoid: [Span],
  tries: Size,
) -> Line {
  proved require may_break_at(panel.words, first) and breaks.may_run(panel, first, end)
  proved require breaks.fits_or_is_whole(panel, ruler, first, end)
  claim result.first == first and result.end() == end and is_valid(result, panel, ruler)

  if panel.lock_at(first) is some(lock) { return refit(panel.words, lock, ruler, avoid, tries) }
  Line { ..fit(panel.words[first..end], ruler, avoid, tries: tries), first }
}

fn refit(words: [Word], lock: Lock, ruler: Ruler, avoid: [Span], tries: Size) -> Line {
  proved require lock.line.is_permitted(words)
  spec own = words[lock.line.first..lock.line.end()]
  claim result.is_permitted(words)
    and is_obedient(result, ruler)
    and honors(result, lock, words, ruler)
  claim is_held(lock, words, ruler) or is_fitted_in_forms(result, own, ruler)

  if lock.holds(words, ruler) { return lock.line }
  pinned = pin_forms(words, lock.line)
  fitted = fit(pinned, ruler, avoid, tries: tries)
  settings = List.filled_by(pinned.size, i => Setting {
    ..fitted.settings[i],
    form: lock.line.settings[i].form,
  })

  // Each way to write the line in these forms is a way to write the pinned words, at the same
  // width.
  proof same_width(own, settings, pinned, fitted.settings, ruler.gap, own.size)
  spec unstretched = settings.map(it => Setting { form: it.form, stretches: [] })
  spec usual = pinned.map(_ => Setting { form: 0, stretches: [] })
  proof same_width(own, unstretched, pinned, usual, ruler.gap, own.size)
  prove are_centered(own) == are_centered(pinned)
  prove count_stretches(settings) == count_stretches(fitted.settings)
  prove every other: List<Setting> {
    if not fit_plainly(pinned, ruler)
        and are_permitted(other, own)
        and keep_to_limit(other, ruler)
        and have_same_forms(other, settings) {
      is_no_worse(line_width(fitted, pinned, ruler), own, other, ruler)
    }
  } by {
    spec twin = other.map(it => Setting { ..it, form: 0 })
    prove are_permitted(twin, pinned) and count_stretches(twin) == count_stretches(other)
    same_width(own, other, pinned, twin, ruler.least_gap(), own.size)
  }

  Line { first: lock.line.first, settings, ease: fitted.ease }
}

// The line's words, each with no other form than the one that it has there.
fn pin_forms(words: [Word], line: Line) -> List<Word> {
  List.filled_by(line.settings.size, i => words[line.first + i].in_form(line.settings[i].form))
}
