// Draws panels like the ones that a calligrapher would enter, and compares their plans with a
// model.
import random { Rng }
import ../examples { Example }
import ./dots { Length }
import ./line { Line, Setting }
import ./panel { Panel, may_center }
import ./panel_model { Best, could_improve_one, flaws_in, squares_in, stacks_in }
import ./pen { Pen, StretchLimit }
import ./plan { Plan }
import ./samples
import ./words { Form, Link, Word }
import ./model

fn draw_form(edit rng: Rng, width: Int, chance_of_join: F64) -> Form {
  var joins = List<(Length, Length, Length)>()
  for (from, chance) in [(0, chance_of_join), (width / 2, chance_of_join / 4.0)] {
    if not rng.chance(chance) { continue }
    least = 12 + 4 * rng.below(3)
    joins.push((from + rng.below(width / 2), least, least + 4 * rng.below(8)))
  }

  samples.form(width, joins: joins)
}

fn draw_word(edit rng: Rng, chance_of_join: F64) -> Word {
  width = 20 + 2 * rng.below(32)
  var forms: List<Form> = [draw_form(edit rng, width, chance_of_join)]
  if rng.chance(0.25) {
    forms.push(draw_form(edit rng, width - 8 + 2 * rng.below(13), 0.2))
  }

  link: Link = match rng.below(30) {
    0 => :line_end
    1..=3 => :tied
    else => :open
  }

  samples.word_of(forms, link: link)
}

// Gives one of the line's words another form or other stretches.
fn set_by_hand(edit rng: Rng, take line: Line, words: [Word]) -> Line {
  at = rng.below(line.settings.size)
  line.settings[at] = rng.choice(model.settings_of(words[line.first + at])) else panic("no form")
  line
}

// A panel of 15 to 50 words, on lines of 40 to 80 dots. Up to three lines are locked, as they were
// proposed or after a change by hand, and the nib may have been changed since.
fn draw_panel(seed: Int) -> Panel {
  var rng = random.new(seed)
  chance_of_join = 0.3 + 0.4 * rng.float()
  words = List.filled_by(15 + rng.below(36), _ => draw_word(edit rng, chance_of_join))
  var panel = Panel(words, pen: Pen { nib: 300, room: 12_000 + 500 * rng.below(25) })
  for _ in 0..rng.below(4) {
    plan = Plan.of(panel)
    proposed = plan.rows[rng.below(plan.rows.size)].line
    line = if rng.chance(0.5) { proposed } else { set_by_hand(edit rng, proposed, words) }
    panel.lock(line, basis: plan.basis)
    if rng.chance(0.3) {
      panel.set_pen(Pen { ..panel.pen, nib: 275 + 25 * rng.below(3) })
    }
  }

  panel
}

fn planned_lines(panel: Panel) -> List<Line> { Plan.of(panel).rows.map(row => row.line) }

test "on a real panel, no other breaks come closer to the margin" (seed: u32) {
  set_time_limit(120s)
  panel = draw_panel(seed)
  (lines, best) = (planned_lines(panel), Best.of(panel))
  expect squares_in(lines, panel) == best.squares

  // Within these limits, the planner tries everything.
  if best.most_ways() <= 60 and best.line_count() <= 24 {
    expect stacks_in(lines, panel) == best.fewest_stacks()
  }
}

// A panel from `draw_panel`, which has then been given any range for its gaps and limit on
// stretches.
fn draw_styled_panel(seed: Int) -> Panel {
  var panel = draw_panel(seed), rng = random.new(seed + 1)
  (closes_by, opens_by) = ([0, 1, 2, 6][rng.below(4)], rng.below(4))
  most_stretches = StretchLimit.of(rng.below(5) - 1)
  panel.set_pen(Pen { ..panel.pen, closes_by, opens_by, most_stretches })
  panel
}

test "however lines may be filled, no other breaks come closer to the margin" (seed: u32) {
  set_time_limit(120s)
  panel = draw_styled_panel(seed)
  (lines, best) = (planned_lines(panel), Best.of(panel))
  expect squares_in(lines, panel) == best.squares
  if best.most_ways() <= 60 and best.line_count() <= 24 {
    expect flaws_in(lines, panel) == best.fewest_flaws()
  }
}

// The model would take too long over a line that has more ways than this.
const most_listed = 20_000

// The panel with this seed has a line with over 7,000 ways, far more than the planner tries. It's
// left with two stacks, and could have had none. No other may be added.
const known_miss = 952

test "on real panels, no other plan stacks less, apart from the known miss" {
  set_time_limit(180s)
  var compared = 0, stacked = 0, refitted = 0
  for seed in 400..1400 {
    panel = draw_panel(seed)
    (lines, best) = (planned_lines(panel), Best.of(panel))
    expect squares_in(lines, panel) == best.squares
    if best.most_ways() > most_listed { continue }

    fewest = best.fewest_stacks()
    expect stacks_in(lines, panel) == if seed == known_miss { 2 } else { fewest }
    expect not could_improve_one(lines, panel)
    compared += 1
    stacked += Int(fewest > 0)
    refitted += Int(panel.locks.any(lock => lock.ruler != panel.pen.ruler()))
  }

  expect compared >= 950 and stacked >= 500 and refitted >= 100
}

// The styled panel with this seed has too many ways for the planner to try, and is left with a
// stack too many. No other may be added.
const known_styled_miss = 374

test "however lines may be filled, no other plan stacks less or has gaps nearer the usual" {
  set_time_limit(180s)
  var compared = 0, stacked = 0, eased = 0
  for seed in 0..500 {
    panel = draw_styled_panel(seed)
    (lines, best) = (planned_lines(panel), Best.of(panel))
    expect squares_in(lines, panel) == best.squares
    if best.most_ways() > most_listed / 4 { continue }

    (flaws, fewest) = (flaws_in(lines, panel), best.fewest_flaws())
    if seed == known_styled_miss {
      expect flaws.stacks == fewest.stacks + 1
    } else {
      expect flaws.without_ornament() == fewest.without_ornament()
    }

    if best.most_ways() <= 60 and best.line_count() <= 24 { expect flaws == fewest }

    expect not could_improve_one(lines, panel)
    compared += 1
    stacked += Int(fewest.stacks > 0)
    eased += Int(fewest.give > 0)
  }

  expect compared >= 450 and stacked >= 200 and eased >= 300
}

test "on a long panel, no line's gaps give more than they have to" (seed: u32) {
  set_time_limit(120s)
  var panel = draw_long_panel(seed)
  panel.set_pen(Pen { ..panel.pen, closes_by: 2, opens_by: 2, most_stretches: 2 })
  expect not could_improve_one(planned_lines(panel), panel)
}

// Each of these has many ways to fill its lines, and the planner once took one whose gaps gave.
test "a flawless panel keeps its usual gaps when they're allowed to give" {
  set_time_limit(120s)
  var rng = random.new(each(11, 61, 425, 638, 917, 1145, 1606, 1679))
  pen = Pen { most_stretches: StretchLimit.of(rng.below(3) * 2 - 1) }
  words = List.filled_by(20 + rng.below(200), _ => Word { ..draw_word(edit rng, 1.0), link: :open })
  expect Plan.of(Panel(words, pen: pen)).summary().is_flawless()

  plan = Plan.of(Panel(words, pen: Pen { ..pen, closes_by: 2, opens_by: 2 }))
  expect plan.summary().is_flawless() and plan.rows.all(row => row.line.ease == 0)
}

// A styled panel with headings. It has had lines locked and set by hand under other settings.
fn draw_centered_panel(seed: Int) -> Panel {
  var rng = random.new(seed + 2), panel = draw_styled_panel(seed)
  panel.unlock_all()
  for i in 0..panel.words.size {
    if rng.chance(0.15) { panel.set_link(i, :line_end) }
    if may_center(panel.words, i) { panel.set_centered(i, rng.chance(0.7)) }
  }

  for _ in 0..rng.below(5) {
    plan = Plan.of(panel)
    proposed = plan.rows[rng.below(plan.rows.size)].line
    line = if rng.chance(0.3) { proposed } else { set_by_hand(edit rng, proposed, panel.words) }
    if line.obeys(panel.pen.ruler()) { panel.lock(line, basis: plan.basis) }
    panel.set_pen(match rng.below(6) {
      0 | 1 => Pen { ..panel.pen, nib: 250 + 25 * rng.below(5) }
      2 => Pen { ..panel.pen, gap: 3 + rng.below(3) }
      3 => Pen { ..panel.pen, closes_by: rng.below(3), opens_by: rng.below(3) }
      4 => Pen { ..panel.pen, most_stretches: StretchLimit.of(rng.below(4) - 1) }
      else => panel.pen
    })
  }

  panel
}

test "with centered lines and locks of every kind, no other plan is better" {
  set_time_limit(180s)
  var compared = 0, stretched_off_margin = 0, refitted = 0
  for seed in 0..300 {
    panel = draw_centered_panel(seed)
    (rows, best) = (Plan.of(panel).rows, Best.of(panel))
    lines = rows.map(row => row.line)
    expect squares_in(lines, panel) == best.squares
    expect rows.all(row => panel_model.is_drawn_truly(row, panel))
    for lock in panel.locks {
      is_kept = rows.any(row => row.line == lock.line and row.hold == :locked)
      expect is_kept == panel_model.is_kept_as_set(lock, panel)
    }

    if best.most_ways() > most_listed / 4 { continue }
    expect flaws_in(lines, panel).without_ornament() == best.fewest_flaws().without_ornament()
    compared += 1
    stretched_off_margin += rows.count(row => row.spare > 1 and not row.spans().is_empty())
    refitted += rows.count(row => row.spare > 0 and row.hold == :refitted)
  }

  expect compared >= 270 and stretched_off_margin >= 20 and refitted >= 20
}

test "however lines may be filled, locking one moves no other" (seed: u32) {
  set_time_limit(120s)
  panel = draw_centered_panel(seed)
  before = Plan.of(panel)
  for row in before.rows.filter(it => it.hold == :free) {
    var locked = copy panel
    locked.lock(row.line, basis: before.basis)
    expect planned_lines(locked) == before.rows.map(it => it.line)
  }
}

test "a stack that only goes if several lines change at once is avoided" {
  panel = draw_panel(each(1256, 1529, 1664, 1787))
  expect stacks_in(planned_lines(panel), panel) == 0
}

test "an example with a line locked gets the best plan under each nearby nib" {
  set_time_limit(180s)
  var panel = each(Example.all).panel()
  proposed = planned_lines(panel)
  panel.lock(proposed[each(0..proposed.size)])
  panel.set_pen(Pen { ..panel.pen, nib: panel.pen.nib + 25 * each(-3..=3) })
  (lines, best) = (planned_lines(panel), Best.of(panel))
  expect squares_in(lines, panel) == best.squares

  // Only the couplet under a nib of 2 mm has both a stack, and too many ways to list.
  stacks = stacks_in(lines, panel)
  if stacks > 0 and best.most_ways() > most_listed {
    expect panel.pen.nib == 200 and stacks == 1
  } else {
    expect stacks == 0 or stacks == best.fewest_stacks()
  }
}

// A number that changes with any word's form or place, or any stretch, in these panels' plans.
fn fingerprint(panels: [Panel]) -> Int {
  var sum = 0
  for row in panels.flat_map(panel => Plan.of(panel).rows) {
    forms = row.blocks.map(it => Int(it.form))
    spans = row.blocks.map(it => it.span) + row.spans()
    for figure in forms + spans.flat_map(it => [it.start, it.end]) + [Int(row.hold)] {
      sum = (sum * 31 + figure) % 1_000_000_007
    }
  }

  sum
}

fn draw_long_panel(seed: Int) -> Panel {
  var rng = random.new(seed)
  Panel(List.filled_by(200, _ => draw_word(edit rng, 0.9)))
}

// These figures are from the planner as it was before gaps could give, stretches could be limited
// or lines could be centered.
test "a panel with no range, limit or centered line gets the plan that it always did" {
  set_time_limit(120s)
  expect fingerprint(List.filled_by(300, seed => draw_panel(seed))) == 520_383_759
  expect fingerprint(List.filled_by(5, seed => draw_long_panel(seed))) == 194_572_068
}
