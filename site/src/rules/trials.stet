// Plans the same panel with other nibs.
import ./panel { Panel, are_apart }
import ./pen { Nib, Pen, can_rule }
import ./plan { Plan }
import ./validity { honors }

const steps_each_way = 3

// This nib and its neighbors. Reeds are cut in finer steps the narrower they are.
pub fn nibs_around(nib: Nib) -> List<Nib> {
  claim result.has(nib)

  step = if nib <= 150 { 10 } else if nib <= 400 { 25 } else if nib <= 1000 { 50 } else { 100 }
  narrower = List.filled_by(steps_each_way, i => nib - (steps_each_way - i) * step)
  wider = List.filled_by(steps_each_way, i => nib + (i + 1) * step)
  narrower.filter_map(it => Nib.of(it)) + [nib] + wider.filter_map(it => Nib.of(it))
}

// Returns none if the nib is too fine for so long a line.
pub fn plan_with(panel: Panel, nib: Nib) -> Plan? {
  claim (result is none) == not can_rule(nib, panel.pen.room)

  // Only the nib is different, and every locked line is kept.
  claim if result is some(plan) {
    plan.words == panel.words and plan.pen == Pen { ..panel.pen, nib } and every row in plan.rows {
      every lock in panel.locks {
        are_apart(row.line, lock.line) or honors(row.line, lock, plan.words, plan.pen.ruler())
      }
    }
  }

  if not can_rule(nib, panel.pen.room) { return none }
  var trial = copy panel
  trial.set_pen(Pen { ..panel.pen, nib })
  Plan.of(trial)
}

expect nibs_around(300) == [225, 250, 275, 300, 325, 350, 375]
expect nibs_around(60) == [50, 60, 70, 80, 90]
