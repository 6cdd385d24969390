// The panel that's being worked on, and its plan.
import ./examples { Example }
import ./rules/plan { Plan }

pub var panel = Example.poem.panel()
pub live plan = Plan.of(@panel)
