// How the page puts the figures of a plan, or of a change to the panel, into words.
import ./rules/dots
import ./rules/pen { Pen }
import ./rules/plan { Hold, Plan, Row, Summary }
import ./rules/retyping { Losses }
import ./rules/words { count_unmeasured }

pub fn fill(row: Row) -> Text {
  if row.spare > 0 { return "Centered, {dots.with_unit(row.spare)} spare" }
  if row.shortfall == 0 { return "Full" }
  "{dots.with_unit(row.shortfall.abs())} {if row.shortfall > 0 { "short" } else { "over" }}"
}

// Returns none if the line's gaps are the usual.
pub fn gaps(row: Row) -> Text? {
  if row.line.ease == 0 { return none }
  all = row.gaps()
  (widest, narrowest) = ((try all.first()).length(), (try all.last()).length())
  if widest > narrowest {
    return "gaps of {dots.text(widest)}, then {dots.text(narrowest)}"
  }

  "{if all.size == 1 { "gap" } else { "gaps" }} of {dots.text(widest)}"
}

// The range of the gaps and the limit on stretches, where she has set them.
pub fn filling(pen: Pen) -> List<Text> {
  ruler = pen.ruler()
  var found = List<Text>()
  if ruler.has_range() {
    found.push("Gaps from {dots.text(ruler.least_gap())} to {dots.with_unit(ruler.most_gap())}")
  }

  if ruler.most_stretches is some(limit) {
    found.push("At most {limit.with_noun("stretch", "stretches")} on a line")
  }

  found
}

pub fn height(plan: Plan) -> Text { plan.pen.millimeters_text(plan.height()) }

// What's said of a plan that has no flaw.
pub fn praise(summary: Summary) -> Str {
  if summary.has_spare { "Every line is full or centered" } else { "Every line is full" }
}

// What's wrong with a plan, with the worst first.
pub fn flaws(summary: Summary) -> List<Text> {
  var found = List<Text>()
  if summary.long_lines > 0 {
    found.push("{summary.long_lines.with_noun("line", "lines")} too long")
  }

  if summary.shortfall > 0 { found.push("{dots.with_unit(summary.shortfall)} short") }
  if summary.stacks > 0 { found.push("{summary.stacks.with_noun("stack", "stacks")}") }

  found
}

// Returns none if every word has been measured.
pub fn guessed_widths(plan: Plan) -> Text? {
  count = count_unmeasured(plan.words)
  if count == 0 { return none }
  "The width of {count.with_noun("word", "words")} is only a guess."
}

// Returns none if no stretch starts at a guess.
pub fn guessed_stretches(plan: Plan) -> Text? {
  count = plan.guessed_stretches()
  if count == 0 { return none }
  "{count.with_noun("stretch starts", "stretches start")} at a guess."
}

// Returns none if a new text drops nothing.
pub fn losses(lost: Losses) -> Text? {
  var found = List<Text>()
  if lost.measured_words > 0 {
    found.push(lost.measured_words.with_noun("measured word", "measured words"))
  }

  if lost.ties > 0 { found.push(lost.ties.with_noun("tie", "ties")) }
  if lost.locks > 0 { found.push(lost.locks.with_noun("lock", "locks")) }
  if lost.centered_lines > 0 {
    found.push(lost.centered_lines.with_noun("centered line", "centered lines"))
  }

  if found.is_empty() { return none }
  "This drops {found.join(", ")}."
}

pub fn changed_words(count: Int) -> Text {
  if count == 0 { "No word changed." } else { "{count.with_noun("word", "words")} changed." }
}

pub fn locked_like_words(count: Int) -> Text {
  "{count.with_noun("like word is", "like words are")} on a locked line, and didn’t change."
}

pub table hold(hold: Hold) -> Str {
  :free     => "Lock this line"
  :locked   => "Locked exactly as it is"
  :refitted => "Its words and forms are locked. Its stretches and gaps were refitted to this pen."
}
