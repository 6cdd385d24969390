// The nib, the size of the lines, and how the panel would come out with other nibs.
import worker
import ../desk
import ../rules/dots { Length }
import ../rules/panel { Panel }
import ../rules/pen { DotRule, Nib, Pen, Room, Spacing, StretchLimit, hundredths_text }
import ../rules/placing { Span }
import ../rules/plan { Plan }
import ../rules/trials
import ../wording
import ./fields { DotsField, MillimetersField }

fn set_nib(hundredths: Int) {
  nib = Nib.of(hundredths) else return desk.refuse("A nib can be from 0.5 to 30 mm wide.")
  set_scale(nib, desk.panel.pen.room)
}

fn set_room(hundredths: Int) {
  room = Room.of(hundredths) else return desk.refuse("A line can be from 30 to 3000 mm long.")
  set_scale(desk.panel.pen.nib, room)
}

fn set_scale(nib: Nib, room: Room) {
  if pen.can_rule(nib, room) { return desk.set_pen(Pen { ..desk.panel.pen, nib, room }) }
  desk.refuse("A line can be up to {pen.max_nibs_per_line} times as long as the nib is wide.")
}

fn set_spacing(length: Length) {
  spacing = Spacing.of(length) else return desk.refuse("Lines have to be at least 8 dots apart.")
  desk.set_pen(Pen { ..desk.panel.pen, spacing })
}

// "No limit" isn't a number.
fn set_limit(chosen: Str) {
  most_stretches = StretchLimit.of(chosen.to_int() else -1)
  desk.set_pen(Pen { ..desk.panel.pen, most_stretches })
}

pub view PenSettings() {
  now = desk.panel.pen

  <div class="fields">
    <MillimetersField label="Nib width" hundredths={now.nib} on.set={set_nib(value)}/>
    <MillimetersField label="Line length" hundredths={now.room} on.set={set_room(value)}/>
  </div>
  <div class="fields">
    <DotsField
      label="Gap between words"
      quarters={now.gap}
      on.set={desk.set_pen(Pen { ..desk.panel.pen, gap: value })}
    />
    <DotsField label="Line spacing" quarters={now.spacing} on.set={set_spacing(value)}/>
  </div>
  <div class="fields">
    <DotsField
      label="Gaps may close by"
      quarters={now.closes_by}
      on.set={desk.set_pen(Pen { ..desk.panel.pen, closes_by: value })}
    />
    <DotsField
      label="Gaps may open by"
      quarters={now.opens_by}
      on.set={desk.set_pen(Pen { ..desk.panel.pen, opens_by: value })}
    />
  </div>
  <div class="fields">
    <label>
      "Most stretches on a line"
      <select
        value={now.most_stretches.map(limit => "{limit}") else "none"}
        on.change={set_limit(value)}
      >
        <option value="none">"No limit"</option>
        for limit in 0..=pen.max_stretch_limit { <option value="{limit}">"{limit}"</option> }
      </select>
    </label>
    <label>
      "Dots are counted"
      <select
        value={now.dot_rule}
        on.change={desk.set_pen(Pen { ..desk.panel.pen, dot_rule: value })}
      >
        for rule in DotRule.all { <option value={rule.name}>{rule.label}</option> }
      </select>
    </label>
  </div>
  <NibTrials/>
}

fn plans_with(panel: Panel, nibs: [Nib]) -> List<Plan> {
  nibs.filter_map(nib => trials.plan_with(panel, nib))
}

view NibTrials() {
  // The list stays still while she picks from it, and moves only for a nib that isn't in it.
  var middle = desk.panel.pen.nib
  var plans = List<Plan>()
  var is_working = true

  task try_nibs {
    restart on desk.panel

    @is_working = true
    panel = desk.panel
    if not trials.nibs_around(@middle).has(panel.pen.nib) { @middle = panel.pen.nib }
    nibs = trials.nibs_around(@middle)

    // Without a connection the worker may not load, and the page has to do the work itself.
    @plans = await worker.run(() => plans_with(panel, nibs)) else plans_with(panel, nibs)
    @is_working = false
  }

  <h3>"Try another nib"</h3>
  <div class="trials" role="group" aria-label="Other nibs" class.working={@is_working}>
    for plan in @plans key plan.pen.nib { <Trial plan={plan}/> }
  </div>
}

view Trial(plan: Plan) {
  summary = plan.summary()
  flaws = wording.flaws(summary)

  <button
    class="plain trial"
    aria-pressed={plan.pen.nib == desk.panel.pen.nib}
    on.click={set_nib(plan.pen.nib)}
  >
    <strong>"{hundredths_text(plan.pen.nib)} mm"</strong>
    <span class="outcome">
      <span class={if flaws.is_empty() { "success" } else { "danger" }}>
        if flaws.is_empty() { {wording.praise(summary)} } else { {flaws.join(", ")} }
      </span>
      <small>"{summary.lines.with_noun("line", "lines")}, {wording.height(plan)} mm high"</small>
    </span>
    <Thumbnail plan={plan}/>
  </button>
}

// Each line is one unit high, and the picture is squeezed to fit its box.
view Thumbnail(plan: Plan) {
  <svg
    viewBox="{-plan.measure} 0 {plan.measure} {max(4, plan.rows.size)}"
    preserveAspectRatio="none"
    aria-hidden="true"
  >
    for i, row in plan.rows key i {
      <path class="words" d={bars(row.blocks.map(block => block.span), i)}/>
      <path class="stretches" d={bars(row.spans(), i)}/>
    }
  </svg>
}

fn bars(spans: [Span], row: Int) -> Text {
  spans.map(span => "M{-span.start} {row}.2H{-span.end}v.6H{-span.start}z").join("")
}
