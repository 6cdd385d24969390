// How the ruling guide is printed.
import icons { Icon }
import ../desk
import ../focus
import ../guide { Printing }
import ../rules/sheets { Paper }
import ../wording

pub action print_guide() {
  skip if running

  // A field only reports what was typed in it if it loses the focus before it's removed.
  Window.focus("sidebar")
  await next_draw()

  focus.go_to(:guide)
  await next_draw()
  if guide.is_printable { Window.print() }
}

pub view GuideSettings() {
  <p class="hint">
    "The guide has the margins, the baselines, and every word and stretch at full size. Lay it under your paper on a light box, or prick the marks through."
  </p>
  <label>
    "Printer paper"
    <select
      value={guide.printing.paper}
      on.change={guide.set(Printing { ..guide.printing, paper: value })}
    >
      for paper in Paper.all { <option value={paper.name}>{paper.label}</option> }
    </select>
  </label>
  <label>
    <input
      type="checkbox"
      role="switch"
      checked={guide.printing.shows_letters}
      on.change={guide.set(Printing { ..guide.printing, shows_letters: checked })}
    />
    "Show the words in pale type"
  </label>
  if wording.guessed_widths(desk.plan) is some(warning) {
    <p class="alert warning">{warning}</p>
  }
  if wording.guessed_stretches(desk.plan) is some(warning) {
    <p class="alert warning">{warning}</p>
  }
  <button class="primary" disabled={not guide.is_printable} on.click={print_guide()}>
    <Icon name={icons.printer}/>"Print {guide.sheet_count.with_noun("sheet", "sheets")}"
  </button>
  <p class="hint">
    "Print at 100%, and not “fit to page”. Then check the 100 mm bar with a ruler."
  </p>
  if guide.sheet_count > 1 {
    <p class="hint">
      "Overlap the sheets so that their dashed lines meet, beginning at the top right."
    </p>
  }
}
