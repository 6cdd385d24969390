// The panel on the screen, a line at a time.
import icons { Icon }
import extra/zoomable { Zoomable }
import ../desk
import ../focus
import ../rules/dots { quarters_per_dot }
import ../rules/placing { Block }
import ../rules/plan { Plan, Row }
import ../rules/words { count_unmeasured }
import ../wording
import ./drawing { LineDrawing, ascent, descent }

// The least height that leaves room for a line's captions.
const least_height = ascent + descent + 12

pub view Board() {
  <Verdict plan={desk.plan}/>
  <Zoomable label="The panel" class="paper light">
    <div class="ruled">
      <Scale plan={desk.plan}/>
      <ol class="lines">
        for index, row in desk.plan.rows key index {
          <BoardLine plan={desk.plan} index={index} row={row}/>
        }
      </ol>
    </div>
  </Zoomable>
  <Legend/>
}

view Legend() {
  <p class="hint">
    "Press a word to measure it and say what may be done to it. Lock a line to keep it while you try other nibs."
  </p>
  <ul class="legend" aria-label="Key">
    <li class="key-stretch">"Stretch (keşide)"</li>
    <li class="key-alternate">"Alternate form"</li>
    <li class="key-tie">"Kept together"</li>
    <li class="key-short">"Dots short"</li>
    <li class="key-stack">"Stacked stretches"</li>
  </ul>
}

view Verdict(plan: Plan) {
  summary = plan.summary()
  guesses = count_unmeasured(plan.words)

  <div class="verdict" role="status">
    <h2>"{summary.lines.with_noun("line", "lines")} of {dots.with_unit(plan.measure)}"</h2>
    <span class="muted size">
      "{plan.pen.millimeters_text(plan.measure)} × {wording.height(plan)} mm"
    </span>
    <span class="row end">
      if summary.is_flawless() {
        <span class="badge success">{wording.praise(summary)}</span>
      }
      for flaw in wording.flaws(summary) { <span class="badge danger">{flaw}</span> }
      if guesses > 0 {
        <button class="small guesses" on.click={focus.select_unmeasured()}>
          "{guesses.with_noun("word", "words")} to measure"
        </button>
      }
      if plan.rows.any(row => row.hold != :free) {
        <button class="ghost small" on.click={desk.unlock_all()}>"Unlock all"</button>
      }
    </span>
  </div>
}

view Scale(plan: Plan) {
  step = if plan.measure > 200 * quarters_per_dot { 50 } else { 10 }

  <svg class="scale" viewBox="{-plan.extent()} -10 {plan.extent()} 10" aria-hidden="true">
    <path d={tick_path(plan.measure)}/>
    for dot in 0..=plan.measure / quarters_per_dot by step {
      <text x={-dot * quarters_per_dot} y="-5">"{dot}"</text>
    }
  </svg>
}

fn tick_path(measure: Int) -> Text {
  var path = ""
  for dot in 0..=measure / quarters_per_dot {
    path.add("M{-dot * quarters_per_dot} 0v{if dot % 5 == 0 { -3.5 } else { -1.8 }}")
  }

  path
}

view BoardLine(plan: Plan, index: Size, row: Row) {
  height = max(plan.pen.spacing, least_height)
  top = -ascent - (height - least_height) / 2 - 4
  is_locked = row.hold != :free

  <li class.locked={is_locked}>
    <span class="note">
      <span class="fill" class.missed={row.shortfall != 0}>{wording.fill(row)}</span>
      if wording.gaps(row) is some(gaps) { <small class="gaps">{gaps}</small> }
      if row.hold == :refitted { <small>"refitted"</small> }
    </span>
    <div class="track">
      <svg viewBox="{-plan.extent()} {top} {plan.extent()} {height}" aria-hidden="true">
        <path
          class="rules"
          d="M0 {top}v{height}M{-plan.measure} {top}v{height}M0 0H{-plan.measure}"
        />
        <LineDrawing plan={plan} index={index}/>
      </svg>
      for block in row.blocks key block.word { <WordButton plan={plan} block={block}/> }
    </div>
    // Its presses are kept from the frame, where a double click would zoom.
    <button
      class="head ghost small"
      aria-label="Lock line {index + 1}"
      aria-pressed={is_locked}
      data-tip={wording.hold(row.hold)}
      on.click={desk.toggle_lock(row.line)}
      on.pointerdown={event.stop_propagation()}
      on.dblclick={event.stop_propagation()}
    >
      <Icon name={if is_locked { icons.lock } else { icons.lock_open }}/>
      "{index + 1}"
    </button>
  </li>
}

// On a phone the word's editor is below the panel, and may be out of sight.
fn pick(word: Size) {
  focus.select(word)
  Window.scroll_into_view("sidebar")
}

// An unseen button that lies over a word's block.
view WordButton(plan: Plan, block: Block) {
  word = plan.words.get(block.word) else return
  percent = 100.0 / F64(plan.extent())

  <button
    class="plain pick"
    aria-label="Word {block.word + 1}, {word.text}"
    aria-pressed={focus.step == :words and focus.word == block.word}
    style.right="{F64(block.span.start) * percent}%"
    style.width="{F64(block.span.length()) * percent}%"
    on.click={pick(block.word)}
  ></button>
}
