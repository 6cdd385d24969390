// The ruling guide, a sheet at a time. A unit in a sheet's picture is a millimeter on paper.
import ../desk
import ../guide { border }
import ../rules/dots
import ../rules/pen { hundredths_text }
import ../rules/plan { Plan, Row }
import ../rules/sheets { footer_height, overlap }
import ../wording
import ./drawing { LineDrawing, ascent, descent }

pub view GuideSheets() {
  if not guide.is_printable {
    <p class="alert warning">
      "This guide would take {guide.sheet_count} sheets, and the page prints up to {guide.max_sheets}. Try a narrower nib or larger paper."
    </p>
    return
  }

  <div
    class="sheets paper-{guide.printing.paper.name}"
    class.no-letters={not guide.printing.shows_letters}
    style.--columns={guide.columns.size}
  >
    for row, top in guide.rows key row {
      for column, right in guide.columns key column {
        <Sheet plan={desk.plan} row={row} column={column} top={top} right={right}/>
      }
    }
  </div>
}

view Sheet(plan: Plan, row: Size, column: Size, top: Int, right: Int) {
  (width, height) = (guide.printing.paper.window_width(), guide.printing.paper.window_height())
  name = "Sheet {row * guide.columns.size + column + 1} of {guide.sheet_count}"

  <div class="sheet">
    <svg
      width="{width}mm"
      height="{height + footer_height}mm"
      viewBox="0 0 {width} {height + footer_height}"
      role="img"
      aria-label={name}
    >
      <svg
        class="window"
        width={width}
        height={height}
        viewBox="{-right - width} {top} {width} {height}"
      >
        <Ruling plan={plan} from={top} to={top + height}/>
        <path class="seam" d={seam_path(right + width, top + height)}/>
      </svg>
      <g transform="translate(0 {height})">
        <Footer
          plan={plan}
          width={width}
          name={
            if guide.sheet_count == 1 {
              name
            } else {
              "{name}: row {row + 1}, column {column + 1} from the right"
            }
          }
        />
      </g>
    </svg>
  </div>
}

// A seam runs down the middle of each strip that two sheets share, so it's printed on both.
fn seam_path(left: Int, bottom: Int) -> Text {
  upright = guide.columns[1..].map(right => "M{-right - overlap / 2} 0V{bottom}")
  level = guide.rows[1..].map(top => "M0 {top + overlap / 2}H{-left}")
  (upright + level).join("")
}

// Each line's blocks are centered in its share of the height.
fn baseline(plan: Plan, index: Size) -> Int {
  index * plan.pen.spacing + (plan.pen.spacing + ascent - descent) / 2
}

// How far a baseline runs past each margin, in millimeters. Its number and its note stand beyond
// that.
const overhang = 4

// The room that's left clear beside a number or a note, in millimeters.
const clearance = 1

// Draws the lines that come near the part of the guide between `from` and `to`.
view Ruling(plan: Plan, from: Int, to: Int) {
  reach = plan.pen.millimeters(ascent + descent)

  <g class="ruling" transform="translate({-border} {border}) scale({plan.pen.millimeters(1)})">
    <path
      class="margins"
      stroke-width={0.25 / plan.pen.millimeters(1)}
      d="M0 0V{plan.height()}M{-plan.measure} 0V{plan.height()}"
    />
    for index, row in plan.rows key index {
      down = F64(border) + plan.pen.millimeters(baseline(plan, index))
      if down + reach < F64(from) or down - reach > F64(to) { continue }
      <g class="ruled-line" transform="translate(0 {baseline(plan, index)})">
        <LineDrawing plan={plan} index={index}/>
        // The baseline and its labels are the same size on paper, whatever the nib.
        <g transform="scale({1.0 / plan.pen.millimeters(1)})">
          <path
            class="baseline"
            d="M{overhang} 0H{-plan.pen.millimeters(plan.measure) - F64(overhang)}"
          />
          <text class="number" x={overhang + clearance} y="1">"{index + 1}"</text>
          if row.shortfall != 0 or row.spare > 0 { <Note plan={plan} row={row}/> }
        </g>
      </g>
    }
  </g>
}

// A note is placed before it's drawn, so it's given a length and set to just that. In the sheets'
// type of 2.8 mm, a character is about this many tenths of a millimeter wide.
const character_tenths = 15

// Says what a line leaves, just past its left end, or as near as it can be whole on a sheet. It
// hangs below the baseline, but never below its line's blocks, which the next line's may touch.
view Note(plan: Plan, row: Row) {
  text = wording.fill(row)
  length = text.char_count() * character_tenths / 10
  line_end = border + guide.whole_millimeters(plan, plan.measure - min(row.shortfall, 0))
  right = sheets.place_whole(
    line_end + overhang,
    length + 2 * clearance,
    guide.columns,
    guide.printing.paper.window_width(),
  )

  <text
    class={if row.spare > 0 { "spare" } else { "missed" }}
    x={border - right - clearance - length}
    y={min(3.0, plan.pen.millimeters(descent) - 1.0)}
    textLength={length}
    lengthAdjust="spacingAndGlyphs"
  >
    {text}
  </text>
}

view Footer(plan: Plan, width: Int, name: Str) {
  <path class="bar" d="M1 3v3h100v-3M51 6v-2"/>
  <text x="1" y="9.5">"This bar is 100 mm long. If it isn’t, print again at 100%."</text>
  if wording.guessed_stretches(plan) is some(warning) {
    <text class="guess-count" x="106" y="6">{warning}</text>
  }

  filling = wording.filling(plan.pen)

  if not filling.is_empty() {
    <text class="end filling" x={width - 1} y="2.4">{filling.join(" · ")}</text>
  }
  <text class="end name" x={width - 1} y="6">{name}</text>
  <text class="end facts" x={width - 1} y="9.5">
    "Nib {hundredths_text(plan.pen.nib)} mm · lines of {dots.with_unit(plan.measure)}, {plan.pen.millimeters_text(plan.measure)} mm · baselines {plan.pen.millimeters_text(plan.pen.spacing)} mm apart"
  </text>
}
