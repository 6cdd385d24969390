// Draws one line as measured blocks, for the screen and for the printed guide. A unit is a quarter
// of a dot. The origin is where the baseline meets the right margin, so the writing runs toward
// negative x.
import ../rules/dots { quarters_per_dot }
import ../rules/lettering
import ../rules/placing { Block, Span }
import ../rules/plan { Plan }
import ../rules/words { Word }

// How far a block rises above the baseline, and falls below it.
pub const ascent = 22
pub const descent = 10

pub view LineDrawing(plan: Plan, index: Size) {
  row = plan.rows.get(index) else return
  around = plan.spans_around(index)
  gaps = row.gaps()

  <g class="line-drawing">
    for i, block in row.blocks key block.word {
      word = plan.words.get(block.word) else continue
      <WordBlock word={word} block={block}/>
      if gaps.get(i) is some(gap) {
        if word.link == :tied {
          <path
            class="tie"
            d="M{3 - gap.start} {descent}q{-3 - gap.length() / 2} 5 {-6 - gap.length()} 0"
          />
        }
        if row.line.ease != 0 {
          <text class="caption gap" x={middle(gap)} y={-ascent - 1}>{dots.text(gap.length())}</text>
        }
      }
      for stretch in block.stretches key stretch.place {
        <StretchMark span={stretch.span} is_stacked={around.any(it => it.overlaps(stretch.span))}/>
      }
    }
    if row.shortfall > 0 {
      <g class="shortfall">
        <DotRow span={Span { start: plan.measure - row.shortfall, end: plan.measure }} y={-4}/>
      </g>
    }
    if row.shortfall < 0 {
      <Band class="overrun" span={Span { start: plan.measure, end: plan.measure - row.shortfall }}/>
    }
  </g>
}

fn middle(span: Span) -> F64 { -F64(span.start + span.end) / 2.0 }

view Band(span: Span, ...rect) {
  <rect x={-span.end} y={-ascent} width={span.length()} height={ascent + descent} .../>
}

view WordBlock(word: Word, block: Block) {
  form = word.forms.get(block.form) else return
  is_guess = word.has_guessed_width(block.form)

  <g class="word" class.alternate={block.form > 0} class.guessed={is_guess}>
    <Band class="block" span={block.span}/>
    for i, piece in lettering.pieces(word.text, block) key i {
      if piece.is_rosette {
        <Rosette span={piece.span} number={piece.text}/>
        continue
      }
      <text
        class="script"
        lang="ar"
        x={middle(piece.span)}
        textLength={piece.span.length()}
        lengthAdjust="spacingAndGlyphs"
      >
        {piece.text}
      </text>
    }
    <text class="caption" x={middle(block.span)} y={descent + 5}>
      if block.form > 0 { "{form.name} · " }
      if is_guess { "≈" }
      {dots.text(form.width)}
    </text>
  </g>
}

// A ring of eight petals, which is 22 across with its stroke.
const petals = "M7.4 3.1A3.1 3.1 0 0 1 3.1 7.4A3.1 3.1 0 0 1 -3.1 7.4A3.1 3.1 0 0 1 -7.4 3.1A3.1 3.1 0 0 1 -7.4 -3.1A3.1 3.1 0 0 1 -3.1 -7.4A3.1 3.1 0 0 1 3.1 -7.4A3.1 3.1 0 0 1 7.4 -3.1A3.1 3.1 0 0 1 7.4 3.1z"

// Unlike the letters, it isn't pulled out of shape to fill its place.
view Rosette(span: Span, number: Str) {
  scale = F64(min(span.length(), 16)) / 22.0

  <g class="rosette" transform="translate({middle(span)} {(descent - ascent) / 2}) scale({scale})">
    <path d={petals}/>
    if number.is_empty() {
      <circle r="2.4"/>
    } else {
      <text lang="ar" font-size={min(12, 22 / number.char_count())}>{number}</text>
    }
  </g>
}

view StretchMark(span: Span, is_stacked: Bool) {
  <g class="stretch" class.stacked={is_stacked}>
    <Band span={span}/>
    <path class="stroke" d={stroke_path(span)}/>
    <DotRow span={span} y={-9}/>
    <text class="caption" x={middle(span)} y={-14}>"+{dots.text(span.length())}"</text>
  </g>
}

// A stretch sags and thickens toward its end, as it does under a reed pen.
fn stroke_path(span: Span) -> Text {
  (right, left) = (0.3 - F64(span.start), -0.3 - F64(span.end))
  length = right - left
  sag = min(length / 10.0, 3.5)
  (near, far) = (right - length * 0.3, left + length * 0.15)
  "M{right} -2.2 C{near} {sag - 2.2} {far} {sag - 2.2} {left} -2.2 V0 C{far} {sag * 1.5} {near} {sag * 1.1} {right} 0Z"
}

// Counts a length off in the pen's own rhombic dots. The last one is narrower if it's only a part.
view DotRow(span: Span, y: Int) {
  <path class="dots" d={dots_path(span, y)}/>
}

fn dots_path(span: Span, y: Int) -> Text {
  var path = ""
  for start in span.start..span.end by quarters_per_dot {
    half = F64(min(quarters_per_dot, span.end - start)) / 2.0
    path.add("M{-start} {y}l{-half} {-half} {-half} {half} {half} {half}z")
  }

  path
}
