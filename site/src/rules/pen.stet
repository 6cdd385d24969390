// The pen and the paper, and how dots turn into millimeters.
import ./dots { Hundredths, Length, quarters_per_dot }

// The nib's width, in hundredths of a millimeter.
pub type Nib = Int where 50 <= it <= 3000

// The room between the margins, in hundredths of a millimeter.
pub type Room = Int where 3000 <= it <= 300_000

// The distance from one baseline to the next, in quarters of a dot.
pub type Spacing = Length where it >= 8 * quarters_per_dot

// The nib makes a rhombus. Some masters count along its side, and others set the dots corner to
// corner, which makes each one longer by the square root of two.
pub table DotRule | label: Str         | per_thousand: Int {
  side            | "Side by side"     | 1000
  diagonal        | "Corner to corner" | 1414
}

// The most stretches that one line may have.
pub type StretchLimit = Int where 0 <= it <= max_stretch_limit
pub const max_stretch_limit = 9

pub data Pen {
  nib: Nib = 300,
  dot_rule: DotRule = :side,
  room: Room = 21_000,
  gap: Length = 4,
  spacing: Spacing = 48,
  closes_by: Length = 0,
  opens_by: Length = 0,
  most_stretches: StretchLimit? = none,
} where can_rule(nib, room)

// A line of thousands of dots can only be a slip, and would take minutes to plan.
pub const max_nibs_per_line = 600

pub fn can_rule(nib: Nib, room: Room) -> Bool { room <= nib * max_nibs_per_line }

// All that the planner needs to know of the pen. `measure` is the length of every line and `gap` is
// the usual space between two words, which may close or open by so much. All are in quarters of a
// dot.
pub data Ruler {
  measure: Measure,
  gap: Length,
  closes_by: Length = 0,
  opens_by: Length = 0,
  most_stretches: StretchLimit? = none,
}

pub type Measure = Int where 0 <= it <= max_measure
pub const max_measure = max_nibs_per_line * quarters_per_dot

pub fn Ruler.least_gap(self) -> Length { max(0, @gap - @closes_by) }

pub fn Ruler.most_gap(self) -> Int { @gap + @opens_by }

pub fn Ruler.has_range(self) -> Bool { @least_gap() < @most_gap() }

// A line's ease is how much wider its gaps are than usual, all together. It's negative if they're
// narrower, and its size either way is the line's give.
pub fn Ruler.least_ease(self, gaps: Int) -> Int { gaps * (@least_gap() - @gap) }

pub fn Ruler.most_ease(self, gaps: Int) -> Int { gaps * @opens_by }

// How much wider this many gaps can be than they are at their narrowest.
pub fn Ruler.play(self, gaps: Int) -> Int {
  claim result == play_of(self, gaps)

  @most_ease(gaps) - @least_ease(gaps)
}

pub spec fn play_of(ruler: Ruler, gaps: Int) -> Int {
  gaps * (min(ruler.closes_by, ruler.gap) + ruler.opens_by)
}

// Whether this many gaps can share the ease, with none outside her range.
pub spec fn keeps_to_range(ease: Int, gaps: Int, ruler: Ruler) -> Bool {
  -gaps * min(ruler.closes_by, ruler.gap) <= ease <= gaps * ruler.opens_by
}

const nanometers_per_hundredth = 10_000

fn Pen.dot_nanometers(self) -> Int {
  // A dot is the side of a square as wide as the nib, or its diagonal to within a thousandth.
  spec side = @nib * 10_000
  claim match @dot_rule {
    :side => result == side
    :diagonal => 1998 * side * side <= 1000 * result * result <= 2000 * side * side
  }

  @nib * @dot_rule.per_thousand * 10
}

// The margin is ruled at the last quarter dot that fits in the room.
pub fn Pen.ruler(self) -> Ruler {
  spec room = @room * nanometers_per_hundredth * quarters_per_dot
  claim result.measure * @dot_nanometers() <= room < (result.measure + 1) * @dot_nanometers()
  claim result.gap == @gap and result.most_stretches == @most_stretches
  claim result.closes_by == @closes_by and result.opens_by == @opens_by

  measure = @room * nanometers_per_hundredth * quarters_per_dot / @dot_nanometers()
  Ruler {
    measure,
    gap: @gap,
    closes_by: @closes_by,
    opens_by: @opens_by,
    most_stretches: @most_stretches,
  }
}

// How long a number of quarter dots is on paper.
pub fn Pen.millimeters(self, quarters: Int) -> F64 {
  F64(quarters) * F64(@dot_nanometers()) / F64(quarters_per_dot * 1_000_000)
}

// The same to a tenth of a millimeter, such as "187.5".
pub fn Pen.millimeters_text(self, quarters: Int) -> Text {
  @millimeters(quarters).to_fixed(1).without_trailing_zeros()
}

// Writes a Nib or a Room in millimeters, such as "2.75".
pub fn hundredths_text(hundredths: Int) -> Text {
  Hundredths.units(hundredths).text().without_trailing_zeros()
}
