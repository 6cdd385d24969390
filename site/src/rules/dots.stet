// Lengths in pen dots. They're counted in whole quarters of a dot, so that every sum is exact.

pub const quarters_per_dot = 4

// No one word, stretch or gap is longer than this, which keeps the planner's tables small.
pub const max_dots = 200
pub const max_length = max_dots * quarters_per_dot

// A measurement that the calligrapher enters, in quarters of a dot.
pub type Length = Int where 0 <= it <= max_length

const fractions: List<Text> = ["", "¼", "½", "¾"]

// Writes a number of quarters as dots, such as "7½".
pub fn text(quarters: Int) -> Text {
  require quarters >= 0

  (whole, part) = (quarters / quarters_per_dot, quarters % quarters_per_dot)
  if whole == 0 and part > 0 { fractions[part] } else { "{whole}{fractions[part]}" }
}

// The same with its unit, such as "½ dot" or "7½ dots".
pub fn with_unit(quarters: Int) -> Text {
  require quarters >= 0

  "{text(quarters)} {if 0 < quarters <= quarters_per_dot { "dot" } else { "dots" }}"
}

pub type Hundredths = Decimal(2)

// Reads "7.5", or "7,5" as it's written in Turkish.
pub fn read_number(typed: Str) -> Hundredths? { Hundredths.read(typed.trim().replace(",", ".")) }

// Reads "7½", "7 1/2", "7.5" or "7,5". Anything between two quarters is refused, and never rounded.
pub fn read(typed: Str) -> Length? {
  var spelled: Text = typed.trim()
  for (sign, ratio, decimals) in [("¼", "1/4", ".25"), ("½", "1/2", ".5"), ("¾", "3/4", ".75")] {
    if spelled == ratio { spelled = decimals }
    spelled = spelled.replace(" {ratio}", decimals).replace(" {sign}", decimals)
    spelled = spelled.replace(sign, decimals)
  }

  hundredths = (try read_number(spelled)).units
  if hundredths % 25 != 0 { return none }
  Length.of(hundredths / 25)
}
