// Every word's place in figures, for marking the paper with a ruler.
import fields
import icons { Icon }
import extra/data_table
import ../desk
import ../rules/dots
import ../rules/placing { Block, Span, Stretch }
import ../rules/plan { Plan }

pub data Entry {
  id: Text,
  word: Text,
  line: Int,
  form: Text,
  width: Text,
  place: Text,
  gap: Text,
  stretches: Text,
}

pub Entry is fields.Fields

fn entry(plan: Plan, line: Int, block: Block, gap: Span?, is_line_guessed: Bool) -> Entry {
  word = plan.words[block.word]
  Entry {
    id: "{block.word}",
    word: word.text,
    line,
    form: word.forms[block.form].name,
    width: "{sign(word.has_guessed_width(block.form))}{dots.text(block.span.length())}",
    place: place(plan, block.span, is_line_guessed),
    gap: gap.map(it => describe_gap(plan, it.length())) else "",
    stretches: block.stretches.map(it => describe(plan, it, is_line_guessed)).join("; "),
  }
}

fn sign(is_guess: Bool) -> Str {
  if is_guess { "≈" } else { "" }
}

fn describe(plan: Plan, stretch: Stretch, is_line_guessed: Bool) -> Text {
  is_guess = is_line_guessed or stretch.starts_at_guess
  "{dots.with_unit(stretch.span.length())} at {place(plan, stretch.span, is_guess)}"
}

fn describe_gap(plan: Plan, length: Int) -> Text {
  "{dots.with_unit(length)}, {plan.pen.millimeters_text(length)} mm"
}

fn place(plan: Plan, span: Span, is_guess: Bool) -> Text {
  "{sign(is_guess)}{plan.pen.millimeters_text(span.start)}–{plan.pen.millimeters_text(span.end)} mm"
}

fn entries(plan: Plan) -> List<Entry> {
  var found = List<Entry>()
  for i, row in plan.rows {
    gaps = row.gaps()

    // A width can move even the words before it, by changing their stretches, gaps or centering.
    is_guessed = row.blocks.any(block => plan.words[block.word].has_guessed_width(block.form))
    for at, block in row.blocks {
      found.push(entry(plan, i + 1, block, gaps.get(at), is_guessed))
    }
  }

  found
}

pub view Measurements() {
  var is_open = false

  <button
    class="ghost small disclosure"
    aria-expanded={@is_open}
    on.click={@is_open = not @is_open}
  >
    <Icon name={if @is_open { icons.chevron_down } else { icons.chevron_right }}/>
    "Measurements in millimeters"
  </button>
  if @is_open { <MeasurementTable/> }
}

// The words' order is the point of the table, so it can't be sorted. The widths leave room for the
// stretches in a window of 1,150 px, even with scroll bars.
view MeasurementTable() {
  live columns = [
    data_table.column("word", "Word", sortable: false, width: 90),
    data_table.column("line", "Line", sortable: false, width: 48),
    data_table.column("form", "Form", sortable: false, width: 110),
    data_table.column("width", "Dots in all", sortable: false, width: 56, numeric: true),
    data_table.column("place", "From the right margin", sortable: false, width: 128, numeric: true),
    data_table.column(
      "gap",
      "Gap after",
      sortable: false,
      width: 100,
      numeric: true,
      cell_class: "wrap",
    ),
    data_table.column("stretches", "Stretches", sortable: false, cell_class: "wrap"),
  ]
  live table = data_table.table(entries(desk.plan), it => it.id, @columns, is_paged: false)

  <data_table.Table
    table={@table}
    label="Measurements"
    class="measurements"
    style.max-height="70vh"
  />
}
