// The ruling guide's size on paper, and how it's to be printed.
import json { Json }
import storage
import ./desk
import ./rules/plan { Plan }
import ./rules/sheets { Paper }

// The blank edge round the ruling, in millimeters.
pub const border = 12

// More sheets than this would be a slip in the nib or the spacing, and would stall the browser.
pub const max_sheets = 150

pub data Printing { paper: Paper = :a4, shows_letters: Bool = true }
Printing is Json

live store = storage.slot("printing", Printing {})

pub live printing = @store.value

// Where each column of sheets begins from the right, and each row from the top.
pub live columns =
  sheets.starts(with_border(desk.plan, desk.plan.extent()), @printing.paper.window_width())

pub live rows =
  sheets.starts(with_border(desk.plan, height(desk.plan)), @printing.paper.window_height())

pub live sheet_count = @columns.size * @rows.size
pub live is_printable = @sheet_count <= max_sheets

pub fn set(printing: Printing) { @store.set(printing) }

// The last line's captions hang this far below its share of the height, in quarters of a dot.
const foot = 8

fn height(plan: Plan) -> Int { plan.height() + foot }

fn with_border(plan: Plan, quarters: Int) -> Size { whole_millimeters(plan, quarters) + 2 * border }

pub fn whole_millimeters(plan: Plan, quarters: Int) -> Size {
  plan.pen.millimeters(quarters).ceil().to_int() else panic("a length is finite")
}
