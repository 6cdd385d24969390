// Divides a full-size guide among sheets of printer paper. Lengths here are in whole millimeters.

// Each is turned to be wider than it's high.
pub table Paper | label: Str  | width: Int | height: Int {
  a4            | "A4"        | 297        | 210
  a3            | "A3"        | 420        | 297
  letter        | "US Letter" | 279        | 215
}

// Printers can't reach the edge of the paper. style.css gives its pages the same margin.
const printer_margin = 10

// The strip at the foot of each sheet, which names it and has a bar to check the scale by.
pub const footer_height = 11

// Neighboring sheets share a strip this wide, by which they're lined up.
pub const overlap = 10

// How much of the guide one sheet shows.
pub fn Paper.window_width(self) -> Int { @width - 2 * printer_margin }

// A millimeter is kept spare, so that rounding can't push the footer onto a sheet of its own.
pub fn Paper.window_height(self) -> Int { @height - 2 * printer_margin - footer_height - 1 }

// Where each sheet begins, along one side of a guide that's `total` long.
pub fn starts(total: Size, window: Int) -> List<Int> {
  require overlap < window <= 1000

  // The sheets cover the whole length, with none to spare.
  claim result.size > 0 and result[0] == 0 and result[result.size - 1] + window >= total
  claim every i in 1..result.size { result[i] == result[i - 1] + window - overlap }
  claim every i in 1..result.size { result[i - 1] + window < total }

  var found: List<Int> = [0]
  while found[found.size - 1] + window < total {
    found.push(found[found.size - 1] + window - overlap)
  }

  found
}

expect starts(277, 277) == [0]
expect starts(278, 277) == [0, 267]
expect starts(545, 277) == [0, 267, 534]

spec fn is_on_a_sheet(at: Int, length: Int, starts: [Int], window: Int) -> Bool {
  any start in starts { start <= at and at + length <= start + window }
}

// Where to put a label that would begin at `wanted`, so that no edge of a sheet cuts it.
pub fn place_whole(wanted: Size, length: Size, starts: [Int], window: Size) -> Int {
  require starts.size > 0 and length <= window
  claim is_on_a_sheet(result, length, starts, window)

  start = starts.first_where(it => wanted + length <= it + window) else starts[starts.size - 1]
  Int(wanted).clamp(start, start + window - length)
}

expect [257, 258, 267, 524, 525].map(at => place_whole(at, 20, [0, 267], 277))
  == [257, 267, 267, 524, 524]
