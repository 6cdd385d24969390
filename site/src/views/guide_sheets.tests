import json
import test_tabs { BrowserTab, css }
import ../helpers {
  attributes, enter, fills, open_new, open_with, open_words, small_panel, stretches, toasts, widths,
  word_in_dots,
}
import ../rules/panel { Panel }
import ../rules/pen { Pen }
import ../rules/samples { word }
import ../rules/words { Word }

with test_tabs

fn open_guide(pen: Pen = small_panel().pen) -> BrowserTab {
  var panel = small_panel()
  panel.set_pen(pen)
  tab = open_with(panel: panel)
  tab.click("Guide")
  tab
}

// An element's box on its sheet as left, top, width and height. These are in millimeters as they'd
// be printed, and are measured from the sheet's top right corner.
fn printed_box(tab: BrowserTab, selector: Str) -> List<Text> {
  sheet = tab.bounding_box(css(".sheet > svg"))
  part = tab.bounding_box(css(selector))
  pixels = [sheet.x + sheet.width - part.x - part.width, part.y - sheet.y, part.width, part.height]
  pixels.map(it => (it * 277.0 / sheet.width).to_fixed(0))
}

test "the guide is drawn at full size" {
  tab = open_guide(pen: Pen { nib: 500, room: 15_000 })
  expect tab.attribute(css(".sheet > svg"), "width") == "277mm"
  expect tab.attribute(css(".sheet > svg"), "viewBox") == "0 0 277 189"
  expect tab.texts(css(".sheet .facts"))
    == ["Nib 5 mm · lines of 30 dots, 150 mm · baselines 60 mm apart"]

  expect attributes(tab, ".margins", ["d"]) == "M0 0V96M-120 0V96"
  expect attributes(tab, ".ruled-line:last-child .baseline", ["d"]) == "M4 0H-154"

  // The stretch begins 6 dots inside the 12 mm border, and is 7 dots long.
  expect printed_box(tab, ".sheet .stretch rect") == ["42", "22", "35", "40"]
  expect printed_box(tab, ".sheet .ruled-line:last-child .word:first-child .block")
    == ["12", "82", "75", "40"]
  expect tab.texts(css(".sheet .missed")) == ["3 dots short"]
}

// A quarter dot is a millimeter. The first word's second join is at 24, and its first stretch
// pushes it to 36, where it stands over the stretch on the next line.
test "a word's second stretch is printed, and marked as stacked, where the first has pushed it" {
  words = [word(92, joins: [(8, 12, 12), (24, 16, 16)]), word(100, joins: [(40, 20, 20)])]
  tab = open_words(words)
  tab.click("Guide")
  expect tab.texts(css(".sheet .stacked .caption")) == ["+4", "+5"]
  box = printed_box(tab, ".sheet .ruled-line:not(:last-child) .stacked rect")
  expect (box[0], box[2]) == ("48", "16")  // That's with the border of 12 mm.
}

test "dots that are counted corner to corner are printed at their full size" {
  // A dot is 7.07 mm. The stretch begins 6 dots inside the 12 mm border, and is 7 dots long.
  tab = open_guide(pen: Pen { nib: 500, room: 21_210, dot_rule: :diagonal, spacing: 32 })
  box = printed_box(tab, ".sheet .stretch rect")
  expect (box[0], box[2]) == ("54", "49")
}

test "a guide takes a second sheet as soon as its border wouldn't fit on one" {
  (room, button) = each((25_300, "Print 1 sheet"), (25_400, "Print 2 sheets"))
  expect open_guide(pen: Pen { nib: 400, room }).is_visible(button)
}

// The first baseline is 162 mm down, and its blocks reach to 187. The second sheet begins at 168.
test "a line that only hangs down onto a sheet is printed there too" {
  tab = open_guide(pen: Pen { nib: 1000, room: 25_000, spacing: 108 })
  expect tab.texts(css(".sheet:nth-child(2) .number")).has("1")
}

test "a large guide runs over several sheets, which share their seams" {
  tab = open_guide(pen: Pen { nib: 1000, room: 30_000 })  // That's 324 by 284 mm in all.
  expect tab.is_visible("Print 4 sheets")
  expect tab.texts(css(".sheet .name"))[1] == "Sheet 2 of 4: row 1, column 2 from the right"
  windows =
    [1, 2, 3, 4].map(n => tab.attribute(css(".sheet:nth-child({n}) .window"), "viewBox") else "")
  expect windows == ["-277 0 277 178", "-544 0 277 178", "-277 168 277 178", "-544 168 277 178"]
  expect tab.attribute(css(".sheet:nth-child(4) .seam"), "d") == "M-272 0V346M0 173H-544"

  // The second line's blocks run from 152 to 232 mm down, so they're on both rows of sheets.
  expect tab.texts(css(".sheet:nth-child(1) .number")) == ["1", "2"]
  expect tab.texts(css(".sheet:nth-child(3) .number")).has("2")

  tab.type("Printer paper", "a3")
  tab.reload()
  tab.click("Guide")
  expect tab.is_visible("Print 2 sheets")
}

test "a line that crosses the margin isn't cut off" {
  tab = open_with()
  tab.click("Word 3, كتاب")
  enter(tab, "Width", "70")
  tab.click("Guide")
  expect tab.texts(css(".sheet .name")).size == 2
  expect tab.texts(css(".sheet:first-child .missed"))[0] == "40 dots over"
}

test "a guide of hundreds of sheets is refused" {
  tab = open_guide(pen: Pen { nib: 3000, room: 90_000, spacing: 800 })
  expect tab.has_text(css(".alert"), "would take 288 sheets")
    and tab.is_disabled("Print 288 sheets")
}

test "the type can be left off the guide" {
  tab = open_guide()
  expect tab.count(css(".no-letters")) == 0
  tab.click("Show the words in pale type")
  expect tab.count(css(".no-letters")) == 1
}

test "she's warned before printing a width that's only a guess" {
  tab = open_guide()
  expect tab.count(css(".alert")) == 0
  tab.click("Edit text")
  tab.type("Text", "قلم حسن نون")
  tab.click("Use this text")
  tab.click("Guide")
  expect tab.texts(css(".alert")) == ["The width of 1 word is only a guess."]
}

test "a word is printed whole, though its join is said to start at its very edge" {
  tab = open_with()
  enter(tab, "Starts at, after letter 2 of Usual", each("0", "10"))
  tab.click("Guide")
  expect tab.texts(css(".sheet .script")).join("").replace("\u{200d}", "") == "قلمحسنكتابخط"
}

// The stretches in the table of millimeters, then the warnings in the Guide tab and on its sheets.
fn guess_marks(tab: BrowserTab) -> (List<Text>, List<Text>, List<Text>) {
  tab.click("Measurements in millimeters")
  listed = tab.texts(css(".measurements tbody td:last-child")).filter(it => not it.is_empty())
  tab.click("Guide")
  marks = (listed, tab.texts(css(".alert")), tab.texts(css(".sheet .guess-count")))
  tab.click("Words")
  marks
}

test "a stretch that starts at a guess is marked, until she enters its position" {
  tab = open_new("الرحيم")
  tab.click("Permit stretch after letter 5 of Usual")
  enter(tab, "Width", "20")
  expect fills(tab) == ["41 dots short"] and stretches(tab) == ["+9"]
  warning: List<Text> = ["1 stretch starts at a guess."]
  expect guess_marks(tab) == (["9 dots at ≈47.3–74.3 mm"], warning, warning)

  enter(tab, "Starts at, after letter 5 of Usual", "15")
  expect guess_marks(tab) == (["9 dots at 45–72 mm"], [], [])
  enter(tab, "Width", "18")
  expect widths(tab, 1) == ["18"] and tab.value("Starts at, after letter 5 of Usual") == "15"
  enter(tab, "Width", "14")
  expect widths(tab, 1) == ["18"] and toasts(tab).contains("Move the join first")
}

// A quarter dot is 2½ mm. The last word fills its line as it is, so its guess isn't stretched.
test "only the guesses that the plan stretches are counted, on every sheet" {
  words = [
    word(92, joins: [(8, 12, 12), (24, 16, 16)]),
    word(100, joins: [(80, 20, 20)]),
    word(120, joins: [(40, 20, 20)]),
  ]
  guessed = words.map(it => {
    var marked = copy it
    for edit join in marked.forms[0].joins { join.is_guess = join.at > 8 }
    marked
  })

  tab = open_with(panel: Panel(guessed, pen: Pen { nib: 1000, room: 30_000 }))
  warning = "2 stretches start at a guess."
  expect guess_marks(tab)
    == (
      ["3 dots at 20–50 mm; 4 dots at ≈90–130 mm", "5 dots at ≈200–250 mm"],
      [warning],
      List.filled(6, warning),
    )
}

test "every sheet states any range and limit" {
  large = Pen { nib: 1000, room: 30_000 }
  (pen, stated) = each(
    (large, ""),
    (Pen { ..large, closes_by: 6 }, "Gaps from 0 to 1 dot"),
    (Pen { ..large, most_stretches: 1 }, "At most 1 stretch on a line"),
    (
      Pen { ..large, closes_by: 1, opens_by: 2, most_stretches: 2 },
      "Gaps from ¾ to 1½ dots · At most 2 stretches on a line",
    ),
  )
  expect open_guide(pen: pen).texts(css(".sheet .filling"))
    == List.filled(if stated.is_empty() { 0 } else { 4 }, Text(stated))
}

test "gaps that give are printed at their full size, with their figures" {
  tab = open_words([word_in_dots(9, link: :tied), word_in_dots(9), word_in_dots(9.25)])
  tab.click("Pen")
  enter(tab, "Gaps may open by", "½")
  tab.click("Guide")
  expect tab.texts(css(".sheet .gap")) == ["1½", "1¼"]
  expect attributes(tab, ".sheet .tie", ["d"]) == "M-33 10q-6 5 -12 0"
  expect printed_box(tab, ".sheet :nth-child(3 of .word) .block")[0] == "95"  // 83 and the border.
}

test "a centered line is printed where it stands" {
  tab = open_words([word_in_dots(9), word_in_dots(7.75)])
  tab.click("Word 2, قلم")
  tab.click("Center this line")
  tab.click("Guide")
  expect printed_box(tab, ".sheet .word:first-child .block")[0] == "36"  // 24 and the border.
  expect tab.texts(css(".sheet .spare")) == ["Centered, 12¼ dots spare"]
  expect tab.count(css(".sheet .missed")) == 0
}

// What an element covers, in millimeters from its sheet's top left corner.
data Area { left: F64, top: F64, right: F64, bottom: F64 }

fn area(tab: BrowserTab, selector: Str, sheet: Int = 1) -> Area {
  paper = tab.bounding_box(css(".sheet:nth-child({sheet}) > svg"))
  part = tab.bounding_box(css(".sheet:nth-child({sheet}) {selector}"))
  scale = 277.0 / paper.width
  (left, top) = ((part.x - paper.x) * scale, (part.y - paper.y) * scale)
  Area { left, top, right: left + part.width * scale, bottom: top + part.height * scale }
}

fn Area.level(self) -> F64 { (@top + @bottom) / 2.0 }

fn Area.touches(self, other: Area) -> Bool {
  @left < other.right and other.left < @right and @top < other.bottom and other.top < @bottom
}

fn on_line(line: Int, selector: Str) -> Text { ":nth-child({line} of .ruled-line) {selector}" }

test "a line's note is by that line, with a fine nib and close lines too" {
  set_time_limit(120s)
  (nib, spacing) = (each(100, 200, 400), each(8, 12))
  words = [
    word_in_dots(14),
    word_in_dots(15, text: "نون"),
    word_in_dots(12, text: "خط"),
    word_in_dots(12, text: "قلب"),
  ]

  tab = open_with(panel: Panel(words, pen: Pen { nib, room: 30 * nib, spacing: 4 * spacing }))
  for expected in ["5 dots short", "Centered, 5 dots spare"] {
    tab.click("Guide")
    expect tab.texts(css(".missed, .sheet .spare")) == [expected]
    note = area(tab, ":is(.missed, .spare)")
    away = [1, 2].map(line => (area(tab, on_line(line, ".baseline")).level() - note.level()).abs())
    expect away[1] < away[0]
    for word in [".word:first-child", ".word:last-child"] {
      expect not note.touches(area(tab, on_line(1, word)))
    }

    tab.click("Words")
    tab.click("Word 4, قلب")
    tab.click("Center this line")
  }
}

// Three words that keep together, and make a line that's this many quarters of a dot long.
fn line_of(length: Int) -> List<Word> {
  third = length / 3
  [word(third, link: :tied), word(third, link: :tied), word(length - 2 * third, link: :line_end)]
}

// The middle line is 8 mm over. It leaves room on the sheet, leaves only the border, ends just
// before a seam, or ends just after one.
test "any note is whole on a sheet, at full size, by its own baseline and off the other lines" {
  set_time_limit(180s)
  (nib, spacing) = each((50, 32), (100, 32), (100, 48), (200, 32), (400, 48))
  tab = open_with()
  for room in [11_200, 24_500, 24_700, 28_000] {
    pen = Pen { nib, room, spacing, gap: 0 }
    measure = pen.ruler().measure
    var panel =
      Panel(line_of(measure - 1) + line_of(measure + 3200 / nib) + line_of(measure - 42), pen: pen)
    panel.set_centered(8, true)
    tab.store(:local, "panel", json.encode(panel))
    tab.click("Guide")
    for line in 1..=3 {
      part = on_line(line, ":is(.missed, .spare)")
      sheet = List.filled_by(tab.count(css(".sheet")), i => i + 1).first_where(it => {
        seen = area(tab, part, sheet: it)
        0.0 <= seen.left and seen.right <= 277.0
      }) else panic("no sheet has all of line {line}'s note, where the line is {room} long")

      note = area(tab, part, sheet: sheet)
      expect note.bottom - note.top >= 2.8
      away = (area(tab, on_line(line, ".baseline"), sheet: sheet).level() - note.level()).abs()
      expect away < pen.millimeters(spacing) / 2.0

      // It's off its own words too, wherever the sheet has room.
      for other in 1..=3 {
        if other == line and room == 24_500 { continue }
        expect not note.touches(
          area(tab, on_line(other, ":nth-child(3 of .word) .block"), sheet: sheet)
        )
      }
    }
  }
}
