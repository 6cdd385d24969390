import test_tabs { BrowserTab, css }
import ../helpers { enter, kalem, open_with, open_words, small_panel }
import ../rules/panel { Panel }
import ../rules/pen { Pen }
import ../rules/samples { form, word_of }
import ../rules/words { Form, Join, Word }

test "each word and stretch is listed with its place on the paper" with test_tabs {
  tab = open_with()
  tab.click("Measurements in millimeters")
  expect tab.texts(css(".measurements tbody :is(th, td)")).chunks(7).map(row => row.join(" | "))
    == [
      "قلم | 1 | Usual | 17 | 0–68 mm | 1 dot, 4 mm | 7 dots at 24–52 mm",
      "حسن | 1 | Usual | 12 | 72–120 mm |  | ",
      "كتاب | 2 | Usual | 15 | 0–60 mm | 1 dot, 4 mm | ",
      "خط | 2 | Usual | 11 | 64–108 mm |  | ",
    ]
}

test "an alternate form is listed by its name, with both of its stretches" with test_tabs {
  long = Form { ..form(92, joins: [(8, 12, 12), (24, 16, 16)]), name: "Long" }
  tab = open_with(panel: Panel([word_of([form(40), long])], pen: small_panel().pen))
  tab.click("Measurements in millimeters")
  expect tab.texts(css(".measurements tbody :is(th, td)")).join(" | ")
    == "مستقيم | 1 | Long | 30 | 0–120 mm |  | 3 dots at 8–20 mm; 4 dots at 36–52 mm"
}

test "gaps that aren't the usual are listed, and shown on their line" with test_tabs {
  tab = open_words([kalem("9"), kalem("9"), kalem("9¼")])
  expect tab.count(css(".gaps, .gap")) == 0
  enter(tab, "Gaps may open by", "¼")
  expect tab.texts(css(".note .gaps")) == ["gaps of 1¼"]
  enter(tab, "Gaps may open by", "½")
  expect tab.texts(css(".note .gaps")) == ["gaps of 1½, then 1¼"]
  expect tab.texts(css(".lines .gap")) == ["1½", "1¼"]

  tab.click("Measurements in millimeters")
  cells = tab.texts(css(".measurements tbody :is(th, td)")).chunks(7)
  expect cells.map(row => row[4..6].join(" | "))
    == ["0–36 mm | 1½ dots, 6 mm", "42–78 mm | 1¼ dots, 5 mm", "83–120 mm | "]
}

// A browser may take 15 px each for the page's scroll bar and the table's, which these tests lack.
fn expect_whole_table_in_sight(tab: BrowserTab) {
  tab.resize(1150 - each(0, 30), 800)
  tab.click("Measurements in millimeters")
  table = tab.bounding_box(css(".measurements"))
  last = tab.bounding_box(css(".measurements th", text: "Stretches"))
  expect tab.count(css(".measurements thead th")) == 7
  expect last.x + last.width <= table.x + table.width
  expect not tab.overflows_horizontally(css("html, .measurements, .measurements :is(th, td)"))
}

test "every column is in sight in a window of 1,150 px" with test_tabs {
  join = Join { place: 1, at: 3 * 4, least: 3 * 4, most: 4 * 4 }
  word = Word { ..kalem("7"), forms: [Form { name: "Usual", width: 7 * 4, joins: [join] }] }
  expect_whole_table_in_sight(open_with(panel: Panel([word, word, word], pen: small_panel().pen)))
}

test "long words, names and figures aren't cut off in that window" with test_tabs {
  long = Form { ..form(401, joins: [(8, 13, 13), (391, 17, 17)]), name: "Returning ya, very long" }
  word = Word { ..word_of([long]), text: "فَأَسْقَيْنَاكُمُوهُ" }
  pen = Pen { nib: 475, room: 155_000, gap: 5 }
  expect_whole_table_in_sight(open_with(panel: Panel(List.filled(30, word), pen: pen)))
}
