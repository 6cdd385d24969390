import test_tabs { BrowserTab, css }
import ../helpers {
  cells, enter, fills, open_measured, open_new, open_with, open_words, small_panel, word_in_dots,
}
import ../rules/panel { Panel }
import ../rules/pen { Pen }
import ../rules/samples { form, word_of }
import ../rules/words { Form, Join, Link, Word }

test "each word and stretch is listed with its place on the paper" with test_tabs {
  tab = open_with()
  tab.click("Measurements in millimeters")
  expect cells(tab).map(row => row.join(" | ")) == [
    "قلم | 1 | Usual | 17 | 0–68 mm | 1 dot, 4 mm | 7 dots at 24–52 mm",
    "حسن | 1 | Usual | 12 | 72–120 mm |  | ",
    "كتاب | 2 | Usual | 15 | 0–60 mm | 1 dot, 4 mm | ",
    "خط | 2 | Usual | 11 | 64–108 mm |  | ",
  ]
}

test "an alternate form is listed by its name, with both of its stretches" with test_tabs {
  long = Form { ..form(92, joins: [(8, 12, 12), (24, 16, 16)]), name: "Long" }
  tab = open_words([word_of([form(40), long])])
  tab.click("Measurements in millimeters")
  expect tab.texts(css(".measurements tbody :is(th, td)")).join(" | ")
    == "مستقيم | 1 | Long | 30 | 0–120 mm |  | 3 dots at 8–20 mm; 4 dots at 36–52 mm"
}

test "gaps that aren't the usual are listed, and shown on their line" with test_tabs {
  tab = open_words([word_in_dots(9), word_in_dots(9), word_in_dots(9.25)])
  tab.click("Pen")
  expect tab.count(css(".gaps, .gap")) == 0
  enter(tab, "Gaps may open by", "¼")
  expect tab.texts(css(".note .gaps")) == ["gaps of 1¼"]
  enter(tab, "Gaps may open by", "½")
  expect tab.texts(css(".note .gaps")) == ["gaps of 1½, then 1¼"]
  expect tab.texts(css(".lines .gap")) == ["1½", "1¼"]

  tab.click("Measurements in millimeters")
  expect cells(tab).map(row => row[4..6].join(" | "))
    == ["0–36 mm | 1½ dots, 6 mm", "42–78 mm | 1¼ dots, 5 mm", "83–120 mm | "]
}

test "a line with one gap gives it in the singular" with test_tabs {
  tab = open_measured("قلم نون", ["14", "14½"])
  tab.click("Pen")
  enter(tab, "Gaps may open by", "½")
  expect fills(tab) == ["Full"] and tab.texts(css(".note .gaps")) == ["gap of 1½"]
  tab.click("Measurements in millimeters")
  expect cells(tab).map(row => row[5]) == ["1½ dots, 6 mm", ""]
}

test "a guessed width is marked, and so is every place on its line" with test_tabs {
  tab = open_new("قلم نون\nخط", pen: small_panel().pen)
  for (word, width) in [("Word 2, نون", "9"), ("Word 3, خط", "6")] {
    tab.click(word)
    enter(tab, "Width", width)
  }

  tab.click("Measurements in millimeters")
  expect cells(tab).map(row => row[3..6].join(" | "))
    == ["≈7½ | ≈0–30 mm | 1 dot, 4 mm", "9 | ≈34–70 mm | ", "6 | 0–24 mm | "]

  tab.click("Word 1, قلم")
  enter(tab, "Width", "8")
  expect cells(tab).map(row => row[3..6].join(" | "))
    == ["8 | 0–32 mm | 1 dot, 4 mm", "9 | 36–72 mm | ", "6 | 0–24 mm | "]
  expect not tab.has_text(css(".measurements"), "≈")
}

test "a stretch beside a guessed width is marked, but doesn't start at a guess" with test_tabs {
  tab = open_words([
    word_in_dots(10, join: (6, 3, 9)),
    Word { ..word_in_dots(12), is_measured: false },
  ])
  tab.click("Measurements in millimeters")
  expect cells(tab).map(row => "{row[3]} | {row[4]} | {row[6]}")
    == ["17 | ≈0–68 mm | 7 dots at ≈24–52 mm", "≈12 | ≈72–120 mm | "]
  tab.click("Guide")
  expect tab.texts(css(".alert, .guess-count")) == ["The width of 1 word is only a guess."]
}

data Drawn {
  width: u8,
  is_measured: Bool,
  has_alternate: Bool,
  is_join_guessed: Bool,
  ends_line: Bool,
}

// An older page let a word have an alternate while its usual width was a guess.
fn Drawn.word(self) -> Word {
  join = Join { place: 1, at: 4, least: 4, most: 20, is_guess: @is_join_guessed }
  usual = Form { name: "Usual", width: 8 + Int(@width) % 60, joins: [join] }
  alternates: List<Form> = if @has_alternate {
    [Form { ..usual, name: "Wide", width: 70 }]
  } else {
    []
  }

  link: Link = if @ends_line { :line_end } else { :open }
  Word { ..word_of([usual] + alternates, link: link), is_measured: @is_measured }
}

test "a figure has “≈” just when it's a guess, or a place that a guess could move" (
  drawn: [Drawn; 8],
  is_centered: Bool,
) {
  var panel = Panel(drawn.map(it => it.word()), pen: small_panel().pen)
  panel.set_centered(7, is_centered)
  listed = entries(Plan.of(panel))
  is_guess = List.filled_by(8, i => listed[i].form == "Usual" and not drawn[i].is_measured)
  for i, row in listed {
    may_move = any k in 0..8 { is_guess[k] and listed[k].line == row.line }
    expect row.width.starts_with("≈") == is_guess[i] and row.place.starts_with("≈") == may_move
    is_stretch_marked = not row.stretches.is_empty() and (may_move or drawn[i].is_join_guessed)
    expect row.stretches.split_text("≈").list().size == if is_stretch_marked { 2 } else { 1 }
    expect not row.gap.contains("≈")
  }
}

// A browser may take 15 px each for the page's scroll bar and the table's, which these tests lack.
fn expect_whole_table_in_sight(tab: BrowserTab) {
  tab.resize(1150 - each(0, 30), 800)
  tab.click("Measurements in millimeters")
  table = tab.bounding_box(css(".measurements"))
  last = tab.bounding_box(css(".measurements th", text: "Stretches"))
  expect tab.count(css(".measurements thead th")) == 7
  expect last.x + last.width <= table.x + table.width
  expect not tab.overflows_horizontally(css("html, .measurements, .measurements :is(th, td)"))
}

test "every column is in sight in a window of 1,150 px" with test_tabs {
  join = Join { place: 1, at: 3 * 4, least: 3 * 4, most: 4 * 4 }
  word = Word { ..word_in_dots(7), forms: [Form { name: "Usual", width: 7 * 4, joins: [join] }] }
  expect_whole_table_in_sight(open_words([word, word, word]))
}

test "long words, names and figures aren't cut off in that window" with test_tabs {
  long = Form { ..form(401, joins: [(8, 13, 13), (391, 17, 17)]), name: "Returning ya, very long" }
  word = Word { ..word_of([long]), text: "فَأَسْقَيْنَاكُمُوهُ", is_measured: each(true, false) }
  pen = Pen { nib: 475, room: 155_000, gap: 5 }
  expect_whole_table_in_sight(open_with(panel: Panel(List.filled(30, word), pen: pen)))
}
