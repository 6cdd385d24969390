import json
import test_tabs { BrowserTab, becomes_true, css, open_tab, wait }
import ./helpers {
  attributes, cells, click_slowly, enter, fills, is_locked, make_panel, open_json, open_measured,
  open_with, open_words, small_panel, stretches, widths, word_in_dots,
}
import ./rules/line { Line, Setting }
import ./rules/panel { Panel }
import ./rules/pen { Pen }
import ./rules/samples { form, word, word_of }
import ./rules/words { Word }

with test_tabs

test "the page opens on an example whose lines are full" {
  tab = open_tab("/")
  expect tab.texts(css(".verdict h2")) == ["4 lines of 70 dots"]
  expect tab.texts(css(".verdict .size")) == ["210 × 144 mm"]
  expect tab.texts(css(".fill")) == ["Full", "Full", "Full", "Full"]
}

// These are the steps that README.md gives a new user.
test "a new panel is measured, stretched to two full lines and printed on one sheet" {
  tab = open_tab("/")
  tab.click("Pen")
  enter(tab, "Nib width", "4")
  enter(tab, "Line length", "120")
  make_panel(tab, "قلم حسن كتاب خط")
  for width in ["10", "12", "15", "11"] {
    expect tab.is_focused("Width")
    enter(tab, "Width", width)
  }

  expect fills(tab) == ["7 dots short", "3 dots short"]
  for (button, letter, start) in [("Word 1, قلم", 2, "6"), ("Word 4, خط", 1, "5")] {
    tab.click(button)
    tab.click("Permit stretch after letter {letter} of Usual")
    enter(tab, "Starts at, after letter {letter} of Usual", start)
  }

  expect fills(tab) == ["Full", "Full"] and tab.is_visible("Every line is full")
  tab.click("Measurements in millimeters")
  expect cells(tab).map(row => row[6]) == ["7 dots at 24–52 mm", "", "", "3 dots at 84–96 mm"]
  tab.click("Guide")
  expect tab.value("Printer paper") == "a4" and tab.is_visible("Print 1 sheet")
}

test "the panel, the text's dialog and the Guide tab count the same words to measure" {
  tab = open_measured("قلم نون خط", ["9"])
  expect tab.is_visible("2 words to measure")
  tab.click("Edit text")
  expect tab.texts(css(".effects p")) == ["3 words, 2 to measure."]
  tab.click("Cancel")
  tab.click("Guide")
  expect tab.texts(css(".alert")) == ["The width of 2 words is only a guess."]
}

test "blocks are drawn from right to left, at their measured widths" {
  tab = open_with()
  expect (widths(tab, 1), widths(tab, 2)) == (["10", "12"], ["15", "11"])
  expect stretches(tab) == ["+7"] and fills(tab) == ["Full", "3 dots short"]
  expect tab.texts(css(".verdict .badge")) == ["3 dots short"]

  place = [".word:first-child .block", ".stretch rect", ".word:last-child .block"].map(part => {
    shape = css(".lines li:first-child {part}")
    "{tab.attribute(shape, "x") else ""} {tab.attribute(shape, "width") else ""}"
  })

  expect place == ["-68 68", "-52 28", "-120 48"]
  expect tab.attribute(css(".lines .shortfall path"), "d")
    == "M-108 -4l-2 -2 -2 2 2 2zM-112 -4l-2 -2 -2 2 2 2zM-116 -4l-2 -2 -2 2 2 2z"
}

test "the letters, the scale and the buttons line up with the blocks" {
  tab = open_with()
  word = ".lines li:first-child .word:first-child"
  expect attributes(tab, "{word} .script:nth-of-type(1)", ["x", "textLength"]) == "-12 24"
  expect attributes(tab, "{word} .script:nth-of-type(2)", ["x", "textLength"]) == "-60 16"
  expect tab.attribute(css(".scale text", text: "20"), "x") == "-80"

  block = tab.bounding_box(css(".lines li:last-child .word:first-child .block"))
  button = tab.bounding_box("Word 3, كتاب")
  expect (block.x - button.x).abs() < 2.0 and (block.width - button.width).abs() < 2.0
}

test "the part of a line that crosses the margin is marked" {
  var panel = small_panel()
  panel.change_word(3, :change_form(0, :set_width(33 * 4)))
  expect attributes(open_with(panel: panel), ".overrun", ["x", "width"]) == "-132 12"
}

test "a lock outlasts a reload" {
  tab = open_with()
  tab.click("Lock line 2")
  tab.reload()
  expect is_locked(tab, 2) and not is_locked(tab, 1)
  tab.click("Lock line 2")
  expect not is_locked(tab, 2)
}

// The first twelve words can be broken in several ways that are just as good.
test "beside a line that was set by hand, locking another moves nothing, even after a reload" {
  plain = word(6)
  stiff = word_of([form(6), form(6, joins: [(0, 1, 1)])])
  supple = word_of([form(6), form(6, joins: [(0, 2, 5)])])
  words = [plain, plain, plain, plain, stiff, stiff, supple, plain, plain, stiff, stiff, supple]
  last = word(30, joins: [(5, 1, 9)])
  var panel = Panel(words + [last], pen: Pen { nib: 400, room: 3600, gap: 2 })
  panel.lock(Line { first: 12, settings: [Setting.unstretched(last, 0)] })

  tab = open_with(panel: panel)
  before = tab.texts(css(".line-drawing"))
  tab.click("Lock line {each(1..=3)}")
  expect tab.count(css(".locked")) == 2 and tab.texts(css(".line-drawing")) == before
  tab.reload()
  expect tab.texts(css(".line-drawing")) == before
}

test "a panel that was saved before locks had a basis opens with its locks" {
  var panel = small_panel()
  panel.lock(Line { first: 0, settings: panel.words[..2].map(it => Setting.unstretched(it, 0)) })
  saved = json.encode(panel).replace(`,"basis":0`, "")
  expect not saved.contains("basis")

  tab = open_json(saved)
  expect is_locked(tab, 1) and fills(tab) == ["7 dots short", "3 dots short"]
}

test "a panel that was saved before positions could be guesses has them as entered" {
  saved = json.encode(small_panel()).replace(`,"is_guess":false`, "")
  expect not saved.contains("is_guess")

  tab = open_json(saved)
  expect stretches(tab) == ["+7"] and fills(tab) == ["Full", "3 dots short"]
  enter(tab, "Width", "12")
  expect tab.value("Starts at, after letter 2 of Usual") == "6"
}

test "a panel that was saved before lines could be filled in other ways opens as it was" {
  tab = open_json("""
    \{"words": [\{"text": "قلم", "forms": [\{"name": "Usual", "width": 40}]}],
    "locks": [\{"line": \{"first": 0, "settings": [\{"form": 0, "stretches": []}]},
    "ruler": \{"measure": 120, "gap": 4}}], "pen": \{"nib": 400, "room": 12000}}
    """)
  expect is_locked(tab, 1) and fills(tab) == ["20 dots short"] and not tab.is_visible("refitted")
}

test "changes can be undone and redone" {
  tab = open_with()
  expect tab.is_disabled("Undo")
  tab.click("Lock line 1")
  tab.click("Lock line 2")
  tab.click("Unlock all")
  expect not is_locked(tab, 1) and not is_locked(tab, 2)
  tab.click("Undo")
  tab.press("ctrl+z")
  expect is_locked(tab, 1) and not is_locked(tab, 2)
  tab.click("Redo")
  expect is_locked(tab, 2)
}

test "two hundred changes can be undone" {
  set_time_limit(120s)
  tab = open_words([word_in_dots(9)])
  for _ in 0..200 { tab.press_in("Width", "up") }
  expect tab.value("Width") == "59"
  for _ in 0..200 { tab.click("Undo") }
  expect tab.value("Width") == "9" and tab.is_disabled("Undo")
}

test "two tabs share the panel, and neither can undo the other's work" {
  (first, second) = (open_with(), open_tab("/"))
  first.click("Lock line 1")
  second.click("Lock line 2")
  expect is_locked(first, 1) and is_locked(first, 2) and is_locked(second, 1)
  expect first.is_disabled("Undo")
}

test "the work goes on when the browser can't save it" {
  tab = open_with()
  tab.set_storage_full(true)
  tab.click("Lock line 1")
  expect is_locked(tab, 1)
}

test "a saved panel that can't be read is reported" {
  tab = open_json(`{"words": 7}`)
  expect tab.has_text(css(".alert"), "couldn’t be read")
}

test "the page fits a phone, and brings a word's editor into sight" {
  tab = open_tab("/")
  tab.resize(390, 800)
  tab.click("Word 7, حسن")
  expect 0.0 < tab.bounding_box("Width").y < 760.0
  for step in ["Words", "Pen", "Guide"] {
    tab.click(step)
    wait(1s)
    expect not tab.overflows_horizontally(css("html"))
  }
}

test "the steps stay in sight when a word's editor is taller than the window" {
  tab = open_tab("/")
  tab.resize(1280, 500)
  expect tab.bounding_box(css("[role=tablist]")).height > 30.0
}

test "pressing a lock twice, quickly, doesn't zoom the panel" {
  tab = open_with()
  tab.double_click("Lock line 1")
  wait(1s)
  expect not is_locked(tab, 1) and tab.is_disabled("Zoom out")
}

test "the keys for printing go to the full-size guide" {
  tab = open_with()
  tab.press("ctrl+p")
  expect tab.is_visible("Print 1 sheet")
}

test "the keys for printing take the nib that she has just typed" {
  tab = open_with()
  tab.click("Pen")
  tab.type("Nib width", "5")
  tab.press("ctrl+p")
  expect tab.has_text(css(".sheet .facts"), "Nib 5 mm")
}

test "whatever she types in a field is kept, however she leaves it" {
  set_time_limit(180s)
  (step, field, typed) = each(
    ("Words", "Width", "11"),
    ("Words", "Shortest stretch after letter 2 of Usual", "4"),
    ("Words", "Longest stretch after letter 2 of Usual", "5"),
    ("Words", "Starts at, after letter 2 of Usual", "5"),
    ("Words", "Name of alternate 1", "Long"),
    ("Words", "Width of Alternate 1", "17"),
    ("Pen", "Nib width", "5"),
    ("Pen", "Line length", "150"),
    ("Pen", "Gap between words", "2"),
    ("Pen", "Line spacing", "10"),
    ("Pen", "Gaps may close by", "½"),
    ("Pen", "Gaps may open by", "½"),
  )
  tab = open_with()
  tab.click("Add an alternate form")
  tab.click(step)
  before = tab.stored(:local, "panel")
  enter(tab, field, typed)
  entered = tab.stored(:local, "panel")
  tab.click("Undo")
  expect entered != before and tab.stored(:local, "panel") == before

  tab.type(field, typed)
  way_out = each("ctrl+p", "Guide", "Word 3, كتاب", "Edit text", "Save to a file")
  if way_out == "ctrl+p" { tab.press(way_out) } else { tab.click(way_out) }
  expect tab.stored(:local, "panel") == entered
}

// These words fit on one line, and a first word of 40 dots pushes the last two onto another.
fn open_and_type_width(browser: Str) -> BrowserTab {
  words = ["بسم", "الله", "الرحمن", "الرحيم"].map(text => Word(text))
  tab = open_with(panel: Panel(words), browser: browser)
  tab.type("Width", "40")
  tab
}

// The other nibs are tried in a worker, which takes a moment.
fn settled_screen(tab: BrowserTab) -> Text {
  expect becomes_true(10s, () => tab.count(css(".trials.working")) == 0)
  tab.screen()
}

test "pressing a button while she's typing does just what it does once the figure is entered" {
  set_time_limit(180s)
  button = each(
    "Word 1, بسم",
    "Word 2, الله",
    "Word 4, الرحيم",
    "Lock line 1",
    "Zoom in",
    "Measurements in millimeters",
    "Next word",
    "Permit stretch after letter 2 of Usual",
    "Add an alternate form",
    "Keep together",
    "Pen",
  )
  careful = open_and_type_width("careful")
  careful.press("tab")
  careful.click(button)

  hasty = open_and_type_width("hasty")
  if each("mouse", "finger") == "mouse" { click_slowly(hasty, button) } else { hasty.tap(button) }
  expect settled_screen(hasty) == settled_screen(careful)
}

test "centering a line takes one press, though the width that she has typed moves the button" {
  tab = open_with(panel: Panel([Word("بسم")]))
  tab.type("Width", "10")
  click_slowly(tab, "Center this line")
  expect fills(tab) == ["Centered, 60 dots spare"]
}

test "a button that's still there to press keeps the focus after Enter" {
  button = each(
    "Next word",
    "Previous word",
    "Word 1, يا",
    "Lock line 1",
    "Permit stretch after letter 2 of Usual",
    "Add an alternate form",
    "Keep together",
    "Measurements in millimeters",
    "Save to a file",
    "Pen",
  )
  tab = open_tab("/")
  tab.click("Word 7, حسن")
  tab.press_in(button, "enter")
  expect tab.name_of(css(":focus")) == button
}

test "nothing that's done at random breaks the page" {
  set_time_limit(120s)
  tab = open_with()
  tab.run_random_steps(150)
}
