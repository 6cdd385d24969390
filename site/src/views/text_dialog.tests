import test_tabs { BrowserTab, css }
import ../helpers {
  cells, enter, fills, is_locked, make_panel, open_measured, open_new, open_with, open_words,
  widths, word_in_dots,
}
import ../rules/plan { Plan }
import ../rules/words { Form, Word }

with test_tabs

test "editing the text keeps the measurements, and asks for the new word's" {
  tab = open_with()
  tab.click("Lock line 2")
  tab.click("Edit text")
  expect tab.value("Text") == "قلم حسن كتاب خط"
  tab.type("Text", "قلم من حسن كتاب خط")
  expect tab.texts(css(".effects p")) == ["5 words, 1 to measure."]
  tab.click("Use this text")
  expect widths(tab, 2) == ["≈7¼", "12"] and widths(tab, 3) == ["15", "11"] and is_locked(tab, 3)
  expect tab.is_visible("Word 2 of 5, on line 2") and tab.is_focused("Width")
}

test "it warns of what would be lost, and Cancel loses nothing" {
  tab = open_with()
  tab.click("Lock line 2")
  tab.click("Edit text")
  tab.type("Text", "قلم حسن")
  expect tab.is_visible("This drops 2 measured words, 1 lock.")
  tab.click("Cancel")
  expect widths(tab, 2) == ["15", "11"]
  tab.click("Edit text")
  expect tab.value("Text") == "قلم حسن كتاب خط"
}

test "Undo brings back all that an edit drops, and the lock is refitted and held as before" {
  tab = open_measured("قلم نون", ["10", "12"])
  for label in ["Word 1, قلم", "Keep together", "Word 2, نون", "Center this line", "Lock line 1"] {
    tab.click(label)
  }

  tab.click("Edit text")
  tab.type("Text", "خط")
  expect tab.is_visible("This drops 2 measured words, 1 tie, 1 lock, 1 centered line.")
  tab.click("Use this text")
  tab.click("Undo")
  tab.click("Measurements in millimeters")
  expect tab.count(css(".lines .tie")) == 1 and is_locked(tab, 1)
  expect fills(tab) == ["Centered, 7 dots spare"]
  expect cells(tab).map(row => row[4]) == ["14–54 mm", "58–106 mm"]

  tab.click("Pen")
  enter(tab, "Gap between words", "2")
  expect tab.is_visible("refitted") and fills(tab) == ["Centered, 6 dots spare"]
  expect cells(tab).map(row => row[4]) == ["12–52 mm", "60–108 mm"]
  enter(tab, "Gap between words", "1")
  expect not tab.is_visible("refitted") and fills(tab) == ["Centered, 7 dots spare"]
  expect cells(tab).map(row => row[4]) == ["14–54 mm", "58–106 mm"]
}

test "a text can't be blank, or longer than a panel may be" {
  tab = open_with()
  tab.click("Edit text")
  tab.type("Text", each(" \n ", "خط ".repeat(max_words + 1)))
  expect tab.is_disabled("Use this text")
}

test "a new panel starts afresh, and Undo brings back the old one" {
  tab = open_with()
  tab.click("Word 4, خط")
  make_panel(tab, "قلم\nخط")
  expect (widths(tab, 1), widths(tab, 2)) == (["≈7½"], ["≈8½"])
  tab.click("Undo")
  expect widths(tab, 1) == ["10", "12"]
}

test "an example can be opened" {
  tab = open_with()
  tab.click("Panel")
  tab.click("Muhibbi’s couplet on health")
  expect tab.texts(css(".verdict h2")) == ["2 lines of 102 dots"]
}

test "Escape doesn't throw away a text that she has typed" {
  tab = open_with()
  tab.click("Edit text")
  tab.type("Text", "بسم الله")
  tab.press("escape")
  tab.click("Keep typing")
  expect tab.value("Text") == "بسم الله"
}

test "she's asked before Escape or a reload, just when a typed text would be lost" {
  (is_new, has_typed) = (each(false, true), each(false, true))
  tab = open_with()
  for label in if is_new { ["Panel", "New panel…"][..] } else { ["Edit text"][..] } {
    tab.click(label)
  }

  if has_typed { tab.type("Text", "بسم الله") }
  if each("escape", "reload") == "reload" {
    tab.reload()
    expect tab.browser_messages().has("Leave site?") == has_typed
  } else {
    tab.press("escape")
    expect tab.is_visible("Discard") == has_typed
    if has_typed { tab.click("Discard") }
  }

  expect tab.count(css("dialog")) == 0 and widths(tab, 1) == ["10", "12"]
}

test "once a text has been used or canceled, a reload asks nothing" {
  tab = open_with()
  tab.click("Edit text")
  tab.type("Text", "بسم الله")
  tab.click(each("Use this text", "Cancel"))
  tab.reload()
  expect tab.browser_messages() == []
}

test "words that are pasted from a PDF become plain, and have their joins" {
  tab = open_new(
    "\u{fed7}\u{fee0}\u{fee2} \u{feb3}\u{fefc}\u{fee1} \u{fead}\u{fe76}\u{fe8f} \u{fdfa}"
  )
  expect tab.count(css(".pick")) == 4
  expected: List<(Text, List<Int>)> = [("قلم", [1, 2]), ("سلام", [1]), ("رَب", []), ("ﷺ", [])]
  for i, (text, places) in expected {
    tab.click("Word {i + 1}, {text}")
    expect tab.count(css(".join")) == places.size
    for place in places {
      expect tab.is_enabled("Permit stretch after letter {place} of Usual")
    }
  }
}

test "a saved word stays in presentation forms until its text is accepted, and then loses nothing" {
  pasted = "\u{fed7}\u{fee0}\u{fee2}"
  var panel =
    Panel([Word { text: pasted, forms: [Form { name: "Usual", width: 36 }], is_measured: true }])
  panel.lock(Plan.of(panel).rows[0].line)
  tab = open_with(panel: panel)
  expect tab.texts(css(".specimen")) == [pasted] and widths(tab, 1) == ["9"] and is_locked(tab, 1)
  tab.click("Edit text")
  expect tab.texts(css(".effects p")) == ["1 word, 0 to measure."]
  tab.click("Use this text")
  expect tab.texts(css(".specimen")) == ["قلم"] and widths(tab, 1) == ["9"] and is_locked(tab, 1)
}

fn words_on(tab: BrowserTab, line: Int) -> List<Text> {
  tab.texts(css(".lines li:nth-child({line}) .script"))
}

test "a word whose dagger alif is seated on a space stays whole" {
  text = "اهدنا الصر{each("\u{200a}", "\u{202f}", " ")}\u{670}\u{2060}ط المستقيم"
  tab = open_measured(text, ["9", "20", "28"])
  for again in [text, "اهدنا الصر\u{670}\u{2060}ط المستقيم"] {
    expect words_on(tab, 1) == ["اهدنا", "الصر\u{670}\u{2060}ط"]
    expect fills(tab) == ["Full", "2 dots short"]
    tab.click("Edit text")
    tab.type("Text", again)
    expect tab.texts(css(".effects p")) == ["3 words, 0 to measure."]
    tab.click("Use this text")
  }
}

test "a pause mark belongs to the word before it" {
  tab = open_measured("لا ريب \u{6db} فيه", ["10", "19", "28"])
  expect (words_on(tab, 1), words_on(tab, 2)) == (["لا", "ريب\u{6db}"], ["فيه"])
  expect fills(tab) == ["Full", "2 dots short"]
}

test "a space with no mark after it still parts two words, and a sign is no mark" {
  (text, count) =
    each(("قلم\u{200a}نون", 2), ("قلم\u{202f}نون", 2), ("۞ قلم نون ۩", 4), ("قلم ۝", 2))
  expect open_new(text).count(css(".pick")) == count
}

test "a saved panel keeps a mark as a word, until its text is accepted" {
  tab = open_words([
    word_in_dots(10, text: "لا"),
    word_in_dots(19, text: "ريب"),
    word_in_dots(1, text: "\u{6db}"),
    word_in_dots(28, text: "فيه"),
  ])
  expect widths(tab, 2) == ["1", "28"] and fills(tab) == ["Full", "Full"]
  tab.click("Edit text")
  expect tab.texts(css(".effects p")) == ["3 words, 0 to measure.", "This drops 1 measured word."]
  tab.click("Use this text")
  expect words_on(tab, 1) == ["لا", "ريب\u{6db}"] and fills(tab) == ["Full", "2 dots short"]
}

test "a word keeps its measurements if its hamza is typed another way, but not if it's left out" {
  tab = open_measured("ك\u{623}ن", ["10"])
  tab.click("Edit text")
  tab.type("Text", "ك\u{627}\u{654}ن")
  expect tab.texts(css(".effects p")) == ["1 word, 0 to measure."]
  tab.click("Use this text")
  expect widths(tab, 1) == ["10"]
  tab.click("Edit text")
  tab.type("Text", "كان")
  expect tab.texts(css(".effects p")) == ["1 word, 1 to measure.", "This drops 1 measured word."]
}
