// The button that uses one word's measurements for its like words. A line is 30 dots.
import test_tabs { BrowserTab, css }
import ../helpers {
  click_slowly, enter, fills, is_locked, open_measured, open_new, open_words, stretches, widths,
  word_in_dots,
}
import ../rules/words { Form, Join, Word }

with test_tabs

fn offers(tab: BrowserTab) -> List<Text> {
  tab.texts(css("aside button")).filter(label => label.starts_with("Use for"))
}

fn to_measure(tab: BrowserTab) -> List<Text> { tab.texts(css(".guesses")) }

fn all_widths(tab: BrowserTab) -> List<Text> { tab.texts(css(".lines .word .caption")) }

test "a measured word is used for its like words, whatever their vowel marks" {
  tab = open_new("قلم نون قلم قَلَمٌ قلب")
  tab.click("Pen")
  enter(tab, "Nib width", "4")
  enter(tab, "Line length", "120")
  tab.click("Word 1, قلم")
  expect offers(tab) == []
  enter(tab, "Width", "9")
  tab.click("Word 1, قلم")
  expect to_measure(tab) == ["4 words to measure"] and offers(tab) == ["Use for 2 like words"]

  tab.click("Use for 2 like words")
  expect tab.is_visible("2 words changed.") and to_measure(tab) == ["2 words to measure"]
  expect all_widths(tab) == ["9", "≈9", "9", "9", "≈9½"] and tab.is_visible("Word 4, قَلَمٌ")
  expect tab.is_visible("Word 1 of 5, on line 1")

  tab.click("Undo")
  expect to_measure(tab) == ["4 words to measure"]
  tab.click("Redo")
  expect to_measure(tab) == ["2 words to measure"]
  tab.click("Word 2, نون")
  enter(tab, "Width", "8")
  tab.click("Word 2, نون")
  expect to_measure(tab) == ["1 word to measure"] and offers(tab) == []
}

test "a join is copied with its range, and is saved, and a second press changes nothing" {
  tab = open_words(List.filled(3, word_in_dots(7)))
  expect fills(tab) == ["7 dots short"]
  tab.click("Permit stretch after letter 1 of Usual")
  enter(tab, "Starts at, after letter 1 of Usual", "3")
  enter(tab, "Longest stretch after letter 1 of Usual", "4")
  expect fills(tab) == ["3 dots short"]
  tab.click("Use for 2 like words")
  expect fills(tab) == ["Full"] and stretches(tab).size == 2

  tab.reload()
  expect fills(tab) == ["Full"] and stretches(tab).size == 2
  tab.click("Use for 2 like words")
  expect tab.is_visible("No word changed.") and tab.is_disabled("Undo")
}

test "a like word's own joins and alternates are replaced, and Undo brings them back" {
  join = Join { place: 1, at: 5 * 4, least: 3 * 4, most: 9 * 4 }
  forms: List<Form> = [
    Form { name: "Usual", width: 11 * 4, joins: [join] },
    Form { name: "Wide", width: 16 * 4 },
  ]
  tab = open_words([word_in_dots(14), Word { ..word_in_dots(11), forms }])
  before = tab.stored(:local, "panel")
  expect fills(tab) == ["Full"]
  tab.click("Word 1, قلم")
  tab.click("Use for 1 like word")
  expect tab.is_visible("1 word changed.") and fills(tab) == ["1 dot short"]
  tab.click("Word 2, قلم")
  expect tab.value("Width") == "14" and tab.count(css(".range, .form.alternate")) == 0

  tab.click("Undo")
  expect tab.stored(:local, "panel") == before and tab.is_disabled("Undo")
  tab.click("Use for 1 like word")
  expect fills(tab) == ["Full"] and tab.is_visible("Word 2 of 2, on line 1")
  for word in ["Word 1, قلم", "Word 2, قلم"] {
    tab.click(word)
    expect tab.value("Width") == "11" and tab.value("Width of Wide") == "16"
    expect ["Starts at,", "Shortest stretch", "Longest stretch"].map(
      field => tab.value("{field} after letter 1 of Usual")
    ) == ["5", "3", "9"]
  }
}

test "a guess arrives as a guess, and a later change isn't copied until she presses again" {
  field = "Starts at, after letter 1 of Usual"
  tab = open_words([Word("قلم"), Word("قلم")])
  enter(tab, "Width", "12")
  tab.click("Word 1, قلم")
  tab.click("Permit stretch after letter 1 of Usual")
  expect tab.attribute(field, "placeholder") == "about 4¼"
  tab.click("Use for 1 like word")
  tab.click("Word 2, قلم")
  expect tab.value(field) == "" and tab.attribute(field, "placeholder") == "about 4¼"
  expect fills(tab) == ["Full"] and stretches(tab) == ["+5"]
  tab.click("Measurements in millimeters")
  expect tab.texts(css(".measurements td")).count(cell => cell.starts_with("5 dots at ≈")) == 1

  tab.click("Word 1, قلم")
  enter(tab, field, "6")
  tab.click("Word 2, قلم")
  expect tab.value(field) == "" and tab.attribute(field, "placeholder") == "about 4¼"
  tab.click("Word 1, قلم")
  tab.click("Use for 1 like word")
  tab.click("Word 2, قلم")
  expect tab.value(field) == "6" and (tab.attribute(field, "placeholder") else "") == ""
}

test "each like word keeps its tie, its break and its centering" {
  heading = Word { ..word_in_dots(9, link: :line_end), centers_line: true }
  tab = open_words([word_in_dots(6), word_in_dots(9, link: :tied), heading, word_in_dots(6)])
  tab.click("Use for 3 like words")
  expect tab.is_visible("2 words changed.") and widths(tab, 1) == ["6", "6", "6"]
  expect fills(tab) == ["Centered, 10 dots spare", "24 dots short"]
  tab.click("Word 2, قلم")
  expect tab.attribute("Keep together", "aria-pressed") == "true"
}

test "a width that she's still typing is the one that's copied, and is a step of its own" {
  tab = open_words(List.filled(3, word_in_dots(9)))
  expect fills(tab) == ["1 dot short"]
  tab.type("Width", "8")
  button = "Use for 2 like words"
  if each("mouse", "finger") == "mouse" { click_slowly(tab, button) } else { tab.tap(button) }
  expect widths(tab, 1) == ["8", "8", "8"] and fills(tab) == ["4 dots short"]
  tab.click("Undo")
  expect widths(tab, 1) == ["8", "9", "9"]
}

test "a press that changes nothing leaves what could be redone, and the button keeps the focus" {
  tab = open_words([word_in_dots(9), word_in_dots(9)])
  enter(tab, "Width", "8")
  tab.click("Undo")
  tab.press_in("Use for 1 like word", "enter")
  expect tab.is_visible("No word changed.") and tab.is_disabled("Undo")
  tab.click("Redo")
  tab.press_in("Use for 1 like word", "enter")
  expect widths(tab, 1) == ["8", "8"] and tab.is_focused("Use for 1 like word")
}

test "the page says when a lock kept a like word from changing, and a locked word can be used" {
  tab = open_words([word_in_dots(8), word_in_dots(7, link: :line_end), word_in_dots(9)])
  tab.click("Lock line 2")
  tab.click("Use for 2 like words")
  expect all_widths(tab) == ["8", "8", "9"] and is_locked(tab, 2)
  expect tab.is_visible("1 word changed.")
    and tab.is_visible("1 like word is on a locked line, and didn’t change.")
  tab.click("Word 3, قلم")
  tab.click("Use for 2 like words")
  expect all_widths(tab) == ["9", "9", "9"] and tab.is_visible("2 words changed.")
}

test "the button follows the text, when an edit takes the selected word away" {
  tab = open_words(List.filled(4, word_in_dots(6)))
  tab.click("Word 4, قلم")
  expect offers(tab) == ["Use for 3 like words"]
  tab.click("Edit text")
  tab.type("Text", "قلم قلم")
  tab.click("Use this text")
  expect offers(tab) == ["Use for 1 like word"] and tab.count(css(".toast")) == 0
}

test "a letter with a hamza or a madda is that letter, however it's typed" {
  text = each(
    "ك\u{627}\u{654}ن ك\u{623}ن كان",
    "ك\u{627}\u{64e}\u{654}ن ك\u{623}ن كان",
    "\u{622}ن \u{627}\u{653}ن ان",
  )
  tab = open_measured(text, ["9", "10", "11"])
  words = text.split(' ').list()
  tab.click("Word 3, {words[2]}")
  expect offers(tab) == []
  tab.click("Word 1, {words[0]}")
  tab.click("Use for 1 like word")
  expect tab.is_visible("1 word changed.") and all_widths(tab) == ["9", "9", "11"]
}
