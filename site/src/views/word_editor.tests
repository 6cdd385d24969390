import test_tabs { BrowserTab, css, open_tab, role }
import ../helpers {
  click_slowly, enter, fills, is_locked, open_new, open_with, stretches, toasts, widths,
}
import ../rules/panel { Panel }

with test_tabs

test "a word is chosen on the panel, or by the arrows" {
  tab = open_with()
  expect tab.is_disabled("Previous word")
  tab.click("Word 3, كتاب")
  expect tab.is_visible("Word 3 of 4, on line 2") and tab.value("Width") == "15"
  tab.click("Next word")
  expect tab.value("Width") == "11" and tab.is_disabled("Next word")
}

test "Enter on Next word goes through the text, and then Previous word has the focus" {
  tab = open_new("بسم الله الرحمن الرحيم")
  tab.focus("Next word")
  for _ in 0..3 { tab.press("enter") }
  expect tab.texts(css(".place")) == ["Word 4 of 4, on line 1"]
    and tab.is_focused(role(:button, "Previous word"))
}

test "an arrow keeps the focus, and hands it to the other just where the text ends" {
  count = each(2..=4)
  (from, is_forward) = (each(0..count - 1), each(true, false))
  (start, end) = if is_forward { (from, from + 1) } else { (from + 1, from) }
  (arrow, other) = if is_forward {
    ("Next word", "Previous word")
  } else {
    ("Previous word", "Next word")
  }

  tab = open_with(panel: Panel(List.filled(count, Word("خط"))))
  tab.click("Word {start + 1}, خط")
  tab.press_in(arrow, each("enter", "space"))
  expect tab.is_visible("Word {end + 1} of {count}, on line 1")
  expect tab.is_focused(role(:button, if 0 < end < count - 1 { arrow } else { other }))
}

test "a width that's left half entered goes to its own word" {
  tab = open_with()
  tab.type("Width", "11.5")
  tab.click("Next word")
  expect widths(tab, 1) == ["11½", "12"]
    and stretches(tab) == ["+5½"]
    and tab.value("Width") == "12"
}

test "the word that she presses is selected, though the width that she has typed moves it" {
  tab = open_new("بسم الله الرحمن الرحيم")
  tab.type("Width", "20")
  click_slowly(tab, "Word 2, الله")
  expect tab.texts(css(".place")) == ["Word 2 of 4, on line 1"] and widths(tab, 1)[0] == "20"
}

test "a join is stretched once it's permitted, and only within its range" {
  tab = open_with()
  tab.click("Word 4, خط")
  tab.click("Permit stretch after letter 1 of Usual")
  expect fills(tab) == ["Full", "Full"] and stretches(tab) == ["+7", "+3"]
  enter(tab, "Longest stretch after letter 1 of Usual", "2¼")
  expect fills(tab)[1] == "¾ dot short" and stretches(tab) == ["+7", "+2¼"]
  enter(tab, "Shortest stretch after letter 1 of Usual", "3¼")
  expect tab.value("Longest stretch after letter 1 of Usual") == "3¼"
  expect fills(tab)[1] == "3 dots short" and stretches(tab) == ["+7"]
  tab.click("Permit stretch after letter 1 of Usual")
  expect tab.count(css(".range")) == 0
}

test "a stack that can't be avoided is marked, until the join is moved" {
  tab = open_with()
  tab.click("Word 3, كتاب")
  tab.click("Permit stretch after letter 2 of Usual")
  enter(tab, "Starts at, after letter 2 of Usual", "3¼")
  expect tab.texts(css(".verdict .badge")) == ["1 stack"] and tab.count(css(".lines .stacked")) == 2
  enter(tab, "Starts at, after letter 2 of Usual", "3")
  expect tab.texts(css(".verdict .badge")) == ["Every line is full"]
  expect tab.count(css(".lines .stacked")) == 0
}

test "an alternate form is used where it fills the line" {
  tab = open_with()
  tab.click("Word 3, كتاب")
  tab.click("Add an alternate form")
  enter(tab, "Name of alternate 1", "Long kaf")
  enter(tab, "Width of Long kaf", "18")
  expect widths(tab, 2) == ["Long kaf · 18", "11"] and fills(tab) == ["Full", "Full"]
  tab.click("Remove Long kaf")
  expect widths(tab, 2) == ["15", "11"]
}

test "a phrase that's kept together moves as one, and a set break is kept" {
  tab = open_with()
  tab.click("Word 2, حسن")
  tab.click("Keep together")
  expect (widths(tab, 1), widths(tab, 2), widths(tab, 3)) == (["10"], ["12", "15"], ["11"])
  expect tab.count(css(".lines .tie")) == 1
  tab.click("May break")
  tab.click("Next word")
  tab.click("Always break")

  // Lines that are 11 and 2 dots short are more nearly equal than a full one and one 15 short.
  expect fills(tab) == ["11 dots short", "2 dots short", "19 dots short"]
}

test "a mistaken measurement is turned down" {
  (field, typed, kept, reason) = each(
    ("Width", "0", "10", "wider than nothing"),
    ("Width", "5", "10", "Move the join first"),
    ("Shortest stretch after letter 2 of Usual", "0", "3", "longer than 0"),
    ("Starts at, after letter 2 of Usual", "11", "6", "inside its word"),
  )
  tab = open_with()
  enter(tab, field, typed)
  expect tab.value(field) == kept and toasts(tab).contains(reason) and tab.is_disabled("Undo")
}

test "a locked line has to be unlocked before its words are changed" {
  tab = open_with()
  tab.click("Lock line 1")
  expect tab.is_disabled("Width")
  tab.click("Always break")
  expect toasts(tab).contains("Unlock it first") and fills(tab).size == 2
  tab.click("Unlock")
  expect not tab.is_disabled("Width") and not is_locked(tab, 1)
}

test "Enter goes through the words that haven't been measured" {
  tab = open_with(panel: Panel([Word("قلم"), Word("حسن"), Word("خط")]))
  tab.click("Word 2, حسن")
  tab.click("3 words to measure")
  expect widths(tab, 1) == ["≈7½", "≈12¾", "≈8½"]
  for typed in ["0", "12¾", "9", "8"] {
    expect tab.is_focused("Width") and tab.value("Width") == ""
    enter(tab, "Width", typed)
  }

  expect widths(tab, 1) == ["8", "12¾", "9"] and tab.count(css(".guesses")) == 0
}

test "no stretch is offered in a word whose letters don't join" {
  tab = open_new("ورد")
  expect tab.count(css(".join")) == 0
  expect tab.is_visible("This word has no join that could be stretched.")
}

test "a panel that was saved with a stretch where letters don't join opens, and it can be removed" {
  join = Join { place: 1, at: 4, least: 4, most: 8 }
  word = Word { text: each("ۉل", "ورد"), forms: [Form { name: "Usual", width: 20, joins: [join] }] }
  tab = open_with(panel: Panel([word]))
  expect stretches(tab) == ["+2"]
  tab.click("Permit stretch after letter 1 of Usual")
  expect stretches(tab) == [] and tab.count(css(".join")) == 0
}

test "a guessed width doesn't live on in an alternate once the word is measured" {
  tab = open_with(panel: Panel([Word("قلم")]))
  tab.click("Add an alternate form")
  expect toasts(tab).contains("own width first")
  enter(tab, "Width", "6")
  expect tab.count(css(".guesses")) == 0 and widths(tab, 1) == ["6"]
}

// What the field for a join's position holds, and what it shows while it's empty.
fn starts_at(tab: BrowserTab, place: Int) -> (Text, Text) {
  field = "Starts at, after letter {place} of Usual"
  (tab.value(field), tab.attribute(field, "placeholder") else "")
}

test "a position is shown as a guess, and follows the width, even after a reload" {
  tab = open_new("الرحيم")
  tab.click("Permit stretch after letter 5 of Usual")
  expect starts_at(tab, 5) == ("", "about 11¾")
  enter(tab, "Width", "11")
  expect widths(tab, 1) == ["11"] and starts_at(tab, 5) == ("", "about 8¾")
  tab.reload()
  enter(tab, "Width", "20")
  expect starts_at(tab, 5) == ("", "about 15¾")
}

test "a position is no guess once she enters it, even as the same figure" {
  tab = open_new("الرحيم")
  tab.click("Permit stretch after letter 5 of Usual")
  tab.type("Starts at, after letter 5 of Usual", "11¾")
  tab.press(each("enter", "tab"))
  expect starts_at(tab, 5) == ("11¾", "")
  tab.click("Undo")
  expect starts_at(tab, 5) == ("", "about 11¾")
}

test "a guess gives way to a position that she enters, and stays if that's refused" {
  tab = open_new("قلم")
  enter(tab, "Width", "7½")
  for place in 1..=2 { tab.click("Permit stretch after letter {place} of Usual") }
  enter(tab, "Starts at, after letter 1 of Usual", "8")
  expect toasts(tab).contains("inside its word")
  expect (starts_at(tab, 1), starts_at(tab, 2)) == (("", "about 2¾"), ("", "about 4½"))
  enter(tab, "Starts at, after letter 1 of Usual", "6")
  expect (starts_at(tab, 1), starts_at(tab, 2)) == (("6", ""), ("", "about 6"))
}

test "the positions in an example count as entered" {
  expect starts_at(open_tab("/"), 1) == ("2¾", "")
}
