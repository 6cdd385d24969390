import test_tabs { BrowserTab, css, wait }
import ../helpers {
  enter, fills, open_words, places, small_panel, span_of, stretches, toasts, widths, word_in_dots,
}
import ../rules/words { Word }

with test_tabs

fn open_pen(words: List<Word> = small_panel().words) -> BrowserTab {
  tab = open_words(words)
  tab.click("Pen")
  tab
}

test "another nib changes how many dots there are to a line" {
  tab = open_pen()
  enter(tab, "Nib width", "3,5")  // 120 mm is 34.29 of its dots.
  expect tab.texts(css(".verdict h2")) == ["2 lines of 34¼ dots"]
  expect tab.texts(css(".verdict .size")) == ["119.9 × 84 mm"]
  expect fills(tab) == ["2¼ dots short", "7¼ dots short"] and stretches(tab) == ["+9"]
}

test "the gap, the length, the spacing and the way of counting all take effect" {
  tab = open_pen()
  enter(tab, "Gap between words", "2½")
  expect fills(tab) == ["Full", "1½ dots short"] and stretches(tab) == ["+5½"]
  tab.press_in("Gap between words", "up")
  expect tab.value("Gap between words") == "2¾"
  enter(tab, "Line length", "200")
  enter(tab, "Line spacing", "10")
  tab.type("Dots are counted", "diagonal")  // A dot is now 5.656 mm.
  expect tab.texts(css(".verdict h2")) == ["2 lines of 35¼ dots"]
  expect tab.texts(css(".verdict .size")) == ["199.4 × 113.1 mm"]
}

test "a mistaken entry is turned down with a reason, and changes nothing" {
  (field, typed, kept, reason) = each(
    ("Nib width", "0", "4", "from 0.5 to 30 mm"),
    ("Nib width", "wide", "4", "isn’t a length"),
    ("Line length", "", "120", "isn’t a length"),
    ("Line length", "9000", "120", "from 30 to 3000 mm"),
    ("Line length", "2401", "120", "up to 600 times"),
    ("Gap between words", "1.1", "1", "whole quarters"),
    ("Gaps may close by", "-1", "0", "whole quarters"),
    ("Gaps may open by", "0.3", "0", "whole quarters"),
    ("Line spacing", "7", "12", "at least 8 dots"),
  )
  tab = open_pen()
  enter(tab, field, typed)
  expect tab.value(field) == kept and toasts(tab).contains(reason) and tab.is_disabled("Undo")
}

test "each nib in the list says how the panel would come out, and can be picked" {
  tab = open_pen()
  wait(1s)
  nibs: List<Text> = ["3.25 mm", "3.5 mm", "3.75 mm", "4 mm", "4.25 mm", "4.5 mm", "4.75 mm"]
  expect tab.texts(css(".trial strong")) == nibs
  expect tab.texts(css(".trial .danger"))[1..5]
    == ["9½ dots short", "5 dots short", "3 dots short", "1 dot short"]
  expect tab.texts(css(".trial small"))[4] == "2 lines, 102 mm high"

  tab.click(css(".trial:nth-child(5)"))
  wait(1s)
  expect tab.value("Nib width") == "4.25" and fills(tab) == ["Full", "1 dot short"]
  expect tab.texts(css(".trial strong")) == nibs
}

test "a nib that's too fine for the line isn't in the list" {
  tab = open_pen()
  enter(tab, "Nib width", "0.6")
  enter(tab, "Line length", "360")
  wait(1s)
  expect tab.texts(css(".trial strong")) == ["0.6 mm", "0.7 mm", "0.8 mm", "0.9 mm"]
}

test "a locked line keeps its words under a wider nib, and says how far it's over" {
  tab = open_pen()
  tab.click("Lock line 2")
  enter(tab, "Nib width", "5")
  expect widths(tab, 2) == ["15", "11"] and fills(tab) == ["1 dot short", "3 dots over"]
  expect tab.texts(css(".verdict .badge")) == ["1 line too long", "1 dot short"]
  expect tab.is_visible("refitted")
  enter(tab, "Nib width", "4")
  expect fills(tab) == ["Full", "3 dots short"] and not tab.is_visible("refitted")
}

test "the list of nibs follows the locks" {
  tab = open_pen()
  wait(1s)
  expect not tab.texts(css(".trial .danger"))[6].contains("too long")
  tab.click("Lock line 2")
  wait(1s)
  expect tab.texts(css(".trial .danger"))[6] == "1 line too long, 2¼ dots short"
}

const limit_field = "Most stretches on a line"

test "a limit on stretches outranks the margin, is saved and can be undone" {
  tab = open_pen(words: List.filled(3, word_in_dots(7, join: (3, 3, 4))))
  expect tab.value(limit_field) == "none" and fills(tab) == ["Full"] and stretches(tab).size == 2
  tab.type(limit_field, "0")
  expect fills(tab) == ["7 dots short"] and stretches(tab) == []
  tab.type(limit_field, "1")
  expect fills(tab) == ["3 dots short"] and stretches(tab) == ["+4"]
  tab.click("Undo")
  tab.reload()
  tab.click("Pen")
  expect tab.value(limit_field) == "0" and fills(tab) == ["7 dots short"]
  tab.type(limit_field, "none")
  expect fills(tab) == ["Full"]
}

test "breaks are chosen knowing the limit, and so are the other nibs' plans" {
  short = word_in_dots(10, join: (4, 3, 5))
  tab = open_pen(words: [short, short, word_in_dots(6), word_in_dots(23, join: (12, 3, 9))])
  expect fills(tab) == ["Full", "Full"] and widths(tab, 1) == ["10", "10"]
  tab.type(limit_field, "1")
  expect fills(tab) == ["2 dots short", "Full"] and widths(tab, 1) == ["10", "10", "6"]
  expect stretches(tab) == ["+7"] and tab.count(css(".lines li:first-child .stretch")) == 0
  wait(1s)
  expect tab.texts(css(".trial:nth-child(4) .danger")) == ["2 dots short"]
}

test "gaps open to reach the margin, with the wider one on the right" {
  tab = open_pen(words: [word_in_dots(9), word_in_dots(9), word_in_dots(9.25)])
  expect tab.value("Gaps may open by") == "0" and fills(tab) == ["¾ dot short"]
  enter(tab, "Gaps may open by", "¼")
  expect fills(tab) == ["¼ dot short"] and places(tab, 1) == [(0, 36), (41, 77), (82, 119)]
  enter(tab, "Gaps may open by", "½")
  expect fills(tab) == ["Full"] and places(tab, 1) == [(0, 36), (42, 78), (83, 120)]
  tab.reload()
  expect fills(tab) == ["Full"] and places(tab, 1) == [(0, 36), (42, 78), (83, 120)]
}

test "gaps close to take in another word, and Undo brings back the two lines" {
  tab = open_pen(words: [word_in_dots(10), word_in_dots(9.5), word_in_dots(9)])
  expect fills(tab) == ["20 dots short", "10½ dots short"]
  enter(tab, "Gaps may close by", "¼")
  expect fills(tab) == ["Full"] and places(tab, 1) == [(0, 40), (43, 81), (84, 120)]
  tab.click("Undo")
  expect fills(tab) == ["20 dots short", "10½ dots short"]
}

test "no gap closes below 0, even on a line that's over" {
  tab = open_pen(words: [word_in_dots(16, link: :tied), word_in_dots(15)])
  enter(tab, "Gaps may close by", "5")
  expect fills(tab) == ["1 dot over"] and places(tab, 1) == [(0, 64), (64, 124)]
}

test "gaps make up what the limit leaves" {
  tab = open_pen(words: List.filled(3, word_in_dots(7, join: (3, 3, 4))))
  tab.type(limit_field, "1")
  enter(tab, "Gaps may open by", "1½")
  expect fills(tab) == ["Full"] and stretches(tab) == ["+4"]
  expect places(tab, 1) == [(0, 28), (38, 66), (76, 120)]
}

// Where a line's only stretch starts and ends, in quarters of a dot.
fn stretch_on(tab: BrowserTab, line: Int) -> (Int, Int) {
  span_of(tab, ".lines li:nth-child({line}) .stretch rect")
}

test "two lines' gaps give together to avoid a stack, and go back once there's no need" {
  tab = open_pen(words: [
    word_in_dots(14, join: (10, 3, 9)),
    word_in_dots(11, link: :line_end),
    word_in_dots(9),
    word_in_dots(16, join: (3.5, 3, 9)),
  ])
  expect fills(tab) == ["Full", "Full"] and tab.texts(css(".verdict .badge")) == ["1 stack"]

  enter(tab, "Gaps may open by", "¼")
  expect (places(tab, 1), places(tab, 2)) == ([(0, 71), (76, 120)], [(0, 36), (41, 120)])
  expect (stretch_on(tab, 1), stretch_on(tab, 2)) == ((40, 55), (55, 70))
  expect tab.texts(css(".verdict .badge")) == ["Every line is full"]

  tab.click("Word 4, قلم")
  enter(tab, "Starts at, after letter 2 of Usual", "5")
  expect (places(tab, 1), places(tab, 2)) == ([(0, 72), (76, 120)], [(0, 36), (40, 120)])
  expect tab.texts(css(".verdict .badge")) == ["Every line is full"]
}
