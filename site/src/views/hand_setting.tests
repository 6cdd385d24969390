import test_tabs { css }
import ../helpers {
  enter, fills, open_with, open_words, places, small_panel, stretches, toasts, widths, word_in_dots,
}
import ../rules/line { Line, Setting }
import ../rules/panel { Panel }
import ../rules/samples { word }

with test_tabs

test "a locked stretch can be set by hand, within its range or to none" {
  tab = open_with()
  tab.click("Lock line 1")
  for (notch, shown, fill) in [
    ("36", "9 dots", "2 dots over"), ("12", "3 dots", "4 dots short"),
    ("11", "none", "7 dots short"),
  ] {
    tab.type("Stretch after letter 2", notch)
    tab.press("enter")
    expect tab.texts(css("output")) == [shown] and fills(tab)[0] == fill
  }

  tab.click("Unlock")
  expect stretches(tab) == ["+7"]
}

test "each slider sets its own join, of its own word" {
  twice = word(40, joins: [(8, 4, 20), (24, 4, 20)])
  var panel = Panel([word(120), twice, twice], pen: small_panel().pen)
  panel.lock(Line { first: 1, settings: List.filled(2, Setting.unstretched(twice, 0)) })
  tab = open_with(panel: panel)
  tab.click("Word 3, مستقيم")
  for (join, notch) in [(1, "4"), (2, "8")] {
    tab.type("Stretch after letter {join}", notch)
    tab.press("enter")
  }

  expect stretches(tab) == ["+1", "+2"] and fills(tab) == ["Full", "6 dots short"]
  expect tab.count(css(".lines li:last-child .word:first-child .script")) == 1
}

test "a locked word's form can be chosen by hand, and stays under another nib" {
  tab = open_with()
  tab.click("Add an alternate form")
  tab.click("Lock line 1")
  tab.click("Use Usual")
  expect stretches(tab) == ["+7"]
  tab.click("Use Alternate 1")
  expect widths(tab, 1) == ["Alternate 1 · 10", "12"] and fills(tab)[0] == "7 dots short"
  tab.click("Pen")
  enter(tab, "Nib width", "3.75")
  expect widths(tab, 1) == ["Alternate 1 · 10", "12"] and fills(tab)[0] == "9 dots short"
}

test "a stretch beyond the limit is refused, and a lower limit refits the line for a while" {
  tab = open_words(List.filled(3, word_in_dots(7, join: (3, 3, 4))))
  tab.click("Pen")
  tab.type("Most stretches on a line", "2")
  tab.click("Lock line 1")
  locked = tab.texts(css(".line-drawing"))
  expect stretches(tab) == ["+3¼", "+3¾"]

  tab.click("Word 1, قلم")
  tab.type("Stretch after letter 2", "12")
  tab.press("enter")
  expect toasts(tab).contains("Most stretches on a line") and stretches(tab) == ["+3¼", "+3¾"]
  expect tab.value("Stretch after letter 2") == "11" and tab.texts(css("output")) == ["none"]

  tab.click("Pen")
  enter(tab, "Gaps may open by", "1")
  expect not tab.is_visible("refitted") and tab.texts(css(".line-drawing")) == locked
  expect places(tab, 1) == [(0, 28), (32, 73), (77, 120)]
  tab.type("Most stretches on a line", "1")
  expect tab.is_visible("refitted") and stretches(tab) == ["+4"] and fills(tab) == ["1 dot short"]
  expect places(tab, 1) == [(0, 28), (36, 64), (72, 116)]
  tab.type("Most stretches on a line", each("2", "3", "none"))
  expect not tab.is_visible("refitted") and tab.texts(css(".line-drawing")) == locked
  expect places(tab, 1) == [(0, 28), (32, 73), (77, 120)]
}

test "a lock keeps its gaps, through a stretch by hand, and while the range permits them" {
  tab = open_words([word_in_dots(14, join: (4, 3, 9)), word_in_dots(14.5)])
  tab.click("Pen")
  enter(tab, "Gaps may open by", "½")
  tab.click("Lock line 1")
  enter(tab, "Gaps may open by", "¼")
  expect tab.is_visible("refitted") and places(tab, 1) == [(0, 56), (61, 119)]
  enter(tab, "Gaps may open by", "2")
  expect not tab.is_visible("refitted") and places(tab, 1) == [(0, 56), (62, 120)]

  tab.click("Word 1, قلم")
  tab.type("Stretch after letter 2", "12")
  tab.press("enter")
  expect places(tab, 1) == [(0, 68), (74, 132)] and fills(tab) == ["3 dots over"]
}
