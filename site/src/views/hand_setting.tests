import test_tabs { css }
import ../helpers { enter, fills, open_with, small_panel, stretches, widths }
import ../rules/line { Line, Setting }
import ../rules/panel { Panel }
import ../rules/samples { word }

with test_tabs

test "a locked stretch can be set by hand, within its range or to none" {
  tab = open_with()
  tab.click("Lock line 1")
  for (notch, shown, fill) in [
    ("36", "9 dots", "2 dots over"), ("12", "3 dots", "4 dots short"),
    ("11", "none", "7 dots short"),
  ] {
    tab.type("Stretch after letter 2", notch)
    tab.press("enter")
    expect tab.texts(css("output")) == [shown] and fills(tab)[0] == fill
  }

  tab.click("Unlock")
  expect stretches(tab) == ["+7"]
}

test "each slider sets its own join, of its own word" {
  twice = word(40, joins: [(8, 4, 20), (24, 4, 20)])
  var panel = Panel([word(120), twice, twice], pen: small_panel().pen)
  panel.lock(Line { first: 1, settings: List.filled(2, Setting.plain(twice, 0)) })
  tab = open_with(panel: panel)
  tab.click("Word 3, مستقيم")
  for (join, notch) in [(1, "4"), (2, "8")] {
    tab.type("Stretch after letter {join}", notch)
    tab.press("enter")
  }

  expect stretches(tab) == ["+1", "+2"] and fills(tab) == ["Full", "6 dots short"]
  expect tab.count(css(".lines li:last-child .word:first-child .script")) == 1
}

test "a locked word's form can be chosen by hand, and stays under another nib" {
  tab = open_with()
  tab.click("Add an alternate form")
  tab.click("Lock line 1")
  tab.click("Use Usual")
  expect stretches(tab) == ["+7"]
  tab.click("Use Alternate 1")
  expect widths(tab, 1) == ["Alternate 1 · 10", "12"] and fills(tab)[0] == "7 dots short"
  tab.click("Pen")
  enter(tab, "Nib width", "3.75")
  expect widths(tab, 1) == ["Alternate 1 · 10", "12"] and fills(tab)[0] == "9 dots short"
}
