import test_tabs { css }
import ../helpers { enter, fills, open_with, stretches, widths }

with test_tabs

test "a locked stretch can be set by hand, within its range or to none" {
  tab = open_with()
  tab.click("Lock line 1")
  for (notch, shown, fill) in [
    ("36", "9 dots", "2 dots over"), ("12", "3 dots", "4 dots short"),
    ("11", "none", "7 dots short"),
  ] {
    tab.type("Stretch after letter 2", notch)
    tab.press("enter")
    expect tab.texts(css("output")) == [shown] and fills(tab)[0] == fill
  }

  tab.click("Unlock")
  expect stretches(tab) == ["+7"]
}

test "a locked word's form can be chosen by hand, and stays under another nib" {
  tab = open_with()
  tab.click("Add an alternate form")
  tab.click("Lock line 1")
  tab.click("Use Usual")
  expect stretches(tab) == ["+7"]
  tab.click("Use Alternate 1")
  expect widths(tab, 1) == ["Alternate 1 · 10", "12"] and fills(tab)[0] == "7 dots short"
  tab.click("Pen")
  enter(tab, "Nib width", "3.75")
  expect widths(tab, 1) == ["Alternate 1 · 10", "12"] and fills(tab)[0] == "9 dots short"
}
