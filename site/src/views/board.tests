import test_tabs { BrowserTab, css, wait }
import ../helpers {
  attributes, enter, fills, is_locked, open_new, open_words, places, span_of, stretches, toasts,
  word_in_dots,
}

with test_tabs

const switch = "Center this line"

fn open_heading() -> BrowserTab {
  tab = open_words([
    word_in_dots(9, join: (4, 3, 9)),
    word_in_dots(7.75, link: :line_end),
    word_in_dots(14, join: (10, 3, 9)),
    word_in_dots(11),
  ])
  tab.click("Word 2, قلم")
  tab.click(switch)
  tab
}

test "a heading that fits is written plainly, with the odd quarter on its left" {
  tab = open_heading()
  expect fills(tab) == ["Centered, 12¼ dots spare", "Full"] and stretches(tab) == ["+4"]
  expect places(tab, 1) == [(24, 60), (64, 95)] and span_of(tab, ".stretch rect") == (40, 56)
  expect tab.count(css(".missed, .shortfall")) == 0

  tab.click("Measurements in millimeters")
  expect tab.texts(css(".measurements tbody :is(th, td)"))[4] == "24–60 mm"
  tab.click("Pen")
  wait(1s)
  expect tab.texts(css(".trial:nth-child(4) .success")) == ["Every line is full or centered"]
  expect attributes(tab, ".trial:nth-child(4) .words:first-child", ["d"])
    .starts_with("M-24 0.2H-60")

  tab.reload()
  expect fills(tab)[0] == "Centered, 12¼ dots spare"
}

test "a locked heading is stretched by hand, stays centered, and is kept while it fits" {
  tab = open_heading()
  tab.click("Lock line 1")
  tab.click("Word 1, قلم")
  tab.type("Stretch after letter 2", "20")
  tab.press("enter")
  expect fills(tab)[0] == "Centered, 7¼ dots spare" and places(tab, 1) == [(14, 70), (74, 105)]
  expect span_of(tab, ".lines li:first-child .stacked rect") == (30, 50)

  tab.click("Pen")
  enter(tab, "Nib width", "3")
  expect stretches(tab)[0] == "+5" and not tab.is_visible("refitted")
  expect fills(tab)[0] == "Centered, 17¼ dots spare" and places(tab, 1)[0] == (34, 90)
  enter(tab, "Nib width", "6")
  expect tab.is_visible("refitted") and fills(tab)[0] == "Centered, 2¼ dots spare"
  enter(tab, "Nib width", "4")
  expect fills(tab)[0] == "Centered, 7¼ dots spare" and not tab.is_visible("refitted")
}

test "centering is offered only where a line is sure to end, and not on a locked line" {
  tab = open_heading()
  tab.click("Lock line 1")
  expect tab.attribute(switch, "aria-pressed") == "true" and tab.is_disabled(switch)
  tab.click("May break")
  expect toasts(tab).contains("Unlock it first") and fills(tab)[0] == "Centered, 12¼ dots spare"

  tab.click("Lock line 1")
  tab.click("May break")
  expect not tab.is_visible(switch) and not fills(tab)[0].contains("Centered")
  tab.click("Undo")
  expect not is_locked(tab, 1) and tab.attribute(switch, "aria-pressed") == "true"
}

test "a centered last line lets the others fill, until a word is added after it" {
  tab = open_words([word_in_dots(9), word_in_dots(9), word_in_dots(10), word_in_dots(9)])
  expect fills(tab) == ["11 dots short", "10 dots short"]
  tab.click("Word 4, قلم")
  tab.click(switch)
  expect fills(tab) == ["Full", "Centered, 21 dots spare"] and places(tab, 2) == [(42, 78)]
  expect tab.texts(css(".verdict .badge")) == ["Every line is full or centered"]

  tab.click("Edit text")
  tab.type("Text", "قلم قلم قلم قلم نون")
  expect tab.is_visible("This drops 1 centered line.")
  tab.click("Use this text")
  expect not fills(tab).any(it => it.contains("Centered"))
}

test "a centered line that doesn't fit plainly is fitted like any other" {
  (closes_by, fill, verdict, last) = each(
    ("0", "½ dot over", "1 line too long", (62, 122)),
    ("1", "Full", "Every line is full", (60, 120)),
  )
  tab = open_words([word_in_dots(14.5, link: :tied), word_in_dots(15)])
  tab.click("Pen")
  enter(tab, "Gaps may close by", closes_by)
  tab.click("Word 2, قلم")
  tab.click(switch)
  expect fills(tab) == [fill] and places(tab, 1) == [(0, 58), last]
  expect tab.texts(css(".verdict .badge")) == [verdict]
}

test "a verse stop is drawn as a rosette, on the board and in the guide" {
  tab = open_new("الرحيم ۝ العالمين۝٢")
  for (step, within) in [("Words", ".lines"), ("Guide", ".sheet")] {
    tab.click(step)
    expect tab.texts(css("{within} .rosette")) == ["", "٢"]
    expect tab.texts(css("{within} .script")) == ["الرحيم", "العالمين"]
  }
}
