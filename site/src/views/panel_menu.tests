// The panels that the Panel menu keeps.
import test_tabs { BrowserTab, css, open_tab }
import ../helpers { enter, widths }

with test_tabs

fn make(tab: BrowserTab, text: Str) {
  tab.click("Panel")
  tab.click("New panel…")
  tab.type("Text", text)
  tab.click("Use this text")
}

fn open_kept(tab: BrowserTab, text: Str) {
  tab.click("Panel")
  tab.click(css("[role=menuitem] bdi", text: text))
}

// The open panel's word, and then those of the kept panels, from the newest.
fn panels(tab: BrowserTab) -> Text {
  tab.click("Panel")
  kept = tab.texts(css("[role=menuitem] bdi"))
  tab.press("escape")
  "{tab.texts(css(".specimen")).join(" ")}: {kept.join(" ")}"
}

fn open_eleven() -> BrowserTab {
  tab = open_tab("/")
  for letter in "abcdefghijk".chars { make(tab, "{letter}") }
  tab
}

test "opening one of ten kept panels, and undoing or redoing that, loses none" {
  tab = open_eleven()
  expect panels(tab) == "k: j i h g f e d c b a"
  open_kept(tab, "a")
  tab.click("Undo")
  enter(tab, "Width", "10")
  tab.reload()
  expect panels(tab) == "k: j i h g f e d c b a"

  open_kept(tab, "j")
  expect panels(tab) == "j: k i h g f e d c b a"
  tab.click("Undo")
  tab.click("Redo")
  tab.reload()
  expect panels(tab) == "j: k i h g f e d c b a"
}

test "a kept panel that's opened and changed is still one panel" {
  tab = open_tab("/")
  for text in ["قلم", "نون", "خط"] { make(tab, text) }
  for width in 10..=21 {
    open_kept(tab, if width % 2 == 0 { "نون" } else { "خط" })
    enter(tab, "Width", "{width}")
  }

  expect panels(tab) == "خط: نون قلم" and widths(tab, 1) == ["21"]
  open_kept(tab, "نون")
  expect widths(tab, 1) == ["20"]
}
