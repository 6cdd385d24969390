// What the page's tests share: small panels whose plans can be worked out by hand, ways to open and
// change them, and ways to read the page back.
import json
import test_tabs { BrowserTab, css, open_blank_tab, wait }
import ./rules/dots { Hundredths, Length }
import ./rules/panel { Panel }
import ./rules/pen { Pen }
import ./rules/words { Form, Join, Link, Word }

// A measured word, with its figures in dots as the page shows them. Any join is after its second
// letter, and is given as where it starts and its range.
pub fn word_in_dots(
  width: Hundredths,
  text: Str = "قلم",
  join: (Hundredths, Hundredths, Hundredths)? = none,
  link: Link = :open,
) -> Word {
  var joins = List<Join>()
  if join is some((at, least, most)) {
    joins.push(Join { place: 2, at: quarters(at), least: quarters(least), most: quarters(most) })
  }

  form = Form { name: "Usual", width: quarters(width), joins }
  Word { text, forms: [form], link, is_measured: true }
}

fn quarters(figure: Hundredths) -> Length {
  require figure.units % 25 == 0

  figure.units / 25
}

// The line is 30 dots long, with a gap of 1. The first two words make 23 dots and can stretch
// to 30. The last two make 27, and can't stretch.
pub fn small_panel() -> Panel {
  words = [
    word_in_dots(10, join: (6, 3, 9)),
    word_in_dots(12, text: "حسن"),
    word_in_dots(15, text: "كتاب"),
    word_in_dots(11, text: "خط"),
  ]

  Panel(words, pen: Pen { nib: 400, room: 12_000 })
}

pub fn open_with(panel: Panel = small_panel(), browser: Str = "tab") -> BrowserTab {
  open_json(json.encode(panel), browser: browser)
}

// Opens the page on a panel that was saved as this text.
pub fn open_json(saved: Str, browser: Str = "tab") -> BrowserTab {
  tab = open_blank_tab(browser: browser)
  tab.store(:local, "panel", saved)
  tab.visit("/")
  tab
}

// A line is 30 dots, and a quarter dot is a millimeter.
pub fn open_words(words: List<Word>) -> BrowserTab {
  open_with(panel: Panel(words, pen: small_panel().pen))
}

// Replaces the open panel by a new one.
pub fn make_panel(tab: BrowserTab, text: Str) {
  tab.click("Panel")
  tab.click("New panel…")
  tab.type("Text", text)
  tab.click("Use this text")
}

pub fn choose_file(tab: BrowserTab, contents: [u8], name: Str = "panel.json") {
  tab.add_file(name, "application/json", contents)
  tab.type(css("input[type=file]"), name)
}

// A new panel. The usual pen has a 3 mm nib, a line of 210 mm and a gap of 1 dot.
pub fn open_new(text: Str, pen: Pen = Pen {}) -> BrowserTab {
  tab = open_with(panel: Panel([], pen: pen))
  make_panel(tab, text)
  tab
}

// A new panel whose line is 30 dots, with its first words measured.
pub fn open_measured(text: Str, figures: [Str]) -> BrowserTab {
  tab = open_new(text, pen: small_panel().pen)
  for figure in figures { enter(tab, "Width", figure) }
  tab
}

// Presses the mouse on the target's middle, and lets go a moment later without moving it. Measuring
// the target moves the test to Chromium, since nothing moves in the simulated browser.
pub fn click_slowly(tab: BrowserTab, target: Str) {
  box = tab.bounding_box(target)
  tab.point_at(target, box.width / 2.0, box.height / 2.0)
  tab.pointer_down()
  wait(100ms)
  tab.pointer_up()
}

pub fn fills(tab: BrowserTab) -> List<Text> { tab.texts(css(".fill")) }

pub fn stretches(tab: BrowserTab) -> List<Text> { tab.texts(css(".lines .stretch .caption")) }

// The captions under the words of one line, which give their widths.
pub fn widths(tab: BrowserTab, line: Int) -> List<Text> {
  tab.texts(css(".lines li:nth-child({line}) .word .caption"))
}

// Where a rectangle starts and ends, in quarters of a dot from the right margin.
pub fn span_of(tab: BrowserTab, selector: Str) -> (Int, Int) {
  figures = attributes(tab, selector, ["x", "width"]).split(' ').list().map(it => it.to_int())
  [some(x), some(width)] = figures else panic("that isn't a rectangle")
  (-x - width, -x)
}

// Where each word on a line starts and ends, in quarters of a dot.
pub fn places(tab: BrowserTab, line: Int) -> List<(Int, Int)> {
  within = ".lines li:nth-child({line})"
  count = tab.count(css("{within} .word"))
  List.filled_by(count, i => span_of(tab, "{within} :nth-child({i + 1} of .word) .block"))
}

// The rows of the table of millimeters, which has to be open.
pub fn cells(tab: BrowserTab) -> List<List<Text>> {
  tab.texts(css(".measurements tbody :is(th, td)")).chunks(7).map(row => row.map(it => it))
}

pub fn is_locked(tab: BrowserTab, line: Int) -> Bool {
  tab.attribute("Lock line {line}", "aria-pressed") == "true"
}

pub fn enter(tab: BrowserTab, field: Str, text: Str) {
  tab.type(field, text)
  tab.press("enter")
}

pub fn toasts(tab: BrowserTab) -> Text { tab.texts(css(".toast")).join(" ") }

pub fn attributes(tab: BrowserTab, selector: Str, names: [Str]) -> Text {
  names.map(name => tab.attribute(css(selector), name) else "").join(" ")
}
