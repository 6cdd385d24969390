// The panels that the Panel menu keeps.
import json
import random { Rng }
import test_tabs { BrowserTab, css, open_blank_tab, open_tab }
import ../examples { Example }
import ../helpers { choose_file, enter, make_panel, widths, word_in_dots }
import ../rules/dots { Hundredths }
import ../rules/panel { Panel }
import ../rules/words { Word }

with test_tabs

fn open_kept(tab: BrowserTab, text: Str) {
  tab.click("Panel")
  tab.click(css("[role=menuitem] bdi", text: text))
}

// The open panel's first word, and then those of the kept panels, from the newest.
fn panels(tab: BrowserTab) -> Text {
  tab.click("Panel")
  kept = tab.texts(css("[role=menuitem] bdi"))
  tab.press("escape")
  "{tab.texts(css(".lines .script"))[0]}: {kept.join(" ")}"
}

fn open_eleven() -> BrowserTab {
  tab = open_tab("/")
  for letter in "abcdefghijk".chars { make_panel(tab, "{letter}") }
  tab
}

test "opening one of ten kept panels, and undoing or redoing that, loses none" {
  tab = open_eleven()
  expect panels(tab) == "k: j i h g f e d c b a"
  open_kept(tab, "a")
  tab.click("Undo")
  enter(tab, "Width", "10")
  tab.reload()
  expect panels(tab) == "k: j i h g f e d c b a"

  open_kept(tab, "j")
  expect panels(tab) == "j: k i h g f e d c b a"
  tab.click("Undo")
  tab.click("Redo")
  tab.reload()
  expect panels(tab) == "j: k i h g f e d c b a"
}

test "a kept panel that's opened and changed is still one panel" {
  tab = open_tab("/")
  for text in ["قلم", "نون", "خط"] { make_panel(tab, text) }
  for width in 10..=21 {
    open_kept(tab, if width % 2 == 0 { "نون" } else { "خط" })
    enter(tab, "Width", "{width}")
  }

  expect panels(tab) == "خط: نون قلم" and widths(tab, 1) == ["21"]
  open_kept(tab, "نون")
  expect widths(tab, 1) == ["20"]
}

// A panel is known by its one word, whatever its width.
data Work { name: Text, width: Text }

// `open` is none for an example that's just as it came.
data Works { open: Work?, kept: List<Work> }

fn Works.switch_to(edit self, other: Work?) {
  if @open is some(closed) { @kept.insert(0, closed) }
  @open = other
}

fn Work.panel(self) -> Panel {
  width = Hundredths.read(@width) else panic("a saved panel's word has been measured")
  Panel([word_in_dots(width, text: @name)])
}

fn open_saved(open: Work, kept: [Work]) -> BrowserTab {
  tab = open_blank_tab()
  tab.store(:local, "panel", json.encode(open.panel()))
  tab.store(:local, "shelf", "\{\"panels\":{json.encode(kept.map(it => it.panel()))}}")
  tab.visit("/")
  tab
}

test "a panel that an older page left both open and in the menu is one panel" {
  (open, other) = (Work { name: "قلم", width: "9" }, Work { name: "نون", width: "9" })
  tab = open_saved(open, [other, open])
  expect panels(tab) == "قلم: نون"
  if each(false, true) { enter(tab, "Width", "10") }
  open_kept(tab, "نون")
  expect panels(tab) == "نون: قلم"
}

test "a kept panel isn't lost when the open one is just like it for a while" {
  tab = open_saved(Work { name: "قلم", width: "9" }, [Work { name: "قلم", width: "10" }])
  enter(tab, "Width", "10")
  if each(false, true) { tab.reload() }
  enter(tab, "Width", "11")
  open_kept(tab, "قلم")
  expect widths(tab, 1) == ["10"] and panels(tab) == "قلم: قلم"
}

test "two tabs take turns to open kept panels, and neither loses one" {
  (first, second) = (open_eleven(), open_tab("/"))
  open_kept(first, "a")
  open_kept(second, "b")
  expect first.is_disabled("Undo")
  enter(first, "Width", "10")
  open_kept(first, "c")
  expect second.is_disabled("Undo") and panels(second) == "c: b a k j i h g f e d"
}

test "a panel that was closed while the browser couldn't save is saved with the next change" {
  tab = open_saved(Work { name: "قلم", width: "9" }, [Work { name: "نون", width: "9" }])
  tab.set_storage_full(true)
  open_kept(tab, "نون")
  tab.set_storage_full(false)
  enter(tab, "Width", "10")
  tab.reload()
  expect panels(tab) == "نون: قلم"
}

type Move = open_kept | change | undo | redo | reload | add(Addition)
type Addition = new_panel | example | file

fn draw_move(edit rng: Rng) -> Move {
  match rng.below(12) {
    0..=2 => :open_kept
    3..=4 => :change
    5..=7 => :undo
    8..=9 => :redo
    10 => :reload
    else => :add(Addition.all[rng.below(Addition.all.size)])
  }
}

test "whatever she does, she has each panel once and as she left it, but for the oldest of ten" {
  set_time_limit(120s)
  count = each(0..=10)
  var rng = random.new(u32(count))
  first = Work { name: "first", width: "9" }
  kept = List.filled_by(count, i => Work { name: "kept{i}", width: "9" })
  tab = open_saved(first, kept)
  var works = Works { open: first, kept }, past = List<Works>(), future = List<Works>()
  for step in 0..60 {
    move = draw_move(edit rng)
    before = copy works
    match move {
      :open_kept => {
        if works.kept.is_empty() { continue }
        chosen = works.kept.remove(rng.below(works.kept.size))
        open_kept(tab, chosen.name)
        works.switch_to(chosen)
      }
      :change => {
        work = works.open else continue
        works.open = Work { ..work, width: "{20 + step}" }
        enter(tab, "Width", "{20 + step}")
      }
      :undo => {
        works = past.pop() else continue
        future.push(before)
        tab.click("Undo")
      }
      :redo => {
        works = future.pop() else continue
        past.push(before)
        tab.click("Redo")
      }
      :reload => {
        (past, future) = ([], [])
        tab.reload()
      }
      :add(addition) => {
        // Each digit is guessed to be 2½ dots wide.
        added = Work { name: step.zero_pad(2), width: "≈5" }
        match addition {
          :new_panel => make_panel(tab, added.name)
          :file =>
            choose_file(tab, json.encode(Panel([Word(added.name)])).bytes, name: "{step}.json")
          :example => {
            tab.click("Panel")
            tab.click(Example.prayer.label)
          }
        }

        works.switch_to(if addition == :example { none } else { some(added) })
        works.kept.truncate(10)
      }
    }

    if move is :open_kept | :change | :add(_) and works != before {
      past.push(before)
      future.clear()
    }

    expect panels(tab) == "{works.open?.name else "رب"}: {works.kept.map(it => it.name).join(" ")}"
    if works.open is some(work) { expect widths(tab, 1) == [work.width] }
  }
}
