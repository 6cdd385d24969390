// The panels that the Panel menu keeps.
import json
import test_tabs { BrowserTab, css, open_blank_tab, open_tab }
import ../examples { Example }
import ../helpers { enter, kalem, widths }
import ../rules/panel { Panel }
import ../rules/words { Word }

with test_tabs

fn make(tab: BrowserTab, text: Str) {
  tab.click("Panel")
  tab.click("New panel…")
  tab.type("Text", text)
  tab.click("Use this text")
}

fn open_kept(tab: BrowserTab, text: Str) {
  tab.click("Panel")
  tab.click(css("[role=menuitem] bdi", text: text))
}

// The open panel's word, and then those of the kept panels, from the newest.
fn panels(tab: BrowserTab) -> Text {
  tab.click("Panel")
  kept = tab.texts(css("[role=menuitem] bdi"))
  tab.press("escape")
  "{tab.texts(css(".specimen")).join(" ")}: {kept.join(" ")}"
}

fn open_eleven() -> BrowserTab {
  tab = open_tab("/")
  for letter in "abcdefghijk".chars { make(tab, "{letter}") }
  tab
}

test "opening one of ten kept panels, and undoing or redoing that, loses none" {
  tab = open_eleven()
  expect panels(tab) == "k: j i h g f e d c b a"
  open_kept(tab, "a")
  tab.click("Undo")
  enter(tab, "Width", "10")
  tab.reload()
  expect panels(tab) == "k: j i h g f e d c b a"

  open_kept(tab, "j")
  expect panels(tab) == "j: k i h g f e d c b a"
  tab.click("Undo")
  tab.click("Redo")
  tab.reload()
  expect panels(tab) == "j: k i h g f e d c b a"
}

test "a kept panel that's opened and changed is still one panel" {
  tab = open_tab("/")
  for text in ["قلم", "نون", "خط"] { make(tab, text) }
  for width in 10..=21 {
    open_kept(tab, if width % 2 == 0 { "نون" } else { "خط" })
    enter(tab, "Width", "{width}")
  }

  expect panels(tab) == "خط: نون قلم" and widths(tab, 1) == ["21"]
  open_kept(tab, "نون")
  expect widths(tab, 1) == ["20"]
}

// A panel is known by its one word, whatever its width.
data Work { name: Text, width: Text }

// `open` is none for an example that's just as it came.
data Works { open: Work?, kept: List<Work> }

fn Works.switch_to(edit self, other: Work?) {
  if @open is some(closed) { @kept.insert(0, closed) }
  @open = other
}

fn Work.panel(self) -> Panel { Panel([Word { ..kalem(@width), text: @name }]) }

fn open_saved(open: Work, kept: [Work]) -> BrowserTab {
  tab = open_blank_tab()
  tab.store(:local, "panel", json.encode(open.panel()))
  tab.store(:local, "shelf", "\{\"panels\":{json.encode(kept.map(it => it.panel()))}}")
  tab.visit("/")
  tab
}

fn choose_file(tab: BrowserTab, name: Str, panel: Panel) {
  tab.add_file(name, "application/json", json.encode(panel).bytes)
  tab.type(css("input[type=file]"), name)
}

type Move = open_kept(u8) | change | undo | redo | reload | add(Addition)
type Addition = new_panel | example | file

test "whatever she does, she has each panel once and as she left it, but for the oldest of ten" (
  free_places: u8,
  moves: [Move; 12],
) {
  set_time_limit(180s)
  first = Work { name: "first", width: "9" }
  kept = List.filled_by(10 - free_places % 11, i => Work { name: "kept{i}", width: "9" })
  tab = open_saved(first, kept)
  var works = Works { open: first, kept }, past = List<Works>(), future = List<Works>()
  for step, move in moves {
    before = copy works
    match move {
      :open_kept(choice) => {
        if works.kept.is_empty() { continue }
        chosen = works.kept.remove(choice % works.kept.size)
        open_kept(tab, chosen.name)
        works.switch_to(chosen)
      }
      :change => {
        work = works.open else continue
        works.open = Work { ..work, width: "{20 + step}" }
        enter(tab, "Width", "{20 + step}")
      }
      :undo => {
        works = past.pop() else continue
        future.push(before)
        tab.click("Undo")
      }
      :redo => {
        works = future.pop() else continue
        past.push(before)
        tab.click("Redo")
      }
      :reload => {
        (past, future) = ([], [])
        tab.reload()
      }
      :add(addition) => {
        // Each Latin letter is guessed to be 2½ dots wide.
        added = Work { name: "{Char('A' + u8(step))}x", width: "≈5" }
        match addition {
          :new_panel => make(tab, added.name)
          :file => choose_file(tab, "{step}.json", Panel([Word(added.name)]))
          :example => {
            tab.click("Panel")
            tab.click(Example.prayer.label)
          }
        }

        works.switch_to(if addition == :example { none } else { some(added) })
        works.kept.truncate(10)
      }
    }

    if move is :open_kept(_) | :change | :add(_) and works != before {
      past.push(before)
      future.clear()
    }

    expect panels(tab) == "{works.open?.name else "رب"}: {works.kept.map(it => it.name).join(" ")}"
    if works.open is some(work) { expect widths(tab, 1) == [work.width] }
  }
}
