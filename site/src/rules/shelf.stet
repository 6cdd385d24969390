// The panels that others have replaced. Undo can't be left to keep them, since it's forgotten when
// the page is closed.
import json { Json }
import ./panel { Panel }

// Ten of the largest panels take about a quarter of what a browser lets a site save.
pub const max_shelved = 10

// The newest is first. A panel leaves the shelf while it's open, though one that's just like it may
// stay. A shelf that was saved without `may_have_open_panel` is from when it didn't leave.
pub data Shelf { panels: List<Panel> = [], may_have_open_panel: Bool = true }
pub Shelf is Json

pub fn Shelf.new() -> Shelf { Shelf { may_have_open_panel: false } }

pub fn Shelf.without_open_panel(self, open: Panel) -> Shelf {
  claim not result.may_have_open_panel
  claim every other in @panels { other == open or result.panels.has(other) }

  if not @may_have_open_panel { return self }
  Shelf { panels: @panels.filter(it => it != open), may_have_open_panel: false }
}

pub fn Shelf.add(edit self, panel: Panel) {
  claim @panels.first() == panel

  // No other is lost unless the shelf is full, and then only the oldest.
  claim every i, other in old @panels { i >= max_shelved - 1 or @panels.has(other) }

  if @panels.find(panel) is some(at) { _ = @panels.remove(at) }
  @panels.insert(0, panel)
  @panels.truncate(max_shelved)
}

// Takes out the panel at `index`, to be opened, and keeps any that's closed for it.
pub fn Shelf.swap(edit self, index: Size, closed: Panel?) -> Panel {
  require index < @panels.size
  spec before = old @panels
  claim result == before[index] and @panels.size <= before.size
  claim if closed is some(panel) { @panels.first() == panel }

  // She has each panel just as many times as she did, however full the shelf is.
  claim every panel: Panel {
    @panels.count(it => it == panel) + (if result == panel { 1 } else { 0 })
      == before.count(it => it == panel) + (if closed == some(panel) { 1 } else { 0 })
  }

  opened = @panels.remove(index)
  if closed is some(panel) { @panels.insert(0, panel) }
  opened
}
