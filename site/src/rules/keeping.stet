// The panels that the Panel menu keeps. Undo can't be left to keep them, since it's forgotten when
// the page is closed.
import json { Json }
import ./panel { Panel }

// Ten of the largest panels take about a quarter of what a browser lets a site save.
pub const max_kept = 10

// The newest is first. A panel isn't kept here while it's open, though one that's just like it may
// be. An older page did leave it here, and saved no `may_have_open_panel`, which is why that's true
// by default.
pub type KeptPanels { pub readonly panels: List<Panel> = [], may_have_open_panel: Bool = true }
pub KeptPanels is Json

pub fn KeptPanels.empty() -> KeptPanels { KeptPanels { panels: [], may_have_open_panel: false } }

// Takes the open panel out of what an older page saved. Returns none if there's no need.
pub fn KeptPanels.repaired(self, open: Panel) -> KeptPanels? {
  claim (result is none) == not @may_have_open_panel
  claim if result is some(kept) {
    not kept.may_have_open_panel
      and every other in @panels { other == open or kept.panels.has(other) }
  }

  if not @may_have_open_panel { return none }
  KeptPanels { panels: @panels.filter(it => it != open), may_have_open_panel: false }
}

pub fn KeptPanels.add(edit self, panel: Panel) {
  claim @panels.first() == panel

  // No other is lost unless there are ten already, and then only the oldest.
  claim every i, other in old @panels { i >= max_kept - 1 or @panels.has(other) }

  if @panels.find(panel) is some(at) { _ = @panels.remove(at) }
  @panels.insert(0, panel)
  @panels.truncate(max_kept)
}

// Takes out the panel at `index`, to be opened, and keeps any that's closed for it.
pub fn KeptPanels.swap(edit self, index: Size, closed: Panel?) -> Panel {
  require index < @panels.size
  spec before = old @panels
  claim result == before[index] and @panels.size <= before.size
  claim if closed is some(panel) { @panels.first() == panel }

  // She has each panel just as many times as she did, however many are kept.
  claim every panel: Panel {
    @panels.count(it => it == panel) + (if result == panel { 1 } else { 0 })
      == before.count(it => it == panel) + (if closed == some(panel) { 1 } else { 0 })
  }

  opened = @panels.remove(index)
  if closed is some(panel) { @panels.insert(0, panel) }
  opened
}
