// The panels that others have replaced. Undo can't be left to keep them, since it's forgotten when
// the page is closed.
import json { Json }
import ./panel { Panel }

// Ten of the largest panels take about a quarter of what a browser lets a site save.
pub const max_shelved = 10

// The newest is first.
pub data Shelf { panels: List<Panel> = [] }
pub Shelf is Json

pub fn Shelf.add(edit self, panel: Panel) {
  claim @panels.first() == panel

  // No other is lost unless the shelf is full, and then only the oldest.
  claim every i, other in old @panels { i >= max_shelved - 1 or @panels.has(other) }

  if @panels.find(panel) is some(at) { _ = @panels.remove(at) }
  @panels.insert(0, panel)
  @panels.truncate(max_shelved)
}
