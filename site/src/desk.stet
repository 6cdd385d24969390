// The panel that's being worked on, and its plan. Every change goes through here, so each one is
// saved and can be undone.
import storage
import extra/undo { History }
import widgets/toasts
import ./examples { Example }
import ./rules/line { Line }
import ./rules/panel { Conflict, Copied, Panel }
import ./rules/pen { Pen }
import ./rules/plan { Plan }
import ./rules/retyping { Typed }
import ./rules/shelf { Shelf }
import ./rules/words { Change, Link, Refusal }
import ./wording

var history = History<Panel>.new(max_steps: 200)

// Once another tab has changed the panel, Undo here would erase that work.
live store = storage.slot("panel", Example.poem.panel(), on.outside_change: @history.clear())
live shelf = storage.slot("shelf", Shelf {})

pub live panel = @store.value
pub live plan = Plan.of(@panel)
pub live earlier_panels = @shelf.value.panels.filter(earlier => earlier != @panel)
pub live is_saved_panel_unreadable = @store.is_unreadable
pub live can_undo = @history.can_undo()
pub live can_redo = @history.can_redo()

fn change<E>(make_change: fn(edit Panel) fails E) fails E {
  var changed = copy @panel
  @history.change(edit changed, it => make_change(edit it))
  @store.set(changed)
}

// Says why nothing was changed.
pub fn refuse(reason: Str) { toasts.show(reason, kind: :warning) }

pub fn undo() {
  var earlier = copy @panel
  if @history.undo(edit earlier) { @store.set(earlier) }
}

pub fn redo() {
  var later = copy @panel
  if @history.redo(edit later) { @store.set(later) }
}

// Puts the present panel on the shelf, unless it's an example just as it came.
pub fn open(other: Panel) {
  present = copy @panel
  if not Example.all.any(it => it.panel() == present) { @shelf.change(it => it.add(present)) }
  change(it => it = other)
}

pub fn set_text(typed: [Typed]) {
  retyped = retyping.retype(@panel, typed) else panic("the dialog refuses too long a text")
  change(it => it = retyped)
}

pub fn toggle_lock(line: Line) {
  if @panel.is_locked(line.first) { unlock(line.first) } else { lock(line) }
}

pub fn lock(line: Line) {
  basis = @plan.basis
  change(it => it.lock(line, basis: basis)) catch conflict { refuse(conflict.message) }
}

pub fn unlock(word: Size) { change(it => it.unlock(word)) }

pub fn unlock_all() { change(it => it.unlock_all()) }

pub fn set_pen(pen: Pen) { change(it => it.set_pen(pen)) }

pub fn change_word(index: Size, how: Change) {
  change(it => it.change_word(index, how)) catch problem {
    refuse(match problem {
      Conflict(conflict) => conflict.message
      Refusal(refusal) => refusal.message
    })
  }
}

pub fn use_for_like_words(index: Size) {
  var copied = Copied {}
  change(it => copied = it.use_for_like_words(index)) catch conflict {
    return refuse(conflict.message)
  }

  toasts.show(wording.changed_words(copied.changed))
  if copied.locked > 0 { refuse(wording.locked_like_words(copied.locked)) }
}

pub fn set_link(index: Size, link: Link) {
  change(it => it.set_link(index, link)) catch conflict { refuse(conflict.message) }
}

pub fn set_centered(index: Size, centers_line: Bool) {
  change(it => it.set_centered(index, centers_line)) catch conflict { refuse(conflict.message) }
}
