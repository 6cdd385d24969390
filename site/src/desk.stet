// The panel that's being worked on, and its plan. Every change goes through here, so each one is
// saved and can be undone.
import storage
import extra/undo { History }
import widgets/toasts
import ./examples { Example }
import ./rules/keeping { KeptPanels }
import ./rules/line { Line }
import ./rules/panel { Conflict, Copied, Panel }
import ./rules/pen { Pen }
import ./rules/plan { Plan }
import ./rules/words { Change, Link, Refusal }
import ./wording

// What Undo brings back. The kept panels go with the open one, since opening one takes it from
// them.
data State { panel: Panel, kept: Frozen<KeptPanels> }

var history = History<State>.new(max_steps: 200)

// Once another tab has changed either of these, Undo here would erase that work. Browsers already
// have the kept panels under the name "shelf".
live store = storage.slot("panel", Example.poem.panel(), on.outside_change: @history.clear())
live kept_store = storage.slot("shelf", KeptPanels.empty(), on.outside_change: @history.clear())

// The steps of Undo share these. Any repair is saved with her next change.
live kept_as_saved = Frozen.of(@kept_store.value)
live kept = @kept_as_saved.repaired(@panel).map(it => Frozen.of(it)) else @kept_as_saved

pub live panel = @store.value
pub live plan = Plan.of(@panel)
pub live kept_panels = @kept.panels.filter(other => other != @panel)
pub live is_saved_panel_unreadable = @store.is_unreadable
pub live can_undo = @history.can_undo()
pub live can_redo = @history.can_redo()

fn present() -> State { State { panel: @panel, kept: @kept } }

fn save(state: State) {
  if state.kept != @kept_as_saved { @kept_store.set(state.kept.value) }
  @store.set(state.panel)

  // In a full browser, there may be room for a closed panel only once it has been replaced.
  if @kept_store.has_failed { @kept_store.set(state.kept.value) }
}

fn change_state<E>(make_change: fn(edit State) fails E) fails E {
  var changed = present()
  @history.change(edit changed, it => make_change(edit it))
  save(changed)
}

fn change<E>(make_change: fn(edit Panel) fails E) fails E {
  change_state(it => make_change(edit it.panel))
}

// Says why nothing was changed.
pub fn refuse(reason: Str) { toasts.show(reason, kind: :warning) }

pub fn undo() {
  var earlier = present()
  if @history.undo(edit earlier) { save(earlier) }
}

pub fn redo() {
  var later = present()
  if @history.redo(edit later) { save(later) }
}

// An example that's just as it came is in the menu anyway.
fn worth_keeping(panel: Panel) -> Panel? {
  if Example.all.any(it => it.panel() == panel) { none } else { panel }
}

// Opens a new panel, an example or a file, which may push out the oldest kept panel.
pub fn open(other: Panel) {
  change_state(it => {
    if worth_keeping(it.panel) is some(closed) { it.kept.edit_value(panels => panels.add(closed)) }
    it.panel = other
  })
}

pub fn open_kept(chosen: Panel) {
  change_state(it => {
    index = it.kept.panels.find(chosen) else return refuse(Conflict.out_of_date.message)
    closed = worth_keeping(it.panel)
    it.panel = it.kept.edit_value(panels => panels.swap(index, closed))
  })
}

// Unlike `open`, this is a change to the same panel, so the menu keeps nothing.
pub fn accept_retyped(retyped: Panel) { change(it => it = retyped) }

pub fn toggle_lock(line: Line) {
  if @panel.is_locked(line.first) { unlock(line.first) } else { lock(line) }
}

pub fn lock(line: Line) {
  basis = @plan.basis
  change(it => it.lock(line, basis: basis)) catch conflict { refuse(conflict.message) }
}

pub fn unlock(word: Size) { change(it => it.unlock(word)) }

pub fn unlock_all() { change(it => it.unlock_all()) }

pub fn set_pen(pen: Pen) { change(it => it.set_pen(pen)) }

pub fn change_word(index: Size, how: Change) {
  change(it => it.change_word(index, how)) catch problem {
    refuse(match problem {
      Conflict(conflict) => conflict.message
      Refusal(refusal) => refusal.message
    })
  }
}

pub fn use_for_like_words(index: Size) {
  var copied = Copied {}
  change(it => copied = it.use_for_like_words(index)) catch conflict {
    return refuse(conflict.message)
  }

  toasts.show(wording.changed_words(copied.changed))
  if copied.locked > 0 { refuse(wording.locked_like_words(copied.locked)) }
}

pub fn set_link(index: Size, link: Link) {
  change(it => it.set_link(index, link)) catch conflict { refuse(conflict.message) }
}

pub fn set_centered(index: Size, centers_line: Bool) {
  change(it => it.set_centered(index, centers_line)) catch conflict { refuse(conflict.message) }
}
