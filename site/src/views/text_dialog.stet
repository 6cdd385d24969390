// Where the text is typed. Nothing changes until she accepts it, since a word that's half typed
// would lose its measurements.
import browser
import widgets/dialog
import ../desk
import ../focus
import ../rules/panel { Panel, max_words }
import ../rules/retyping
import ../rules/words { count_unmeasured }
import ../wording

fn opening_text(is_new: Bool) -> Text {
  if is_new { "" } else { retyping.text_of(desk.panel.words) }
}

// With `is_new`, the text starts a panel of its own, and only the pen is kept.
pub view TextDialog(is_new: Bool, on.close) {
  var text = opening_text(is_new)

  live has_typed = @text != opening_text(is_new)
  live base = if is_new { Panel([], pen: desk.panel.pen) } else { desk.panel }
  live typed = retyping.read(@text)
  live retyped = retyping.retype(@base, @typed)

  fn accept() {
    panel = @retyped else return
    if is_new { desk.open(panel) } else { desk.accept_retyped(panel) }
    focus.select(0)
    on.close()
    focus.select_unmeasured()
  }

  action dismiss() {
    skip if running

    if @has_typed {
      is_sure = await dialog.confirm(
        "Discard the text that you’ve typed?",
        accept: "Discard",
        decline: "Keep typing",
        is_destructive: true,
      )
      if not is_sure { return }
    }

    await on.close()
  }

  // The browser asks before the page is closed or reloaded.
  task guard_text {
    run while @has_typed

    window.on_beforeunload(leaving => leaving.prevent_default())
    await until not @has_typed
  }

  title = if is_new { "A new panel" } else { "The text" }

  <dialog.AlertDialog aria-label={title} on.close={dismiss()}>
    <form on.submit={accept()}>
      <h2>{title}</h2>
      <textarea
        aria-label="Text"
        lang="ar"
        dir="rtl"
        rows="4"
        spellcheck="false"
        autofocus
        value={edit @text}
      ></textarea>
      <p class="hint">
        "Let the text run on, and the page will break it. Begin a new line only where the panel has to, as in verse."
      </p>
      <div role="status" class="effects">
        if @retyped is some(retyped) {
          <Effects before={@base} after={retyped}/>
        } else {
          <p class="danger">"That’s {@typed.size} words, and a panel can have {max_words}."</p>
        }
        if is_new {
          <p class="hint">"It replaces the present panel, which is kept in the Panel menu."</p>
        }
      </div>
      <footer>
        <button type="button" on.click={on.close()}>"Cancel"</button>
        <button class="primary" disabled={@typed.is_empty() or @retyped is none}>
          "Use this text"
        </button>
      </footer>
    </form>
  </dialog.AlertDialog>
}

view Effects(before: Panel, after: Panel) {
  <p>
    "{after.words.size.with_noun("word", "words")}, {count_unmeasured(after.words)} to measure."
  </p>
  if wording.losses(retyping.losses(before, after)) is some(warning) {
    <p class="danger">{warning}</p>
  }
}
