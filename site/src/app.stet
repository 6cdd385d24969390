// Plans the lines of a handwritten panel in Arabic script.
import widgets/dialog
import widgets/shortcuts { Command }
import widgets/tabs
import widgets/toasts
import widgets/tooltips
import ./desk
import ./focus { Step }
import ./views/board { Board }
import ./views/guide_settings { GuideSettings }
import ./views/guide_sheets { GuideSheets }
import ./views/masthead { Masthead }
import ./views/measurements { Measurements }
import ./views/pen_settings { PenSettings }
import ./views/word_editor { WordEditor }

type Action = undo | redo | print

const commands: List<Command<Action>> = [
  Command { id: :undo, label: "Undo", keys: "mod+z" },
  Command { id: :redo, label: "Redo", keys: "mod+shift+z" },
  Command { id: :redo, label: "Redo", keys: "mod+y" },
  Command { id: :print, label: "Print the guide", keys: "mod+p" },
]

fn run(chosen: Action) {
  match chosen {
    :undo => desk.undo()
    :redo => desk.redo()
    :print => guide_settings.print_guide()
  }
}

view Page() {
  var listener = shortcuts.Listener()

  <div class="app" on.keydown={if @listener.press(event, commands) is some(chosen) { run(chosen) }}>
    <Masthead/>
    if desk.is_saved_panel_unreadable {
      <p class="alert warning" role="alert">
        "The panel that was saved in this browser couldn’t be read, so this is an example."
      </p>
    }
    <main class="workspace">
      if focus.step == :guide {
        <section aria-label="Ruling guide"><GuideSheets/></section>
      } else {
        <section class="stack" aria-label="Plan">
          <p class="print-only">
            "This isn’t to scale. For a full-size ruling, print from the Guide tab."
          </p>
          <Board/>
          <Measurements/>
        </section>
      }
      <Sidebar/>
    </main>
    <dialog.ConfirmDialog/>
    <toasts.ToastList/>
    <tooltips.Tooltips/>
  </div>
}

view Sidebar() {
  <aside id="sidebar" class="card stack" tabindex="-1">
    <tabs.Tabs
      id="steps"
      aria-label="Steps"
      items={Step.all}
      selected={focus.step}
      on.select={focus.go_to(value)}
    >
      view label(step) { {step.label} }
    </tabs.Tabs>
    <tabs.Panel id="steps" class="stack">
      match focus.step {
        :words => <WordEditor index={focus.word}/>
        :pen => <PenSettings/>
        :guide => <GuideSettings/>
      }
    </tabs.Panel>
  </aside>
}
