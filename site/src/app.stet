// Plans the lines of a handwritten panel in Arabic script.
import widgets/shortcuts { Command }
import widgets/tabs
import widgets/toasts
import widgets/tooltips
import ./desk
import ./focus { Step }
import ./views/board { Board }
import ./views/masthead { Masthead }
import ./views/pen_settings { PenSettings }
import ./views/word_editor { WordEditor }

type Action = undo | redo

const commands: List<Command<Action>> = [
  Command { id: :undo, label: "Undo", keys: "mod+z" },
  Command { id: :redo, label: "Redo", keys: "mod+shift+z" },
  Command { id: :redo, label: "Redo", keys: "mod+y" },
]

fn run(chosen: Action) {
  match chosen {
    :undo => desk.undo()
    :redo => desk.redo()
  }
}

view Page() {
  var listener = shortcuts.Listener()

  <div class="app" on.keydown={if @listener.press(event, commands) is some(chosen) { run(chosen) }}>
    <Masthead/>
    if desk.is_saved_panel_unreadable {
      <p class="alert warning" role="alert">
        "The panel that was saved in this browser couldn’t be read, so this is an example."
      </p>
    }
    <main class="workspace">
      <section class="stack" aria-label="Plan"><Board/></section>
      <Sidebar/>
    </main>
    <toasts.ToastList/>
    <tooltips.Tooltips/>
  </div>
}

view Sidebar() {
  <aside class="card stack">
    <tabs.Tabs
      id="steps"
      aria-label="Steps"
      items={Step.all}
      selected={focus.step}
      on.select={focus.go_to(value)}
    >
      view label(step) { {step.label} }
    </tabs.Tabs>
    <tabs.Panel id="steps" class="stack">
      match focus.step {
        :words => <WordEditor key={focus.word} index={focus.word}/>
        :pen => <PenSettings/>
      }
    </tabs.Panel>
  </aside>
}
