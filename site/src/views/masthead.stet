// The page's title, and the commands that act on the whole panel.
import icons { Icon }
import json
import uploads
import widgets/menus
import widgets/toasts
import ../desk
import ../examples { Example }
import ../focus
import ../rules/panel { Panel }
import ../rules/pen { hundredths_text }
import ./text_dialog { TextDialog }

type Typing = new_panel | same_panel

fn open(panel: Panel, name: Str) {
  desk.open(panel)
  show_opened(name)
}

fn open_kept(panel: Panel) {
  desk.open_kept(panel)
  show_opened("your earlier panel")
}

fn show_opened(name: Str) {
  focus.select(0)
  toasts.show("Opened {name}. Undo brings back the panel before it.")
}

action open_file(file: File) {
  queue if running

  name = Files.name(file)
  if json.try_decode<Panel>(await Files.read_text(file) else "") is some(panel) {
    open(panel, name)
  } else {
    desk.refuse("{name} isn’t a panel that was saved from this page, or it’s damaged.")
  }
}

fn save_file() {
  Files.download(Files.from_bytes("panel.json", "application/json", json.encode(desk.panel)))
}

pub view Masthead() {
  var typing: Typing? = none

  <header class="masthead">
    <h1><Emblem/>"Calligraphy Line Planner"</h1>
    <div class="row end">
      <button
        class="ghost icon"
        aria-label="Undo"
        data-tip="Undo"
        disabled={not desk.can_undo}
        on.click={desk.undo()}
      >
        <Icon name={icons.undo_2}/>
      </button>
      <button
        class="ghost icon"
        aria-label="Redo"
        data-tip="Redo"
        disabled={not desk.can_redo}
        on.click={desk.redo()}
      >
        <Icon name={icons.redo_2}/>
      </button>
      <uploads.FileButton
        class="ghost icon"
        aria-label="Open a file"
        data-tip="Open a saved panel"
        accept=".json"
        multiple={false}
        on.files={for file in value { open_file(file) }}
      >
        <Icon name={icons.folder_open}/>
      </uploads.FileButton>
      <button
        class="ghost icon"
        aria-label="Save to a file"
        data-tip="Save this panel to a file"
        on.click={save_file()}
      >
        <Icon name={icons.download}/>
      </button>
      <PanelMenu on.new={@typing = :new_panel}/>
      <button on.click={@typing = :same_panel}><Icon name={icons.pen_line}/>"Edit text"</button>
    </div>
  </header>
  if @typing is some(typing) {
    <TextDialog is_new={typing == :new_panel} on.close={@typing = none}/>
  }
}

view PanelMenu(on.new) {
  <menus.Menu class="ghost">
    view label() { "Panel" <Icon name={icons.chevron_down}/> }
    <menus.MenuItem on.click={on.new()}>"New panel…"</menus.MenuItem>
    <hr/>
    for example in Example.all {
      <menus.MenuItem on.click={open(example.panel(), "the example")}>
        {example.label}
      </menus.MenuItem>
    }
    if not desk.kept_panels.is_empty() { <hr/> }
    for i, kept in desk.kept_panels key i {
      <menus.MenuItem on.click={open_kept(kept)}>
        <span>
          <bdi lang="ar">{opening_words(kept)}</bdi>
          ", with a {hundredths_text(kept.pen.nib)} mm nib"
        </span>
      </menus.MenuItem>
    }
  </menus.Menu>
}

fn opening_words(panel: Panel) -> Text {
  panel.words[..min(panel.words.size, 4)].map(word => word.text).join(" ")
}

// Three pen dots.
view Emblem() {
  <svg class="emblem" viewBox="0 0 24 20" aria-hidden="true">
    <path d="M12 0l6 6-6 6-6-6zM6 8l6 6-6 6-6-6zM18 8l6 6-6 6-6-6z"/>
  </svg>
}
