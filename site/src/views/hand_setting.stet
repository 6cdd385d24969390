// On a locked line the planner steps back, and she can choose a word's form and stretches herself.
import ../desk
import ../rules/dots { Length }
import ../rules/line { Line, Setting }
import ../rules/script
import ../rules/words { Join, Word }

fn set_form(take line: Line, at: Size, word: Word, form: Size) {
  if line.settings[at].form == form { return }
  line.settings[at] = Setting.unstretched(word, form)
  desk.lock(line)
}

fn set_stretch(take line: Line, at: Size, join: Size, length: Length) {
  line.settings[at].stretches[join] = length
  desk.lock(line)
}

pub view HandSetting(index: Size, word: Word) {
  row = desk.plan.rows.first_where(it => it.line.has(index)) else return
  at = index - row.line.first
  setting = row.line.settings[at]
  form = word.forms.get(setting.form) else return

  <div class="alert stack" role="group" aria-label="Set by hand">
    <div class="row">
      <strong>"This word’s line is locked."</strong>
      <button class="small end" on.click={desk.unlock(index)}>"Unlock"</button>
    </div>
    if word.forms.size > 1 {
      <div class="segmented" role="group" aria-label="Form in use">
        for number, choice in word.forms key number {
          <button
            class="small"
            aria-label="Use {choice.name}"
            aria-pressed={number == setting.form}
            on.click={set_form(row.line, at, word, number)}
          >
            {choice.name}
          </button>
        }
      </div>
    }
    for j, join in form.joins key join.place {
      <StretchSlider
        text={word.text}
        join={join}
        length={setting.stretches[j]}
        on.set={set_stretch(row.line, at, j, value)}
      />
    }
    <small>
      if word.forms.size > 1 or not form.joins.is_empty() { "You can adjust it by hand here. " }
      "To change its measurements or its centering, unlock the line."
    </small>
  </div>
}

// The notch just below the shortest stretch stands for none at all.
view StretchSlider(text: Str, join: Join, length: Length, on.set: Length) {
  shown = if length == 0 { "none" } else { dots.with_unit(length) }

  <div class="slider">
    <span lang="ar" dir="rtl">{script.show_join(text, join.place)}</span>
    <input
      type="range"
      dir="rtl"
      aria-label="Stretch after letter {join.place}"
      aria-valuetext={shown}
      min={join.least - 1}
      max={join.most}
      value={max(Int(length), join.least - 1)}
      on.change={on.set(if value < join.least { 0 } else { value })}
    />
    <output>{shown}</output>
  </div>
}
