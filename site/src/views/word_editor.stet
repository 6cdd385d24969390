// One word's measurements, and what may be done to it.
import icons { Icon }
import ../desk
import ../focus
import ../rules/panel { may_center }
import ../rules/script
import ../rules/words { Form, FormChange, Join, Link, Word }
import ./fields { DotsField }
import ./hand_setting { HandSetting }

// The fields start afresh for each word. The heading stays, so that its arrows keep the focus.
pub view WordEditor(index: Size) {
  word = desk.panel.words.get(index) else return

  <WordHeading index={index} word={word}/>
  <WordFields key={index} index={index} word={word}/>
}

view WordFields(index: Size, word: Word) {
  is_locked = desk.panel.is_locked(index)

  if is_locked { <HandSetting index={index} word={word}/> }
  <fieldset class="forms" disabled={is_locked}>
    for number, form in word.forms key number {
      <FormEditor index={index} word={word} number={number} form={form}/>
    }
    <button class="ghost small" on.click={desk.change_word(index, :add_form)}>
      <Icon name={icons.plus}/>"Add an alternate form"
    </button>
  </fieldset>
  if word.is_measured { <LikeWordsButton index={index}/> }
  if desk.panel.words.get(index + 1) is some(next) {
    <LinkChooser index={index} link={word.link} next={next.text}/>
  }
  if may_center(desk.panel.words, index) {
    // A checkbox would lose its click to a figure that she was typing, as fields.stet explains.
    <button
      class="small centering"
      aria-pressed={word.centers_line}
      disabled={is_locked}
      on.click={desk.set_centered(index, not word.centers_line)}
    >
      <Icon name={if word.centers_line { icons.square_check } else { icons.square }}/>
      "Center this line"
    </button>
  }
}

view LikeWordsButton(index: Size) {
  count = desk.panel.like_words(index).size

  if count == 0 { return }

  <button class="small" on.click={desk.use_for_like_words(index)}>
    <Icon name={icons.copy_check}/>"Use for {count.with_noun("like word", "like words")}"
  </button>
}

// The arrows point the way that the text is read.
view WordHeading(index: Size, word: Word) {
  count = desk.panel.words.size

  // At either end of the text one arrow is disabled, so the other takes the focus.
  fn step_to(chosen: Size) {
    focus.select(chosen)
    if chosen == 0 { Window.focus("next-word") }
    if chosen == desk.panel.words.size - 1 { Window.focus("previous-word") }
  }

  <div class="heading">
    <button
      id="next-word"
      class="ghost icon"
      aria-label="Next word"
      data-tip="Next word"
      disabled={index + 1 >= count}
      on.click={step_to(index + 1)}
    >
      <Icon name={icons.chevron_left}/>
    </button>
    <div>
      <h3 class="specimen" lang="ar" dir="rtl">{word.text}</h3>
      <p class="hint place">
        "Word {index + 1} of {count}, on line {(desk.plan.row_of(index) else 0) + 1}"
      </p>
    </div>
    <button
      id="previous-word"
      class="ghost icon"
      aria-label="Previous word"
      data-tip="Previous word"
      disabled={index == 0}
      on.click={step_to(index - 1)}
    >
      <Icon name={icons.chevron_right}/>
    </button>
  </div>
}

view FormEditor(index: Size, word: Word, number: Size, form: Form) {
  fn change(how: FormChange) { desk.change_word(index, :change_form(number, how)) }

  <div class="form" class.alternate={number > 0} role="group" aria-label="{form.name} form">
    if number == 0 {
      <DotsField
        id="width"
        label="Width"
        quarters={form.width}
        is_guess={not word.is_measured}
        on.set={change(:set_width(value))}
        on.guess_replaced={focus.select_unmeasured()}
      />
      if not word.is_measured {
        <p class="hint">
          "This is only a guess. Type the width, and press Enter for the next word."
        </p>
      }
    } else {
      <div class="named">
        <label>
          "Alternate form"
          <input
            aria-label="Name of alternate {number}"
            value={form.name}
            on.change={change(:rename(value))}
          />
        </label>
        <DotsField
          label="Width"
          name="Width of {form.name}"
          quarters={form.width}
          on.set={change(:set_width(value))}
        />
        <button
          class="ghost icon"
          aria-label="Remove {form.name}"
          data-tip="Remove this form"
          on.click={desk.change_word(index, :remove_form(number))}
        >
          <Icon name={icons.trash}/>
        </button>
      </div>
    }
    <JoinPicker text={word.text} form={form} on.pick={change(value)}/>
    for join in form.joins key join.place {
      <JoinEditor text={word.text} form={form} join={join} on.pick={change(value)}/>
    }
    if not form.joins.is_empty() {
      <p class="hint">"In dots. “Starts at” is from the word’s right edge."</p>
    }
  </div>
}

// The word's letters, with a switch at each place where two of them join. A saved word may have a
// stretch somewhere else, which gets a switch so that it can be taken away.
view JoinPicker(text: Str, form: Form, on.pick: FormChange) {
  places = script.join_places(text) + form.joins.map(join => join.place)

  if places.is_empty() {
    <p class="hint">"This word has no join that could be stretched."</p>
    return
  }

  <div class="letters" dir="rtl">
    for place, letter in script.letters(text) key place {
      if places.has(Size(place)) {
        is_permitted = form.has_join(place)
        <button
          class="plain join"
          aria-label="Permit stretch after letter {place} of {form.name}"
          aria-pressed={is_permitted}
          data-tip={if is_permitted { "Don’t stretch this join" } else { "Permit a stretch here" }}
          on.click={on.pick(if is_permitted { :forbid(place) } else { :permit(place) })}
        ></button>
      }
      <span lang="ar">{letter}</span>
    }
  </div>
  if form.joins.is_empty() {
    <p class="hint centered">"Press a dot to let that join be stretched."</p>
  }
}

// Moving one end of the range past the other takes the other along.
view JoinEditor(text: Str, form: Form, join: Join, on.pick: FormChange) {
  place = join.place
  which = "after letter {place} of {form.name}"

  <div class="range">
    <span class="pair" lang="ar" dir="rtl">{script.show_join(text, place)}</span>
    <DotsField
      label="Shortest"
      name="Shortest stretch {which}"
      quarters={join.least}
      on.set={on.pick(:set_range(place, value, max(value, join.most)))}
    />
    <DotsField
      label="Longest"
      name="Longest stretch {which}"
      quarters={join.most}
      on.set={on.pick(:set_range(place, min(value, join.least), value))}
    />
    <DotsField
      label="Starts at"
      name="Starts at, {which}"
      quarters={join.at}
      is_guess={join.is_guess}
      on.set={on.pick(:move_join(place, value))}
    />
  </div>
}

view LinkChooser(index: Size, link: Link, next: Str) {
  <div class="link-chooser">
    <p class="hint">"Between this word and " <bdi lang="ar">{next}</bdi></p>
    <div class="segmented" role="group" aria-label="After this word">
      for choice in Link.all {
        <button class="small" aria-pressed={choice == link} on.click={desk.set_link(index, choice)}>
          {choice.label}
        </button>
      }
    </div>
  </div>
}
