// Fields for measurements. Each one turns down what it can't read, says why, and goes back to the
// value that's in use, so the page never shows a figure that the plan doesn't have.
import browser
import ../desk
import ../rules/dots { Length }
import ../rules/pen

// A figure is entered when its field loses the focus, and the new plan may move any button. If that
// came between a press and its release, the click would be lost. So a field keeps the focus through
// a press on a button, and gives it up just before the button's own handler runs.
task enter_on_click {
  window.on_mousedown(
    press => if button_pressed_from_field(press) is not none { press.prevent_default() },
    capture: true,
  )
  window.on_click(
    click => if button_pressed_from_field(click) is some(button) {
      button.focus(focus_visible: false, prevent_scroll: true)
    },
    capture: true,
  )
  await until false  // The listeners last as long as the task.
}

fn button_pressed_from_field(press: MouseEvent) -> Element? {
  if focused_field() is none { return none }
  try (try press.target?.as<Element>()).closest("button")
}

fn focused_field() -> HTMLInputElement? { try (try document.active_element).as<HTMLInputElement>() }

// The up and down arrows step by a quarter of a dot. `name` is for screen readers, where several
// fields have the same label. A guess is shown in an empty field, so that it can be typed over.
pub view DotsField(
  label: Str,
  quarters: Length,
  on.set: Length,
  on.guess_replaced,
  is_guess: Bool = false,
  name: Str? = none,
  id: HtmlName? = none,
) {
  fn enter(typed: Str) {
    if dots.read(typed) is some(length) { return on.set(length) }
    desk.refuse(
      "“{typed}” isn’t a length. Use whole quarters of a dot, such as 7½ or 7.25, up to {dots.max_dots}."
    )
  }

  fn step(typed: Str, change: Int) {
    if Length.of((dots.read(typed) else quarters) + change) is some(length) { on.set(length) }
  }

  <label>
    {label}
    <span class="input">
      <input
        id={id}
        aria-label={name else label}
        inputmode="decimal"
        autocomplete="off"
        value={if is_guess { "" } else { dots.text(quarters) }}
        placeholder={if is_guess { "about {dots.text(quarters)}" } else { "" }}
        on.keydown.enter={
          if is_guess and dots.read(value) is some(length) {
            event.prevent_default()

            // If the figure is refused, the guess has to show again.
            if focused_field() is some(field) { field.value = "" }
            on.set(length)
            on.guess_replaced()
          }
        }
        on.change={enter(value)}
        on.keydown.up.prevent={step(value, 1)}
        on.keydown.down.prevent={step(value, -1)}
      />
      <span class="muted">"dots"</span>
    </span>
  </label>
}

// The length is in hundredths of a millimeter.
pub view MillimetersField(label: Str, hundredths: Int, on.set: Int) {
  fn enter(typed: Str) {
    if dots.read_number(typed) is some(number) { return on.set(number.units) }
    desk.refuse("“{typed}” isn’t a length. Use millimeters, such as 3 or 2.75.")
  }

  <label>
    {label}
    <span class="input">
      <input
        aria-label={label}
        inputmode="decimal"
        autocomplete="off"
        value={pen.hundredths_text(hundredths)}
        on.change={enter(value)}
      />
      <span class="muted">"mm"</span>
    </span>
  </label>
}
