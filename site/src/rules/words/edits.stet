// The changes that she can make to one word, and why one may be refused.
part of words

pub type Change = add_form | remove_form(Size) | change_form(Size, FormChange)

pub type FormChange =
  | set_width(Length)
  | rename(Text)
  | permit(place: Size)
  | forbid(place: Size)
  | set_range(place: Size, least: Length, most: Length)
  | move_join(place: Size, at: Length)

pub table Refusal | message: Str {
  no_width        | "A word has to be wider than nothing."
  too_narrow      | "One of its joins is further in than that. Move the join first."
  not_measured    | "Type the word’s own width first. An alternate form starts from it."
  no_name         | "Give the form a name."
  bad_range       | "A stretch has to be longer than 0. To have none, press the join’s dot."
  out_of_order    | "A join has to be inside its word, and in the order of its letters."
  missing         | "That part of the word isn't there any more."
}

// Returns the word as it is after one change.
pub fn Word.after(self, change: Change) -> Word {
  claim if succeeds { result.text == @text and result.link == @link }
  claim if succeeds { result.centers_line == @centers_line }

  // Whatever the change, a stretch is newly permitted only between letters that join.
  claim if succeeds { adds_no_stray_join(result, self) }

  // Only the usual form is ever marked as a guess, so an alternate's width has to be one that she
  // has entered, unless an alternate had it already.
  claim if succeeds {
    every form in result.forms[1..] {
      (@is_measured and form.width == @forms[0].width)
        or (change is :change_form(_, :set_width(width)) and form.width == width)
        or any earlier in @forms[1..] { earlier.width == form.width }
    }
  }

  // Adding a form permits no stretch, and removing one removes no other.
  claim if succeeds and change is :add_form {
    result.forms.size == @forms.size + 1
      and result.forms[..@forms.size] == @forms
      and result.forms[@forms.size].joins.is_empty()
  }

  claim if succeeds and change is :remove_form(index) {
    0 < index < @forms.size and result.forms == @forms[..index] + @forms[index + 1..]
  }

  // A word counts as measured just when she has entered its width.
  claim if succeeds {
    result.is_measured == (@is_measured or change is :change_form(0, :set_width(_)))
  }

  // A change to one form leaves the others alone.
  claim if succeeds and change is :change_form(index, how) {
    result.forms.size == @forms.size
      and (every i in 0..@forms.size { i == index or result.forms[i] == @forms[i] })
      and is_after(result.forms[index], @forms[index], how, index == 0 and not @is_measured)
  }

  // A width or a position is refused only over a figure that she entered, and never over a guess.
  claim if change is :change_form(index, how) and index < @forms.size {
    if agrees_with_entries(how, @forms[index], index == 0 and not @is_measured) { succeeds }
  }

  var forms = @forms
  match change {
    :add_form if not @is_measured => fail Refusal.not_measured
    :add_form => forms.push(Form { name: @unused_form_name(), width: @forms[0].width })
    :remove_form(index) if 0 < index < forms.size => _ = forms.remove(index)
    :change_form(index, how) if index < forms.size =>
      forms[index] = @forms[index].after(how, @text, @has_guessed_width(index))
    else => fail Refusal.missing
  }

  Word { ..self, forms, is_measured: @is_measured or change is :change_form(0, :set_width(_)) }
}

// A form has just what she entered. No other join is permitted or forbidden, or given a new range,
// and only a guess ever moves by itself.
spec fn is_after(form: Form, before: Form, change: FormChange, is_width_guessed: Bool) -> Bool {
  match change {
    :set_width(width) => form.width == width
      and form.joins.size == before.joins.size
      and every i, it in before.joins { is_kept(form.joins[i], it) }
    :rename(_) => form.width == before.width and form.joins == before.joins
    :permit(place) if before.has_join(place) => form == before
    :permit(place) => keeps_all_but(place, form, before)
      and any it in form.joins { it.place == place and it.is_guess }
    :forbid(place) => keeps_all_but(place, form, before)
      and every it in form.joins { it.place != place }
    :set_range(place, least, most) => 0 < least <= most
      and keeps_all_but(place, form, before)
      and any it in before.joins {
        it.place == place and form.joins.has(Join { ..it, least, most })
      }
    :move_join(place, at) => before.has_join(place)
      and form.width == (if is_width_guessed { max(before.width, at) } else { before.width })
      and form.joins.size == before.joins.size
      and every i, it in before.joins {
        if it.place == place {
          form.joins[i] == Join { ..it, at, is_guess: false }
        } else {
          is_kept(form.joins[i], it)
        }
      }
  }
}

spec fn is_kept(join: Join, before: Join) -> Bool {
  join == if before.is_guess { Join { ..before, at: join.at } } else { before }
}

// Whether this is a width or a position that fits with all of the figures that she has entered.
spec fn agrees_with_entries(change: FormChange, form: Form, is_width_guessed: Bool) -> Bool {
  match change {
    :set_width(width) => width > 0 and every it in form.joins { it.is_guess or it.at <= width }
    :move_join(place, at) => form.has_join(place)
      and (is_width_guessed or at <= form.width)
      and every it in form.joins {
        it.is_guess or it.place == place or if it.place < place { it.at <= at } else { at <= it.at }
      }
    else => false
  }
}

spec fn keeps_all_but(place: Size, form: Form, before: Form) -> Bool {
  form.width == before.width and every join: Join {
    join.place == place or form.joins.has(join) == before.joins.has(join)
  }
}

fn Form.after(self, change: FormChange, text: Str, is_width_guessed: Bool) -> Form {
  claim if succeeds { is_after(result, self, change, is_width_guessed) }
  claim if agrees_with_entries(change, self, is_width_guessed) { succeeds }
  claim if succeeds {
    every join in result.joins {
      script.join_places(text).has(join.place) or @has_join(join.place)
    }
  }

  match change {
    :set_width(width) => @with_width(width, text)
    :rename(name) => @with_name(name)
    :permit(place) if @has_join(place) => self
    :permit(place) => @with_join(@first_guess(text, place))
    :forbid(place) => Form { ..self, joins: @joins.filter(join => join.place != place) }
    :set_range(place, least, most) if 0 < least <= most =>
      @with_join(Join { ..@join(place), least, most })
    :set_range(_, _, _) => fail Refusal.bad_range
    :move_join(place, at) if is_width_guessed and at > @width =>
      @with_width(at, text).with_position(place, at)
    :move_join(place, at) => @with_position(place, at)
  }
}

fn Word.unused_form_name(self) -> Text {
  var number = 1
  while @forms.any(form => form.name == "Alternate {number}") { number += 1 }
  "Alternate {number}"
}

// A newly permitted join begins with a range that's common in practice.
const usual_least = 3 * dots.quarters_per_dot
const usual_most = 9 * dots.quarters_per_dot

fn Form.first_guess(self, text: Str, place: Size) -> Join {
  if not script.join_places(text).has(place) { fail Refusal.missing }
  at = guess_among(@joins, text, place, @width)
  Join { place, at, least: usual_least, most: usual_most, is_guess: true }
}

// Where the letters' shapes put a join, as far as the joins on either side of it allow.
fn guess_among(joins: [Join], text: Str, place: Size, width: Length) -> Length {
  earliest = joins.last_where(join => join.place < place)?.at else 0
  latest = joins.first_where(join => join.place > place)?.at else width
  script.guess_position(text, place, width).clamp(earliest, latest)
}

fn Form.join(self, place: Size) -> Join {
  @joins.first_where(join => join.place == place) else fail Refusal.missing
}

// The guesses are made afresh, among the positions that she has entered.
fn Form.with_width(self, width: Length, text: Str) -> Form {
  entered = @joins.filter(join => not join.is_guess)
  if width == 0 { fail Refusal.no_width }
  if entered.any(join => join.at > width) { fail Refusal.too_narrow }
  joins = @joins.map(join => {
    if join.is_guess {
      Join { ..join, at: guess_among(entered, text, join.place, width) }
    } else {
      join
    }
  })

  Form { ..self, width, joins }
}

// Enters a join's position, which pushes along any guess that's in its way.
fn Form.with_position(self, place: Size, at: Length) -> Form {
  if not @has_join(place) { fail Refusal.missing }
  joins = @joins.map(join => {
    if join.place == place { return Join { ..join, at, is_guess: false } }
    if not join.is_guess { return join }
    Join { ..join, at: if join.place < place { min(join.at, at) } else { max(join.at, at) } }
  })

  if not are_in_order(joins, @width) { fail Refusal.out_of_order }
  Form { ..self, joins }
}

fn Form.with_name(self, name: Str) -> Form {
  if name.is_blank() { fail Refusal.no_name }
  Form { ..self, name: name.trim() }
}

fn Form.with_join(self, join: Join) -> Form {
  joins =
    @joins.filter(it => it.place < join.place) + [join] + @joins.filter(it => it.place > join.place)
  if not are_in_order(joins, @width) { fail Refusal.out_of_order }
  Form { ..self, joins }
}
