// A word as the calligrapher describes it: its forms, and the joins in each that may be stretched.
import ./dots { Length }
import ./script

// A join that may be stretched, by anything from `least` to `most`. `place` is the number of
// letters before it, and `at` is its distance from the start of the unstretched word.
pub data Join { place: Size, at: Length, least: Length, most: Length } where 0 < least <= most

// A join may always be left as it is.
pub fn Join.permits(self, stretch: Int) -> Bool { stretch == 0 or @least <= stretch <= @most }

pub type Width = Length where it > 0

// One way to write a word.
pub data Form { name: Text, width: Width, joins: List<Join> = [] } where are_in_order(joins, width)

fn are_in_order(joins: [Join], width: Int) -> Bool {
  joins.all(join => join.at <= width) and every i in 1..joins.size {
    joins[i - 1].place < joins[i].place and joins[i - 1].at <= joins[i].at
  }
}

pub fn Form.has_join(self, place: Size) -> Bool { @joins.any(join => join.place == place) }

// What may happen between a word and the next one.
pub table Link | label: Str {
  open         | "May break"
  tied         | "Keep together"
  line_end     | "Always break"
}

// The first form is the usual one, and the others are its alternates.
pub data Word { text: Text, forms: List<Form>, link: Link = :open, is_measured: Bool = false }
  where forms.size > 0 and joins_exist(text, forms)

// This doesn't ask which letters join, or correcting that would make saved panels unreadable.
// So a saved word may have a stray join, between letters that don't, but no change may add one.
fn joins_exist(text: Str, forms: [Form]) -> Bool {
  letters = script.letters(text).size
  forms.all(form => form.joins.all(join => 0 < join.place < letters))
}

pub spec fn adds_no_stray_join(word: Word, before: Word) -> Bool {
  word.text == before.text and every place: Size {
    script.join_places(word.text).has(place)
      or word.forms.count(it => it.has_join(place)) <= before.forms.count(it => it.has_join(place))
  }
}

pub fn Word.has_stray_join(self) -> Bool {
  @forms.any(form => form.joins.any(join => not script.join_places(@text).has(join.place)))
}

pub fn Word.without_stray_joins(self) -> Word {
  claim not result.has_stray_join() and result.text == @text

  forms = @forms.map(form => Form {
    ..form,
    joins: form.joins.filter(join => script.join_places(@text).has(join.place)),
  })

  Word { ..self, forms }
}

// A word that has just been typed. Its width is a guess, and nothing in it may be stretched.
pub fn Word.new(text: Str) -> Word {
  width = script.guess_width(text).clamp(1, dots.max_length)
  Word { text, forms: [Form { name: "Usual", width }] }
}

// Whether she has given it a width, an alternate or a join.
pub fn Word.has_entries(self) -> Bool {
  @is_measured or @forms.size > 1 or not @forms[0].joins.is_empty()
}

pub fn Word.narrowest(self) -> Int {
  @forms.map(form => Int(form.width)).min() else panic("every word has a form")
}

// The word with no other form but this one.
pub fn Word.in_form(self, index: Size) -> Word { Word { ..self, forms: [@forms[index]] } }

pub type Change = add_form | remove_form(Size) | change_form(Size, FormChange)

pub type FormChange =
  | set_width(Length)
  | rename(Text)
  | permit(place: Size)
  | forbid(place: Size)
  | set_range(place: Size, least: Length, most: Length)
  | move_join(place: Size, at: Length)

pub table Refusal | message: Str {
  no_width        | "A word has to be wider than nothing."
  too_narrow      | "One of its joins is further in than that. Move the join first."
  not_measured    | "Type the word’s own width first. An alternate form starts from it."
  no_name         | "Give the form a name."
  bad_range       | "A stretch has to be longer than 0. To have none, press the join’s dot."
  out_of_order    | "A join has to be inside its word, and in the order of its letters."
  missing         | "That part of the word isn't there any more."
}

// Returns the word as it is after one change.
pub fn Word.after(self, change: Change) -> Word {
  claim if succeeds { result.text == @text and result.link == @link }

  // Whatever the change, a stretch is newly permitted only between letters that join.
  claim if succeeds { adds_no_stray_join(result, self) }

  // Only the usual form is ever marked as a guess, so an alternate's width has to be one that she
  // has entered, unless an alternate had it already.
  claim if succeeds {
    every form in result.forms[1..] {
      (@is_measured and form.width == @forms[0].width)
        or (change is :change_form(_, :set_width(width)) and form.width == width)
        or any earlier in @forms[1..] { earlier.width == form.width }
    }
  }

  // Adding a form permits no stretch, and removing one removes no other.
  claim if succeeds and change is :add_form {
    result.forms.size == @forms.size + 1
      and result.forms[..@forms.size] == @forms
      and result.forms[@forms.size].joins.is_empty()
  }

  claim if succeeds and change is :remove_form(index) {
    0 < index < @forms.size and result.forms == @forms[..index] + @forms[index + 1..]
  }

  // A word counts as measured just when she has entered its width.
  claim if succeeds {
    result.is_measured == (@is_measured or change is :change_form(0, :set_width(_)))
  }

  // A change to one form leaves the others alone.
  claim if succeeds and change is :change_form(index, how) {
    result.forms.size == @forms.size
      and (every i in 0..@forms.size { i == index or result.forms[i] == @forms[i] })
      and is_after(result.forms[index], @forms[index], how)
  }

  var forms = @forms
  match change {
    :add_form if not @is_measured => fail Refusal.not_measured
    :add_form => forms.push(Form { name: @unused_form_name(), width: @forms[0].width })
    :remove_form(index) if 0 < index < forms.size => _ = forms.remove(index)
    :change_form(index, how) if index < forms.size => forms[index] = @forms[index].after(how, @text)
    else => fail Refusal.missing
  }

  Word { ..self, forms, is_measured: @is_measured or change is :change_form(0, :set_width(_)) }
}

// A form has just what she entered. No other join is permitted or forbidden, or given a new range.
spec fn is_after(form: Form, before: Form, change: FormChange) -> Bool {
  match change {
    :set_width(width) => form.width == width and form.joins == before.joins
    :rename(_) => form.width == before.width and form.joins == before.joins
    :permit(place) => keeps_all_but(place, form, before)
      and any it in form.joins { it.place == place }
    :forbid(place) => keeps_all_but(place, form, before)
      and every it in form.joins { it.place != place }
    :set_range(place, least, most) => 0 < least <= most
      and keeps_all_but(place, form, before)
      and any it in before.joins {
        it.place == place and form.joins.has(Join { ..it, least, most })
      }
    :move_join(place, at) => keeps_all_but(place, form, before)
      and any it in before.joins { it.place == place and form.joins.has(Join { ..it, at }) }
  }
}

spec fn keeps_all_but(place: Size, form: Form, before: Form) -> Bool {
  form.width == before.width and every join: Join {
    join.place == place or form.joins.has(join) == before.joins.has(join)
  }
}

fn Form.after(self, change: FormChange, text: Str) -> Form {
  claim if succeeds { is_after(result, self, change) }
  claim if succeeds {
    every join in result.joins {
      script.join_places(text).has(join.place) or @has_join(join.place)
    }
  }

  match change {
    :set_width(width) => @with_width(width)
    :rename(name) => @with_name(name)
    :permit(place) => @with_join(@first_guess(text, place))
    :forbid(place) => Form { ..self, joins: @joins.filter(join => join.place != place) }
    :set_range(place, least, most) if 0 < least <= most =>
      @with_join(Join { ..@join(place), least, most })
    :set_range(_, _, _) => fail Refusal.bad_range
    :move_join(place, at) => @with_join(Join { ..@join(place), at })
  }
}

fn Word.unused_form_name(self) -> Text {
  var number = 1
  while @forms.any(form => form.name == "Alternate {number}") { number += 1 }
  "Alternate {number}"
}

// A newly permitted join begins with a range that's common in practice.
const usual_least = 3 * dots.quarters_per_dot
const usual_most = 9 * dots.quarters_per_dot

fn Form.first_guess(self, text: Str, place: Size) -> Join {
  if not script.join_places(text).has(place) { fail Refusal.missing }
  earliest = @joins.last_where(join => join.place < place)?.at else 0
  latest = @joins.first_where(join => join.place > place)?.at else @width
  at = script.guess_position(text, place, @width).clamp(earliest, latest)
  Join { place, at, least: usual_least, most: usual_most }
}

fn Form.join(self, place: Size) -> Join {
  @joins.first_where(join => join.place == place) else fail Refusal.missing
}

fn Form.with_width(self, width: Length) -> Form {
  if width == 0 { fail Refusal.no_width }
  if not are_in_order(@joins, width) { fail Refusal.too_narrow }
  Form { ..self, width }
}

fn Form.with_name(self, name: Str) -> Form {
  if name.is_blank() { fail Refusal.no_name }
  Form { ..self, name: name.trim() }
}

fn Form.with_join(self, join: Join) -> Form {
  joins =
    @joins.filter(it => it.place < join.place) + [join] + @joins.filter(it => it.place > join.place)
  if not are_in_order(joins, @width) { fail Refusal.out_of_order }
  Form { ..self, joins }
}
