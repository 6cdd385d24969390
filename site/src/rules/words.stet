// A word as the calligrapher describes it: its forms, and the joins in each that may be stretched.
import ./dots { Length }
import ./script

// A join that may be stretched, by anything from `least` to `most`. `place` is the number of
// letters before it, and `at` is its distance from the start of the unstretched word. That's a
// guess until she enters it. A join that was saved without `is_guess` counts as entered.
pub data Join { place: Size, at: Length, least: Length, most: Length, is_guess: Bool = false }
  where 0 < least <= most

// A join may always be left as it is.
pub fn Join.permits(self, stretch: Int) -> Bool { stretch == 0 or @least <= stretch <= @most }

pub type Width = Length where it > 0

// One way to write a word.
pub data Form { name: Text, width: Width, joins: List<Join> = [] } where are_in_order(joins, width)

fn are_in_order(joins: [Join], width: Int) -> Bool {
  joins.all(join => join.at <= width) and every i in 1..joins.size {
    joins[i - 1].place < joins[i].place and joins[i - 1].at <= joins[i].at
  }
}

pub fn Form.has_join(self, place: Size) -> Bool { @joins.any(join => join.place == place) }

// What may happen between a word and the next one.
pub table Link | label: Str {
  open         | "May break"
  tied         | "Keep together"
  line_end     | "Always break"
}

// The first form is the usual one, and the others are its alternates. With `centers_line`,
// whichever line ends with this word is centered.
pub data Word {
  text: Text,
  forms: List<Form>,
  link: Link = :open,
  is_measured: Bool = false,
  centers_line: Bool = false,
} where forms.size > 0 and joins_exist(text, forms)

// This doesn't ask which letters join, or correcting that would make saved panels unreadable.
// So a saved word may have a stray join, between letters that don't, but no change may add one.
fn joins_exist(text: Str, forms: [Form]) -> Bool {
  letters = script.letters(text).size
  forms.all(form => form.joins.all(join => 0 < join.place < letters))
}

pub spec fn adds_no_stray_join(word: Word, before: Word) -> Bool {
  word.text == before.text and every place: Size {
    script.join_places(word.text).has(place)
      or word.forms.count(it => it.has_join(place)) <= before.forms.count(it => it.has_join(place))
  }
}

pub fn Word.has_stray_join(self) -> Bool {
  @forms.any(form => form.joins.any(join => not script.join_places(@text).has(join.place)))
}

pub fn Word.without_stray_joins(self) -> Word {
  claim not result.has_stray_join() and result.text == @text

  forms = @forms.map(form => Form {
    ..form,
    joins: form.joins.filter(join => script.join_places(@text).has(join.place)),
  })

  Word { ..self, forms }
}

// A word that has just been typed. Its width is a guess, and nothing in it may be stretched.
pub fn Word.new(text: Str) -> Word {
  width = script.guess_width(text).clamp(1, dots.max_length)
  Word { text, forms: [Form { name: "Usual", width }] }
}

// The word in plain letters, with each join between the same two letters as before.
pub fn Word.plain(self) -> Word {
  claim result.link == @link and result.is_measured == @is_measured
  claim result.forms.size == @forms.size
    and every i, form in @forms { differs_only_in_places(result.forms[i], form) }

  text = script.plain(@text)
  if text == @text { return self }

  // A file that was edited by hand may have a join before a mark, where there's no place for one.
  is_before_mark = @forms.any(form => form.joins.any(join => {
    script.plain_place(@text, join.place) == script.plain_place(@text, join.place + 1)
  }))

  if is_before_mark { return self }

  forms = @forms.map(form => Form {
    ..form,
    joins: form.joins.map(join => Join { ..join, place: script.plain_place(@text, join.place) }),
  })

  Word { ..self, text, forms }
}

spec fn differs_only_in_places(form: Form, before: Form) -> Bool {
  form.name == before.name
    and form.width == before.width
    and form.joins.size == before.joins.size
    and every j, join in before.joins {
      form.joins[j] == Join { ..join, place: form.joins[j].place }
    }
}

// Like words have the same skeleton.
pub fn Word.skeleton(self) -> Text { script.skeleton(@plain().text) }

// The word with a like word's measurements in place of its own.
pub fn Word.measured_as(self, like: Word) -> Word {
  claim result == Word { ..self, forms: result.forms, is_measured: true }
  claim adds_no_stray_join(result, self)

  // However the two are spelled, it has the other's forms, and no figure that isn't from them.
  claim result.forms.size == like.forms.size
    and every i, form in like.forms { has_figures_from(result.forms[i], form) }

  // In plain letters, it's an exact copy unless that would stretch letters that don't join.
  claim if script.plain(@text) == @text
      and script.plain(like.text) == like.text
      and every form in like.forms {
        every join in form.joins { script.join_places(@text).has(join.place) }
      } {
    result.forms == like.forms
  }

  given = like.plain().forms
  forms = List.filled_by(given.size, i => @own_form(i, given[i]))
  prove every place: Size {
    script.join_places(@text).has(place)
      or forms.count(it => it.has_join(place)) <= @forms.count(it => it.has_join(place))
  } by {
    if not script.join_places(@text).has(place) { no_more_joins(forms, @forms, place) }
  }

  Word { ..self, forms, is_measured: true }
}

proof fn no_more_joins(forms: [Form], before: [Form], place: Size) {
  require every i, form in forms {
    not form.has_join(place) or (i < before.size and before[i].has_join(place))
  }

  claim forms.count(it => it.has_join(place)) <= before.count(it => it.has_join(place))

  if forms.size > 0 and before.size > 0 { no_more_joins(forms[1..], before[1..], place) }
}

spec fn has_figures_from(form: Form, like: Form) -> Bool {
  form.name == like.name and form.width == like.width and every join in form.joins {
    any given in like.joins { join == Join { ..given, place: join.place } }
  }
}

// A form of the word's plain letters, as the word can have it at `index`.
fn Word.own_form(self, index: Size, given: Form) -> Form {
  claim has_figures_from(result, given)
  claim every join in result.joins { @may_have_join(index, join.place) }
  claim if script.plain(@text) == @text
      and every join in given.joins { script.join_places(@text).has(join.place) } {
    result == given
  }

  joins = given.joins.map(join => Join { ..join, place: @own_place(join.place) })
  Form { ..given, joins: joins.filter(join => @may_have_join(index, join.place)) }
}

// Where a place among the word's plain letters is in its own spelling. One that's inside a ligature
// gets 0, where no join can be.
fn Word.own_place(self, plain_place: Size) -> Size {
  if @plain().text == @text { return plain_place }
  for place in reverse 1..script.letters(@text).size {
    if script.plain_place(@text, place) == plain_place { return place }
  }

  0
}

// A form may keep a stray join, but can't be given one.
fn Word.may_have_join(self, form: Size, place: Size) -> Bool {
  script.join_places(@text).has(place) or (form < @forms.size and @forms[form].has_join(place))
}

// Whether she has given it a width, an alternate or a join.
pub fn Word.has_entries(self) -> Bool {
  @is_measured or @forms.size > 1 or not @forms[0].joins.is_empty()
}

pub fn Word.has_guessed_width(self, form: Size) -> Bool { form == 0 and not @is_measured }

pub fn Word.narrowest(self) -> Int {
  @forms.map(form => Int(form.width)).min() else panic("every word has a form")
}

pub fn Word.widest(self) -> Int {
  @forms.map(form => Int(form.width)).max() else panic("every word has a form")
}

// That's 0 if it has no join.
pub fn Word.longest_stretch(self) -> Int {
  @forms.flat_map(form => form.joins.map(join => Int(join.most))).max() else 0
}

// The word with no other form but this one.
pub fn Word.in_form(self, index: Size) -> Word { Word { ..self, forms: [@forms[index]] } }

pub type Change = add_form | remove_form(Size) | change_form(Size, FormChange)

pub type FormChange =
  | set_width(Length)
  | rename(Text)
  | permit(place: Size)
  | forbid(place: Size)
  | set_range(place: Size, least: Length, most: Length)
  | move_join(place: Size, at: Length)

pub table Refusal | message: Str {
  no_width        | "A word has to be wider than nothing."
  too_narrow      | "One of its joins is further in than that. Move the join first."
  not_measured    | "Type the word’s own width first. An alternate form starts from it."
  no_name         | "Give the form a name."
  bad_range       | "A stretch has to be longer than 0. To have none, press the join’s dot."
  out_of_order    | "A join has to be inside its word, and in the order of its letters."
  missing         | "That part of the word isn't there any more."
}

// Returns the word as it is after one change.
pub fn Word.after(self, change: Change) -> Word {
  claim if succeeds { result.text == @text and result.link == @link }
  claim if succeeds { result.centers_line == @centers_line }

  // Whatever the change, a stretch is newly permitted only between letters that join.
  claim if succeeds { adds_no_stray_join(result, self) }

  // Only the usual form is ever marked as a guess, so an alternate's width has to be one that she
  // has entered, unless an alternate had it already.
  claim if succeeds {
    every form in result.forms[1..] {
      (@is_measured and form.width == @forms[0].width)
        or (change is :change_form(_, :set_width(width)) and form.width == width)
        or any earlier in @forms[1..] { earlier.width == form.width }
    }
  }

  // Adding a form permits no stretch, and removing one removes no other.
  claim if succeeds and change is :add_form {
    result.forms.size == @forms.size + 1
      and result.forms[..@forms.size] == @forms
      and result.forms[@forms.size].joins.is_empty()
  }

  claim if succeeds and change is :remove_form(index) {
    0 < index < @forms.size and result.forms == @forms[..index] + @forms[index + 1..]
  }

  // A word counts as measured just when she has entered its width.
  claim if succeeds {
    result.is_measured == (@is_measured or change is :change_form(0, :set_width(_)))
  }

  // A change to one form leaves the others alone.
  claim if succeeds and change is :change_form(index, how) {
    result.forms.size == @forms.size
      and (every i in 0..@forms.size { i == index or result.forms[i] == @forms[i] })
      and is_after(result.forms[index], @forms[index], how, index == 0 and not @is_measured)
  }

  // A width or a position is refused only over a figure that she entered, and never over a guess.
  claim if change is :change_form(index, how) and index < @forms.size {
    if agrees_with_entries(how, @forms[index], index == 0 and not @is_measured) { succeeds }
  }

  var forms = @forms
  match change {
    :add_form if not @is_measured => fail Refusal.not_measured
    :add_form => forms.push(Form { name: @unused_form_name(), width: @forms[0].width })
    :remove_form(index) if 0 < index < forms.size => _ = forms.remove(index)
    :change_form(index, how) if index < forms.size =>
      forms[index] = @forms[index].after(how, @text, @has_guessed_width(index))
    else => fail Refusal.missing
  }

  Word { ..self, forms, is_measured: @is_measured or change is :change_form(0, :set_width(_)) }
}

// A form has just what she entered. No other join is permitted or forbidden, or given a new range,
// and only a guess ever moves by itself.
spec fn is_after(form: Form, before: Form, change: FormChange, is_width_guessed: Bool) -> Bool {
  match change {
    :set_width(width) => form.width == width
      and form.joins.size == before.joins.size
      and every i, it in before.joins { is_kept(form.joins[i], it) }
    :rename(_) => form.width == before.width and form.joins == before.joins
    :permit(place) if before.has_join(place) => form == before
    :permit(place) => keeps_all_but(place, form, before)
      and any it in form.joins { it.place == place and it.is_guess }
    :forbid(place) => keeps_all_but(place, form, before)
      and every it in form.joins { it.place != place }
    :set_range(place, least, most) => 0 < least <= most
      and keeps_all_but(place, form, before)
      and any it in before.joins {
        it.place == place and form.joins.has(Join { ..it, least, most })
      }
    :move_join(place, at) => before.has_join(place)
      and form.width == (if is_width_guessed { max(before.width, at) } else { before.width })
      and form.joins.size == before.joins.size
      and every i, it in before.joins {
        if it.place == place {
          form.joins[i] == Join { ..it, at, is_guess: false }
        } else {
          is_kept(form.joins[i], it)
        }
      }
  }
}

spec fn is_kept(join: Join, before: Join) -> Bool {
  join == if before.is_guess { Join { ..before, at: join.at } } else { before }
}

// Whether this is a width or a position that fits with all of the figures that she has entered.
spec fn agrees_with_entries(change: FormChange, form: Form, is_width_guessed: Bool) -> Bool {
  match change {
    :set_width(width) => width > 0 and every it in form.joins { it.is_guess or it.at <= width }
    :move_join(place, at) => form.has_join(place)
      and (is_width_guessed or at <= form.width)
      and every it in form.joins {
        it.is_guess or it.place == place or if it.place < place { it.at <= at } else { at <= it.at }
      }
    else => false
  }
}

spec fn keeps_all_but(place: Size, form: Form, before: Form) -> Bool {
  form.width == before.width and every join: Join {
    join.place == place or form.joins.has(join) == before.joins.has(join)
  }
}

fn Form.after(self, change: FormChange, text: Str, is_width_guessed: Bool) -> Form {
  claim if succeeds { is_after(result, self, change, is_width_guessed) }
  claim if agrees_with_entries(change, self, is_width_guessed) { succeeds }
  claim if succeeds {
    every join in result.joins {
      script.join_places(text).has(join.place) or @has_join(join.place)
    }
  }

  match change {
    :set_width(width) => @with_width(width, text)
    :rename(name) => @with_name(name)
    :permit(place) if @has_join(place) => self
    :permit(place) => @with_join(@first_guess(text, place))
    :forbid(place) => Form { ..self, joins: @joins.filter(join => join.place != place) }
    :set_range(place, least, most) if 0 < least <= most =>
      @with_join(Join { ..@join(place), least, most })
    :set_range(_, _, _) => fail Refusal.bad_range
    :move_join(place, at) if is_width_guessed and at > @width =>
      @with_width(at, text).with_position(place, at)
    :move_join(place, at) => @with_position(place, at)
  }
}

fn Word.unused_form_name(self) -> Text {
  var number = 1
  while @forms.any(form => form.name == "Alternate {number}") { number += 1 }
  "Alternate {number}"
}

// A newly permitted join begins with a range that's common in practice.
const usual_least = 3 * dots.quarters_per_dot
const usual_most = 9 * dots.quarters_per_dot

fn Form.first_guess(self, text: Str, place: Size) -> Join {
  if not script.join_places(text).has(place) { fail Refusal.missing }
  at = guess_among(@joins, text, place, @width)
  Join { place, at, least: usual_least, most: usual_most, is_guess: true }
}

// Where the letters' shapes put a join, as far as the joins on either side of it allow.
fn guess_among(joins: [Join], text: Str, place: Size, width: Length) -> Length {
  earliest = joins.last_where(join => join.place < place)?.at else 0
  latest = joins.first_where(join => join.place > place)?.at else width
  script.guess_position(text, place, width).clamp(earliest, latest)
}

fn Form.join(self, place: Size) -> Join {
  @joins.first_where(join => join.place == place) else fail Refusal.missing
}

// The guesses are made afresh, among the positions that she has entered.
fn Form.with_width(self, width: Length, text: Str) -> Form {
  entered = @joins.filter(join => not join.is_guess)
  if width == 0 { fail Refusal.no_width }
  if entered.any(join => join.at > width) { fail Refusal.too_narrow }
  joins = @joins.map(join => {
    if join.is_guess {
      Join { ..join, at: guess_among(entered, text, join.place, width) }
    } else {
      join
    }
  })

  Form { ..self, width, joins }
}

// Enters a join's position, which pushes along any guess that's in its way.
fn Form.with_position(self, place: Size, at: Length) -> Form {
  if not @has_join(place) { fail Refusal.missing }
  joins = @joins.map(join => {
    if join.place == place { return Join { ..join, at, is_guess: false } }
    if not join.is_guess { return join }
    Join { ..join, at: if join.place < place { min(join.at, at) } else { max(join.at, at) } }
  })

  if not are_in_order(joins, @width) { fail Refusal.out_of_order }
  Form { ..self, joins }
}

fn Form.with_name(self, name: Str) -> Form {
  if name.is_blank() { fail Refusal.no_name }
  Form { ..self, name: name.trim() }
}

fn Form.with_join(self, join: Join) -> Form {
  joins =
    @joins.filter(it => it.place < join.place) + [join] + @joins.filter(it => it.place > join.place)
  if not are_in_order(joins, @width) { fail Refusal.out_of_order }
  Form { ..self, joins }
}
