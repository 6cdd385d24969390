// Which words are alike, and how measurements are carried from one spelling of a word to another.
part of words

// The word in plain letters, with each join between the same two letters as before.
pub fn Word.plain(self) -> Word {
  claim result.link == @link and result.is_measured == @is_measured
  claim result.forms.size == @forms.size
    and every i, form in @forms { differs_only_in_places(result.forms[i], form) }

  text = script.plain(@text)
  if text == @text { return self }

  // A file that was edited by hand may have a join before a mark, where there's no place for one.
  is_before_mark = @forms.any(form => form.joins.any(join => {
    script.plain_place(@text, join.place) == script.plain_place(@text, join.place + 1)
  }))

  if is_before_mark { return self }

  forms = @forms.map(form => Form {
    ..form,
    joins: form.joins.map(join => Join { ..join, place: script.plain_place(@text, join.place) }),
  })

  Word { ..self, text, forms }
}

spec fn differs_only_in_places(form: Form, before: Form) -> Bool {
  form.name == before.name
    and form.width == before.width
    and form.joins.size == before.joins.size
    and every j, join in before.joins {
      form.joins[j] == Join { ..join, place: form.joins[j].place }
    }
}

// Like words have the same skeleton.
pub fn Word.skeleton(self) -> Text { script.skeleton(@plain().text) }

// The word with a like word's measurements in place of its own.
pub fn Word.measured_as(self, like: Word) -> Word {
  claim result == Word { ..self, forms: result.forms, is_measured: true }
  claim adds_no_stray_join(result, self)

  // However the two are spelled, it has the other's forms, and no figure that isn't from them.
  claim result.forms.size == like.forms.size
    and every i, form in like.forms { has_figures_from(result.forms[i], form) }

  // In plain letters, it's an exact copy unless that would stretch letters that don't join.
  claim if script.plain(@text) == @text
      and script.plain(like.text) == like.text
      and every form in like.forms {
        every join in form.joins { script.join_places(@text).has(join.place) }
      } {
    result.forms == like.forms
  }

  given = like.plain().forms
  forms = List.filled_by(given.size, i => @own_form(i, given[i]))
  prove every place: Size {
    script.join_places(@text).has(place)
      or forms.count(it => it.has_join(place)) <= @forms.count(it => it.has_join(place))
  } by {
    if not script.join_places(@text).has(place) { no_more_joins(forms, @forms, place) }
  }

  Word { ..self, forms, is_measured: true }
}

proof fn no_more_joins(forms: [Form], before: [Form], place: Size) {
  require every i, form in forms {
    not form.has_join(place) or (i < before.size and before[i].has_join(place))
  }

  claim forms.count(it => it.has_join(place)) <= before.count(it => it.has_join(place))

  if forms.size > 0 and before.size > 0 { no_more_joins(forms[1..], before[1..], place) }
}

spec fn has_figures_from(form: Form, like: Form) -> Bool {
  form.name == like.name and form.width == like.width and every join in form.joins {
    any given in like.joins { join == Join { ..given, place: join.place } }
  }
}

// A form of the word's plain letters, as the word can have it at `index`.
fn Word.own_form(self, index: Size, given: Form) -> Form {
  claim has_figures_from(result, given)
  claim every join in result.joins { @may_have_join(index, join.place) }
  claim if script.plain(@text) == @text
      and every join in given.joins { script.join_places(@text).has(join.place) } {
    result == given
  }

  joins = given.joins.map(join => Join { ..join, place: @own_place(join.place) })
  Form { ..given, joins: joins.filter(join => @may_have_join(index, join.place)) }
}

// Where a place among the word's plain letters is in its own spelling. One that's inside a ligature
// gets 0, where no join can be.
fn Word.own_place(self, plain_place: Size) -> Size {
  if @plain().text == @text { return plain_place }
  for place in reverse 1..script.letters(@text).size {
    if script.plain_place(@text, place) == plain_place { return place }
  }

  0
}

// A form may keep a stray join, but can't be given one.
fn Word.may_have_join(self, form: Size, place: Size) -> Bool {
  script.join_places(@text).has(place) or (form < @forms.size and @forms[form].has_join(place))
}
