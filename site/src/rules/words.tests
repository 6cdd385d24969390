fn Word.usual(self, change: FormChange) -> Word { @after(:change_form(0, change)) }

fn pen_word() -> Word { Word("قلم").usual(:set_width(32)) }

test "a new word has a guessed width, and nothing to stretch" {
  word = Word("قلم")
  expect word.forms == [Form { name: "Usual", width: 30 }] and not word.is_measured
  expect pen_word().is_measured
}

test "joins are kept in the order of their letters" {
  word = pen_word().usual(:permit(2)).usual(:permit(1))
  expect word.forms[0].joins.map(join => (join.place, join.at)) == [(1, 11), (2, 19)]
  expect word.usual(:forbid(1)).forms[0].joins.map(join => join.place) == [2]
  expect word.usual(:move_join(1, 20)) fails :out_of_order
  expect word.usual(:move_join(2, 33)) fails :out_of_order
  expect word.usual(:set_width(18)) fails :too_narrow
}

test "a join is only permitted where the letters join" {
  expect Word("ورد").usual(:permit(each(1, 2))) fails :missing
}

test "a saved join between letters that don't join can be changed or removed, but not permitted" {
  join = Join { place: 1, at: 4, least: 4, most: 8 }
  forms: List<Form> = [Form { name: "Usual", width: 30, joins: [join] }]
  word = Word { text: "ورد", forms, is_measured: true }
  expect word.usual(:set_range(1, 4, 9)).usual(:set_width(40)).has_stray_join()
  expect word.usual(:forbid(1)).usual(:permit(1)) fails :missing
  expect word.after(:add_form).after(:change_form(1, :permit(1))) fails :missing
}

test "a range can't be empty" {
  word = pen_word().usual(:permit(1))
  expect word.usual(:set_range(1, 9, 8)) fails :bad_range
  expect word.usual(:set_range(1, 0, 8)) fails :bad_range
  join = word.usual(:set_range(1, 8, 9)).forms[0].joins[0]
  expect [0, 1, 7, 8, 9, 10].filter(stretch => join.permits(stretch)) == [0, 8, 9]
}

test "alternates get names of their own, and the usual form stays" {
  word = pen_word().after(:add_form).after(:add_form).after(:remove_form(1)).after(:add_form)
  expect word.forms.map(form => form.name) == ["Usual", "Alternate 2", "Alternate 1"]
  expect word.after(:remove_form(0)) fails :missing
  expect word.after(:change_form(1, :rename(" "))) fails :no_name
}

test "any changes are either made or refused" (changes: List<Change>) {
  var word = each(Word("مستقيم"), Word("مستقيم").usual(:set_width(60)))
  for change in changes {
    word = word.after(change) catch _ { continue }
  }

  expect word.text == "مستقيم"
}

test "a change to a form that has gone is refused" {
  expect pen_word().after(:change_form(1, :permit(1))) fails :missing
}
