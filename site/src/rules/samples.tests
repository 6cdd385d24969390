// Words for tests, which are described by their measurements alone. Those are in quarters of a dot,
// as they are throughout the rules.
import ./dots { Length }
import ./words { Form, Join, Link, Width, Word }

// Each join is given as its position, its shortest stretch and its longest.
pub fn form(width: Width, joins: [(Length, Length, Length)] = []) -> Form {
  Form {
    name: "Sample",
    width,
    joins: List.filled_by(joins.size, i => {
      (at, least, most) = joins[i]
      Join { place: i + 1, at, least, most }
    }),
  }
}

pub fn word_of(forms: List<Form>, link: Link = :open) -> Word {
  Word { text: "مستقيم", forms, link, is_measured: true }
}

pub fn word(width: Width, joins: [(Length, Length, Length)] = [], link: Link = :open) -> Word {
  word_of([form(width, joins)], link: link)
}
