// Panels to begin from. Their measurements are only plausible, and follow no master's hand.
import ./rules/dots { Hundredths, Length }
import ./rules/panel { Panel }
import ./rules/pen { Pen }
import ./rules/plan
import ./rules/script
import ./rules/words { Form, Join, Link, Word }

pub table Example | label: Str {
  poem            | "Ibn al-Bawwab, on writing"
  couplet         | "Muhibbi’s couplet on health"
  prayer          | "Rabbi yessir, the first lesson"
}

pub fn Example.panel(self) -> Panel {
  match self {
    :poem => Panel(poem())
    :couplet => Panel(couplet(), pen: Pen { nib: 250, room: 25_500 })
    :prayer => Panel(prayer(), pen: Pen { nib: 500, room: 24_000 })
  }
}

fn poem() -> List<Word> {
  [
    word("يا", 3.5),
    word("من", 7, stretch: (1, 3, 8)),
    word("يريد", 9.5, stretch: (3, 3, 7)),
    word("إجادة", 12.5),
    word("التحرير", 16.5, stretch: (4, 4, 10), alternate: ("Compact", 14)),
    word("ويروم", 13.5),
    word("حسن", 12.5, stretch: (2, 4, 11), link: :tied),
    word("الخط", 11.5, stretch: (3, 3, 9), alternate: ("Compact", 10)),
    word("والتصوير", 21, stretch: (4, 3, 8)),
    word("إن", 6),
    word("كان", 9.5, alternate: ("Long kaf", 13)),
    word("عزمك", 14, stretch: (3, 4, 9)),
    word("في", 7, alternate: ("Returning ya", 9)),
    word("الكتابة", 15.5, stretch: (4, 3, 9), alternate: ("Long kaf", 19)),
    word("صادقا", 13.5, stretch: (1, 3, 7)),
    word("فارغب", 15.5, stretch: (4, 3, 9)),
    word("إلى", 7.5, link: :tied),
    word("مولاك", 14),
    word("في", 7, alternate: ("Returning ya", 9)),
    word("التيسير", 17, stretch: (5, 4, 12)),
  ]
}

fn couplet() -> List<Word> {
  [
    word("خلق", 10.5, stretch: (2, 3, 9)),
    word("ایچنده", 15, stretch: (3, 3, 9)),
    word("معتبر", 13.5, stretch: (3, 3, 11)),
    word("بر", 5, link: :tied),
    word("نسنه", 11.5, stretch: (2, 4, 11)),
    word("یوق", 9.5),
    word("دولت", 12, stretch: (3, 3, 9), link: :tied),
    word("کبی", 9.5, alternate: ("Long kaf", 13), link: :line_end),
    word("اولمیه", 14, stretch: (4, 3, 9)),
    word("دولت", 12, stretch: (3, 3, 9)),
    word("جهانده", 16, stretch: (2, 3, 9)),
    word("بر", 5, link: :tied),
    word("نفس", 11.5, stretch: (2, 3, 10)),
    word("صحت", 13.5, stretch: (2, 4, 11), link: :tied),
    word("کبی", 9.5, alternate: ("Long kaf", 13)),
  ]
}

fn prayer() -> List<Word> {
  [
    word("رب", 8, alternate: ("Long ba", 12), link: :tied),
    word("يسر", 9.5, stretch: (2, 4, 11)),
    word("ولا", 6.5, link: :tied),
    word("تعسر", 13, stretch: (3, 4, 11)),
    word("رب", 8, alternate: ("Long ba", 12), link: :tied),
    word("تمم", 8, stretch: (2, 3, 11)),
    word("بالخير", 13.5, stretch: (4, 3, 11), alternate: ("Compact", 11.5)),
  ]
}

fn quarters(dots: Hundredths) -> Length { dots.units / 25 }

// A stretch is given as its place and its range, and an alternate as its name and its width.
fn word(
  text: Str,
  width: Hundredths,
  stretch: (Size, Hundredths, Hundredths)? = none,
  alternate: (Str, Hundredths)? = none,
  link: Link = :open,
) -> Word {
  var joins = List<Join>()
  if stretch is some((place, least, most)) {
    at = script.guess_position(text, place, quarters(width))
    joins.push(Join { place, at, least: quarters(least), most: quarters(most) })
  }

  var forms: List<Form> = [Form { name: "Usual", width: quarters(width), joins }]
  if alternate is some((name, other_width)) {
    forms.push(Form { name, width: quarters(other_width) })
  }

  Word { text, forms, link, is_measured: true }
}

test "every example fills its lines" {
  expect plan.Plan.of(each(Example.all).panel()).summary().is_flawless()
}

test "no example has a stretch between letters that don't join" {
  expect not each(Example.all).panel().words.any(word => word.has_stray_join())
}

test "under any nearby nib, locking a line of an example moves no other line" {
  var panel = each(Example.all).panel()
  panel.set_pen(Pen { ..panel.pen, nib: panel.pen.nib + 25 * each(-3..=4) })
  before = plan.Plan.of(panel).rows.map(row => row.line)
  panel.lock(before[each(0..before.size)])
  expect plan.Plan.of(panel).rows.map(row => row.line) == before
}
