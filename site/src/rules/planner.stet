// Plans a whole panel, in such a way that locking one of its lines moves no other.
import ./line { Line }
import ./panel { Lock, Panel, is_held }
import ./pen { Ruler }
import ./searching { search }
import ./validity { are_valid }

// `basis` is how many of the panel's locks, from the oldest on, these lines were searched for with.
// They keep the newer locks without having been told of them.
pub data Layout { lines: List<Line>, basis: Size }

pub fn break_lines(panel: Panel, ruler: Ruler) -> Layout {
  claim are_valid(result.lines, panel, ruler)

  // A search is slow on a long panel, so their number mustn't grow with the locks.
  claim search.calls.size <= 2

  // Several plans may be equally good. So that locking a line moves no other, the plan that she
  // locked it from is searched for again, and is kept for as long as it has the newer locks' lines.
  basis = last_basis(panel, ruler)
  lines = search(panel.with_oldest_locks(basis), ruler)
  if panel.locks[basis..].all(lock => lines.has(lock.line)) { return Layout { lines, basis } }

  Layout { lines: search(panel, ruler), basis: panel.locks.size }
}

// Locking a line of a plan leaves every line of that plan as it was.
pub proof fn locking_moves_no_line(panel: Panel, locked: Panel, lock: Lock) {
  require identical(locked.words, panel.words) and identical(locked.pen, panel.pen)
  require identical(locked.locks, panel.locks + [lock])
  claim if break_lines(panel, lock.ruler) returns before {
    if before.lines.has(lock.line) and lock.basis == before.basis {
      if break_lines(locked, lock.ruler) returns after { after == before }
    }
  }

  if break_lines(panel, lock.ruler) returns before {
    if before.lines.has(lock.line) and lock.basis == before.basis {
      if break_lines(locked, lock.ruler) returns _ {
        prove is_held(lock, locked.words, lock.ruler)
        prove every older in panel.locks[before.basis..] { is_held(older, panel.words, lock.ruler) }
        prove last_basis(locked, lock.ruler) == before.basis
        prove identical(
          locked.with_oldest_locks(before.basis),
          panel.with_oldest_locks(before.basis),
        )
        prove search(panel.with_oldest_locks(before.basis), lock.ruler) == before.lines
        prove every newer in locked.locks[before.basis..] { before.lines.has(newer.line) }
      }
    }
  }
}

// The basis of the plan that the newest lock was made from. It takes in any lock that has to be
// refitted, since only the search does that.
fn last_basis(panel: Panel, ruler: Ruler) -> Size {
  spec recorded = min(panel.locks.last()?.basis else 0, panel.locks.size)
  claim recorded <= result <= panel.locks.size
  claim every i in result..panel.locks.size { is_held(panel.locks[i], panel.words, ruler) }
  claim result == recorded or not is_held(panel.locks[result - 1], panel.words, ruler)

  locks = panel.locks
  newest = locks.last() else return 0
  last_refitted = locks.find_last_where(lock => not lock.holds(panel.words, ruler)) else -1
  max(min(newest.basis, locks.size), last_refitted + 1)
}
