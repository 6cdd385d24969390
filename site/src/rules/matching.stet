// Finds which word of a panel each word of its new text came from. A diff won't do, since it can't
// follow a verse that has moved, and takes a repeated word for whichever one comes first.
import ./panel { Panel }

// `size` words that are in both texts, from `source` in the old one and from `at` in the new.
data Run { source: Size, at: Size, size: Size }

// `before` and `after` have the skeletons of the panel's words and of the new ones. No old word is
// given twice. Longer runs are matched first, and of two alike, the one that has moved less.
pub fn find_sources(panel: Panel, before: [Text], after: [Text]) -> List<Size?> {
  runs = shared_runs(before, after).sorted_by(run => (-run.size, (run.at - run.source).abs()))
  var sources: List<Size?> = List.filled(after.size, none)
  var is_taken = List.filled(before.size, false)

  // Phrases and locked lines are placed whole, before any is taken apart for its words.
  pieces = piece_sizes(panel)
  for sizes in [unmistakable(pieces, before), pieces, List.filled(before.size, 1)] {
    for run in runs {
      for i in 0..run.size {
        (source, at, size) = (run.source + i, run.at + i, sizes[run.source + i])
        if i + size > run.size { continue }
        if any k in 0..size { is_taken[source + k] or sources[at + k] is not none } { continue }
        for k in 0..size {
          sources[at + k] = source + k
          is_taken[source + k] = true
        }
      }
    }
  }

  sources
}

// Every run that can't be made longer at either end.
fn shared_runs(before: [Text], after: [Text]) -> List<Run> {
  var runs = List<Run>()
  for source, word in before {
    for at, other in after {
      if word != other or (source > 0 and at > 0 and before[source - 1] == after[at - 1]) {
        continue
      }

      var size = 1
      while source + size < before.size and after.get(at + size) == before[source + size] {
        size += 1
      }

      runs.push(Run { source, at, size })
    }
  }

  runs
}

// For each word, the size of the phrase or locked line that it begins. That's 1 for a word that
// stands alone, and 0 for one that's further in.
fn piece_sizes(panel: Panel) -> List<Int> {
  var sizes = List.filled(panel.words.size, 0), first = 0
  for i, word in panel.words {
    sizes[first] += 1
    is_locked_to_next = panel.locks.any(lock => lock.line.has(i) and lock.line.has(i + 1))
    if word.link != :tied and not is_locked_to_next { first = i + 1 }
  }

  sizes
}

// Leaves just the pieces that have a word which is nowhere else in the old text.
fn unmistakable(sizes: [Int], before: [Text]) -> List<Int> {
  List.filled_by(sizes.size, first => {
    piece = before[first..first + sizes[first]]
    if piece.any(word => before.count(other => other == word) == 1) { sizes[first] } else { 0 }
  })
}
