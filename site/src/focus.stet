// What the calligrapher is looking at. None of it is saved.
import ./desk

pub table Step | label: Str {
  words        | "Words"
  pen          | "Pen"
  guide        | "Guide"
}

pub var step = Step.words

// The page opens on a word that has a join to show.
var wanted_word: Size = desk.panel.words.find_where(it => not it.forms[0].joins.is_empty()) else 0

// The text may have become shorter since the word was chosen.
pub live word: Size = max(0, min(@wanted_word, desk.panel.words.size - 1))

pub fn go_to(chosen: Step) { @step = chosen }

pub fn select(index: Size) { (@wanted_word, @step) = (index, :words) }

// Goes to the first word from here on that hasn't been measured, and round to the start if need be.
pub fn select_unmeasured() {
  words = desk.panel.words
  later = words[@word..].find_where(it => not it.is_measured).map(at => at + @word)
  select(later else words.find_where(it => not it.is_measured) else return)
  Window.focus("width")
}
