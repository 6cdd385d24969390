# Calligraphy Line Planner

This page helps a calligrapher plan a handwritten panel in Arabic script before touching the paper.
You type the text, measure its words, and say which of them may be lengthened or written another
way. The page breaks the text into lines of equal length, and prints a full-size guide for ruling
the paper. It has no server, and keeps your work in the browser.

It uses these terms:

- A **dot** is the mark that the nib makes, and is the unit that words are measured in. With a 4 mm
  nib, a line of 120 mm is 30 dots long.
- A **join** is a place inside a word where one letter connects to the next.
- A **stretch** (keşide) lengthens a join, to help a line reach the margin.
- A **stack** is two stretches that overlap on neighboring lines, so that one stands above the
  other. Calligraphers avoid that.
- A **form** is one way to write a word. Each word has a usual form, and may have alternates.
- A **gap** is the space between two words.

## Running it

The page is written in Stet, whose pages are experimental, and it has only been tried in Chromium.
Run this in the project's folder, and then open http://127.0.0.1:8080.

    stet run --watch

To put it on a host, run `stet release`, which writes the site to site/dist.

## Planning a panel

The page first opens on an example, whose measurements are only plausible. These steps make a panel
of your own.

1. In the **Pen** tab, set Nib width to 4 and Line length to 120. Leave the gap at 1 dot.
2. Choose **Panel**, then **New panel…**. Type this text, and press **Use this text**.

   قلم حسن كتاب خط

3. The page asks for each word's width in turn. Type 10, 12, 15 and 11, with Enter after each. There
   are now two lines, which are 7 and 3 dots short.
4. Press the first word, قلم, on the panel. In the **Words** tab, press the small diamond after its
   second letter, which permits a stretch there. Type 6 in Starts at, and press Enter. Leave its
   range, from Shortest to Longest, at 3 to 9 dots.
5. Do the same after the first letter of the last word, خط, with 5 in Starts at. The page now says
   "Every line is full".
6. Open **Measurements in millimeters**, below the panel. This table gives the two stretches as
   "7 dots at 24–52 mm" and "3 dots at 84–96 mm", measured from the right margin.
7. In the **Guide** tab, press **Print 1 sheet**, and print on A4 at 100%. Check the sheet's 100 mm
   bar with a ruler. The type only shows which word goes where.

From there, the Words tab lets you add alternate forms, tie a phrase with Keep together, end a line
with Always break, and center a heading. The Pen tab sets a range by which the gaps may close or
open, and a limit on the stretches on a line. It also shows how the nearby nibs would do. Lock a
line that you like, and you can set its forms and stretches by hand. Edit text changes the words,
and the buttons at the top save the panel to a file or open one.

## What is proved, and what is only tested

Stet proves that the plan and the panel's figures keep the main rules, whatever the input. No word
is lost or moved out of order, nothing is stretched that you didn't permit, and what a line is said
to leave is exact. A label after a rule says how sure it is. It covers the sentences before it in
that item, back to any earlier label.

- ***Proved*** means that the rule holds for every plan that's returned, and every change that's
  made.
- ***Checked on every call*** means that the program tests its own answer, and stops with an error
  rather than give a wrong one.
- **Everything else is only tested.** That includes reading what you type, and all that's drawn,
  worded, saved, undone or printed. It also includes which letters join and which words are alike,
  though several proved rules depend on those.

That a plan is always returned, and that it's the best one, is only tested too. The search is
bounded, so it can leave a stack that could have been avoided, or let the gaps give more than
another plan would. [How it's tested](#how-its-tested) says how often that happened.

## The rules

### Lines

- Every word of the panel appears once, in its original order. Words that are kept together stay on
  one line, and Always break ends a line. *Proved.* Parting a text into those words is only tested.
- Each word has one of its own forms. Only permitted joins are stretched, each within its range. A
  stretch begins at its join's "Starts at", pushed along by the word's earlier stretches, and stays
  inside its word. *Proved.*
- No line, locked or free, has more stretches than your limit, or a gap that's outside your range or
  below 0. A line's gaps differ by a quarter dot at most, with the wider ones nearest the right
  margin. *Proved.*
- A line's words, its gaps and what it leaves add up exactly to its length. It starts at the right
  margin, unless it's centered and has dots spare. *Proved.*
- Within those rules, an unlocked line comes as close to the margin as its words can, unless it's
  centered and fits as it is. That goes for the last line too. It crosses the margin only if it's
  one word or one phrase that's too wide, and then by the least. *Checked on every call.*
- The margin comes first, so the breaks are those with the least sum of squared shortfalls. Among
  them the page looks for the fewest stacks, then for the gaps that differ least from the usual in
  all, and last for the simplest stretches and the fewest alternates. So gaps give only to come
  closer to the margin, or to avoid a stack.
- Two stretches are stacked just when they share a quarter dot on neighboring lines, and the count
  of stacks is above 0 just when there is one. A plan is called full, or "full or centered", just
  when it has no stack and no line is short or over. *Proved.*
- A line says how many dots it's short or over, and shows its gaps if they aren't the usual. A stack
  is marked in red.

### Centered lines

- A line is centered if its last word is marked with Center this line. Only the text's last word and
  a word with Always break can have that mark, so it's dropped once the word is neither. *Proved.*
- An unlocked centered line that fits in its usual forms, at the usual gap and with no stretch, is
  written so. *Proved.* One that doesn't is fitted like any other.
- What a centered line leaves is spare, and is split between the margins, with an odd quarter on the
  left. *Proved.* Spare dots count for nothing in choosing breaks, and an exact fit reads "Full".

### Locks

- Locking a line as it was proposed moves no line, and unlocking one changes no word and nothing
  about the pen. *Proved.* That the page tells the planner which plan you locked it from is only
  tested.
- A locked line always keeps its words and forms, and a trial of another nib has the same words and
  locks. *Proved.* So a locked line can be over the margin.
- A lock keeps the stretches and gaps too, just when the usual gap and the line's length in dots are
  those that it was locked with, and your range and limit allow it. A centered line needn't have the
  same length, so long as it fits. Otherwise the line counts as refitted, until the settings are
  back. *Proved.*
- A refitted line that's centered is left unstretched, at the usual gap, if it fits so. *Proved.*
  Any other comes as close to the margin as its locked forms can, and if it has to cross it, does so
  by the least. *Checked on every call.*
- A line with more stretches than your limit can't be locked. *Proved.* So a stretch by hand beyond
  the limit is refused. Setting a form or a stretch by hand leaves the gaps alone.
- Centering can't be switched on or off on a locked line, so taking away the Always break that it
  depends on is refused. *Proved.*

### Measurements and guesses

- A dot is one nib width, or 1.414 of them if dots are counted corner to corner. Lengths are whole
  quarters of a dot.
- The margin is ruled at the last quarter dot that fits the line's length, and shortfalls are
  measured to that margin. *Proved.*
- A width, a join or a tie that's accepted is stored as you entered it. Neither that, nor adding or
  removing a form, changes any other form, join or word, except that it may move that form's guesses
  or drop the word's centering. *Proved.*
- On an unlocked line, a width or a position is never refused if it fits with the figures that
  you've entered, whatever the guesses are. *Proved.*
- A new join's "Starts at" is a guess until you enter it, even as the same figure, or replace it
  with a like word's. A new alternate never takes a guessed width. *Proved.* A new word's width is a
  guess in the same way. Positions in the examples, and in panels that were saved before guesses
  were marked, count as entered.
- A guessed position is inside its word, and in the order of the letters. *Checked on every call.*
- When a form's width changes, its guesses become what they'd be had you permitted those joins
  afterward. A position that you enter pushes along any guess that's in its way, which stays there
  until the width changes. A guessed width grows to take that position in.
- A stretch counts as starting at a guess just when its join's position is one, and the count of
  such stretches is above 0 just when there is one. *Proved.* The Guide tab and each printed sheet
  give that count.
- A guess never passes for a measurement. A word with a guessed width is drawn dashed. In the table
  of millimeters it has "≈" before its dots, and so does every place on its line, a word's or a
  stretch's. So does the place of a stretch that starts at a guess.

### Like words

Like words have the same letters, whatever their vowel marks and however they were pasted. The
letters آ, أ, إ, ؤ, ئ, ۀ, ۂ and ۓ are each the same letter however they're typed, even with a vowel
mark before the hamza or madda. Any other hamza or madda is a mark, such as one on a tatweel (the
typed stretch, ـ), on ى or on ه.

A measured word that has like words gets a button, such as "Use for 2 like words". The button counts
those on locked lines too, and a word on a locked line can give its own measurements.

- It changes only like words that aren't on a locked line. Each keeps its spelling, its tie or break
  and its centering. Each then counts as measured, and has this word's widths and alternates in
  place of its own. *Proved.*
- Each gets this word's joins too, and a guessed position arrives as a guess. That's *proved* if
  neither word has the presentation forms that are described below, and each join is between letters
  that join.
- The count of words that changed leaves out any that had those measurements already. *Proved.* The
  page gives that count, and says so if a lock kept a word from changing.
- It's a copy, made once. One Undo takes back the whole press, and a press that changed nothing
  leaves nothing to undo.

### Letters that don't join

- No change to a word permits a stretch between letters that don't join. An edit of the text can
  only carry over one that the panel had already. *Proved.*
- A saved word that has such a stretch keeps it until you take it away. It isn't passed on to a like
  word, by the button or by an edit of the text, though a like word keeps one that they both have.

### Editing the text

- A word that the panel already has keeps its measurements, and one that's added takes those of any
  like word. A phrase or a locked line can be moved. Of two like words, an edit keeps the one whose
  neighbors still match for longest, with phrases and locked lines placed first. Where the text
  can't tell, that may not be the one you meant.
- An edit keeps the pen, and a lock can only move along or be dropped. *Proved.* A lock is dropped
  if its line would stop being centered.
- You're warned of dropped measurements just when some word's are on no like word afterward.
  *Proved.* Before you accept the text, the dialog also counts the ties, locks and centered lines
  that it drops.
- Spaces of any kind directly before a mark are dropped, so the mark stays on the letter before it,
  even with an unseen character between them. A new line always ends a word. The signs ۝, ۞ and ۩
  aren't marks.
- A tatweel is dropped, unless it carries a mark, as in شَيْـًٔا.
- Unicode's Arabic presentation forms, which a PDF often has, become their plain letters and marks,
  and are then parted into words as those would be. A sign for one word, such as ﷲ, is spelled out,
  and a sign for a whole phrase, such as ﷺ, ﷻ or ﷽, stays as it is.
- Text that a PDF gave backward stays backward, and a non-joiner that it left out isn't put back.
- A saved panel gets these rules only when its text is next accepted. Until then its presentation
  forms don't count as joining. Its words then keep their measurements, ties and locks, and each
  join stays between the same two letters. But a word that begins with a mark joins the one before
  it on its line of text.
- Making a saved word's letters plain changes none of its widths, positions, ranges or ties.
  *Proved.*

### Kept panels and Undo

- The Panel menu keeps up to ten panels besides the open one. An example that's just as it came
  isn't kept, and a kept panel isn't listed while the open one is just like it.
- Keeping a replaced panel pushes out only the oldest of ten, and exchanging the open panel for a
  kept one loses and copies none. *Proved.* The page does the first for a new panel, an example or a
  file. It does the second when you open a kept panel, so only each panel's latest state is kept,
  and the one that you closed becomes the newest.
- Changes can be undone until the page is closed. Undo and Redo put the menu back as it was, too. So
  undoing a new panel takes that one away, and brings back any that it pushed out.
- A browser that's killed can lose its last minute of changes.

### The guide and the table

- The guide's sheets leave no part of it out. *Proved.* Its size in millimeters is only tested. A
  large guide runs over several overlapping sheets, and each has the 100 mm bar and states any range
  for the gaps and any limit on stretches.
- A note of dots short, over or spare is printed in 2.8 mm type, just past the left end of its own
  baseline. However close the lines are, it's nearer that baseline than any other, and clear of the
  other lines' words.
- A note never takes another sheet, and moves along so that no sheet's edge cuts it. Where the paper
  ends too near the margin, it comes inside, and may cover a little of its own line.
- The verse stop ۝ is drawn as a small rosette, whatever fonts there are. On the panel and the
  guide, a number that follows it goes inside.
- The table of millimeters has each word's place, its stretches and the gap after it. It fits a
  window of 1,150 px.

### Size and speed

- A panel has up to 400 words, a line is up to 600 nib widths long, one measurement is up to 200
  dots, and a guide has up to 150 sheets.
- A plan takes at most two searches, however many lines are locked. *Proved.* The page doesn't
  answer during a search.

## Known limits

The owner has chosen to leave these.

- If you click a lock while a new nib is still being typed, the line can be locked with the old
  nib's stretches.
- Undo goes back only 200 changes.
- On a phone, scrolling down a long table of millimeters can skip rows.
- An alternate that's named in Arabic script has its width split on the panel and the guide, so 13½
  reads as 13. The table has it right.
- Ctrl+Z in a field can take back an earlier figure in another field, and leave the latest. The Undo
  button doesn't.
- The up arrow sticks when the figure that you've typed is a quarter below the saved one.

## For programmers

A change has to pass this:

    stet prove --thorough && stet test --thorough --scripts

### The code

The rules are in site/src/rules/, which has no state and no views. The claims on `Plan.of` in
[plan.stet](site/src/rules/plan.stet) are the ones to read first.

| To find | Look in |
|-|-|
| What you decide, and how it may change | `panel`, `pen`, `words` and `words/edits` |
| How work is carried to like words and to an edited text | `words/likeness`, `retyping` and `matching` |
| What a line is, where it puts its words, and when it's fitted | `line`, `placing` and `well_fitted` |
| How one line is filled | `reach`, `aims`, `costs` and `fitting`, and `refitting` for a locked one |
| Where lines may end | `breaks` and `shortlist` |
| How stacks are avoided | `searching`, which takes `looks` by `drafting` and `settling`, and compares their `scores` |
| Why a lock moves no line, and what's promised of every line | `planner` and `validity` |
| The panels in the menu | `keeping` |

site/src/desk.stet has the open panel and the kept ones, with their saving and Undo. site/src/views/
has what's on the screen, and site/src/wording.stet puts figures into words for it. site/fonts/ has
a font of one character, for where the verse stop is set as type, and the script that writes it.

The page uses Stet's look, zoomable, data_table, undo, uploads, icons, dialog, menus, tabs, toasts,
tooltips and shortcuts. It leaves out range_slider, because a stretch's range is typed as exact
measurements; sortable, because words must never be reordered; and panes, because the sidebar needs
only one width and goes below the panel on a phone. The nibs to try are a list of buttons with
pictures, and not a table.

### How it's tested

- **Breaks.** Plans are compared with a model that tries every break, on small panels and on several
  hundred of 15 to 50 words. Their lines may be locked as proposed, set by hand, refitted or
  centered, with and without a range and a limit. Another 305 panels are compared with recorded
  plans.
- **Stacks.** The search matches that model wherever no line can be written in more than 60 ways,
  and the best breaks give no more than 24 lines to choose from. If a stack is left, it looks again
  at up to 600 ways, unless the panel has too many joins, as a long one usually does. It still
  missed in 10 of 6,000 random panels, and the tests repeat about 1,000 of them. Lines with over
  20,000 ways are too much for the model, so those panels weren't compared.
- **Gaps.** The search looks first among the breaks whose gaps have to give the least, and then
  among more. Each line tries the gaps that are nearest the usual: all of them on a short panel with
  a modest range, and as few as two on the longest. Last, each line is fitted again between its
  neighbors, so that no one line's gaps could come nearer the usual without a stack. Of 6,000 random
  panels with up to 5,000 ways to a line, it left a needless stack in 1 and gave too much in 3. The
  tests repeat about 750 of them.
- **Letters.** Every letter of Unicode's main Arabic block is tried with every mark there, against
  Unicode's tables. Every presentation form is tried alone, and at the start, the middle and the end
  of a word. Random texts are parted into words, compared with a model, and accepted a second time.
- **The page.** One test follows the steps under [Planning a panel](#planning-a-panel). Others check
  which figures have "≈" on random panels, where the focus goes, and that a click isn't lost to a
  figure that's being typed. Random moves among kept panels are compared with a model, and a script
  switches between the largest panels in a browser whose storage is full.
- **Printing.** A script measures the guide in a real PDF, but no real printer has been tried. The
  notes are measured on A4, with nibs of 0.5 to 4 mm and line spacings of 8 and 12 dots.
- **Speed.** Scripts plan 400 words in the built page. With gaps that give ½ dot each way and a
  limit of 2, a change takes 0.1 to 0.2 s on lines of 70 dots, and up to 0.7 s where every line has
  to stack. Lines that were set by hand can double that. On lines of 600 dots a search takes 1 to 4
  s, and took 11 s with a limit of 9. The slowest panel that was tried had stretches of up to 200
  dots, and took 22 s on a busy machine. Using one word for 399 like words takes about 0.2 s.
