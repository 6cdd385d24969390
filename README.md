# Calligraphy Line Planner

A page for planning a handwritten panel in Arabic script before touching the paper. It breaks a text
into equal lines, using only the stretches (keşide) and alternate forms that the calligrapher
permits, and prints a full-size ruling guide. It has no server, and keeps the panel in the browser.

It's written in Stet, whose pages are experimental. It has only been tried in Chromium.

    stet run --watch    # serves it at http://127.0.0.1:8080
    stet prove --thorough && stet test --thorough --scripts
    stet release        # writes the site to site/dist

## Using it

1. **Text.** Choose Panel, then New panel, and type the text. Edit text changes it later. A word
   that the panel already has keeps its measurements, whatever its vowel marks, and a phrase or a
   locked line can be moved. The dialog says first what would be dropped.
2. **Words.** Type each word's width in dots. Until then it's a guess, and is drawn dashed. Press the
   dot between two letters to permit a stretch there, and give its range. Once it's measured, add its
   alternate forms, and use it for any like words. Mark phrases with Keep together, and headings with
   Center this line.
3. **Pen.** Set the nib, the length of the line, how far the gaps may give and the most stretches on
   a line. The list shows how the nearby nibs would do.
4. **Locks.** Lock a line that you like. You can then set its forms and stretches by hand.
5. **Guide.** Print at 100%. A large guide runs over several overlapping sheets, and each has a
   100 mm bar to check the printer by.

The last 200 changes can be undone until the page is closed, and the panel can be saved to a file. The
examples' measurements are only plausible, and the type on the page only shows which word goes where.
A browser that's killed can lose its last minute of changes.

### Kept panels

The Panel menu keeps up to ten panels besides the open one. Moving among them never loses one.

- A kept panel that's opened changes places with the one that was open, which becomes the newest. It's
  still one panel when it's changed, and only its latest state is kept.
- Only a new panel, an example or a file can push out the oldest of ten.
- Undo and Redo put the menu back as it was, too. So undoing a new panel takes that one away, and
  brings back any that it pushed out.
- An example that's just as it came isn't kept, and a kept panel isn't listed while the open one is
  just like it.

### Filling a line

The margin comes first, then stacks, then gaps nearest the usual, then plain writing. A panel that
has no range for its gaps, no limit and no centered line gets the plan that it always did.

- **Gaps** may close and open by as much as she says, but never go below 0. A line's gaps differ by a
  quarter dot at most, with the wider ones nearest the right margin. They give only to come closer to
  the margin or to avoid a stack. A line shows them if they aren't the usual, and the table of
  millimeters has the gap after each word.
- **The limit on stretches** outranks the margin, and breaks are chosen knowing it. The guide's
  sheets state any range and limit.
- **A centered line** is whichever one ends with a word that's marked so. Only the text's last word
  and a word with Always break can have the mark, and it's dropped once the word is neither. The line
  is written plainly if it fits so, and is otherwise fitted like any other. What it leaves is spare,
  and is split between the margins, with an odd quarter on the left. Spare dots aren't a flaw, and
  count for nothing in choosing breaks. A line that's over starts at the right margin.

### Locks

- A lock keeps its words, forms, stretches and gaps. It's refitted, in its own forms, while the
  line's length in dots or the usual gap is another, or the settings forbid its gaps or its number of
  stretches. It comes back as it was when the settings do.
- A centered line is kept as it was set under another length too, if it fits and is permitted.
- Setting a form or a stretch by hand leaves the gaps alone. A stretch beyond the limit is refused.
- Centering can't be switched on or off on a locked line.

### Guesses

A guess never passes for a measurement, and no figure that she entered is moved or refused because of
one.

- A join's "Starts at" is a guess until she enters it, even as the same figure. Positions in the
  examples, and in panels that were saved before guesses were marked, count as entered.
- When a form's width changes, its guesses become what they'd be had she permitted those joins
  afterward. An entered position never moves.
- A position that she enters pushes along any guess that's in its way, which stays inside its word
  and in the order of the letters. A width that's still a guess grows to take that position in.
  A guess that was pushed stays there until the width changes.
- In the table of millimeters, a word whose width is a guess has "≈" before its dots. So does every
  place on its line, a word's or a stretch's. That doesn't make a stretch start at a guess.
- A stretch that starts at a guess has "≈" before its place in the table of millimeters. The Guide
  tab and each printed sheet say how many of the plan's stretches do, if any.

### Like words

Like words have the same plain letters, whatever their vowel marks. A letter with a hamza or madda
that Unicode also has as one character is that letter however it's typed, even with a vowel mark
between the two. Those are آ, أ, إ, ؤ, ئ, ۀ, ۂ and ۓ. Any other hamza or madda is a mark, such as one
on a tatweel, on ى or on ه. Edit text compares words in the same way.

A measured word that has like words gets a button, such as "Use for 2 like words".

- It gives them this word's width, alternates and joins in place of their own, and they then count as
  measured. A "Starts at" that's a guess arrives as a guess.
- Each keeps its spelling, its tie or break, and its centering. It's a copy, made once.
- The page says how many words changed, leaving out any that had those measurements already. One
  Undo takes back the whole press, and a press that changed nothing leaves nothing to undo.
- A like word on a locked line is left as it is, and the page says so if it would have changed. The
  button still counts it. A word on a locked line can give its own measurements.

### Pasted text

**Spaces of any kind directly before a mark don't end a word, though a new line does.** The spaces are
dropped, so a pause mark after a space belongs to the word before it. The signs ۝, ۞ and ۩ aren't
marks, and an unseen character between the spaces and the mark makes no difference.

When a text is accepted, Unicode's Arabic presentation forms, which a PDF often has, become their
plain letters and marks, and are then parted into words as those would be.

- A mark stays on the letter before it. A sign for one word, such as ﷲ, is spelled out, and a sign
  for a whole phrase, such as ﷺ, ﷻ or ﷽, stays as it is.
- A saved panel is left alone until its text is next accepted. Its words then keep their
  measurements, ties and locks, and each join stays between the same two letters. But one that begins
  with a mark then joins the word before it on its line of text, and the dialog says what that drops.
- Text that a PDF gave backward stays backward, and has to be typed again. A non-joiner that the PDF
  left out isn't put back either.
- The verse stop ۝ is drawn as a small rosette, whatever fonts there are. On the panel and the
  guide, a number that follows it goes inside.

### Joins

A stretch can be newly permitted only between letters that join. A saved word that has one elsewhere
keeps it until she takes it away, and doesn't pass it on to a like word that's added to the text.
"Use for like words" doesn't pass it on either, though a like word keeps one that they both have. A
saved word's presentation forms don't count as joining, so it gets no new join beside one until its
text is next accepted.

### Notes on the guide

A note of dots short, over or spare is printed in 2.8 mm type, just past the left end of its own
baseline. Lines can't be too close for it. Even with a 0.5 mm nib and a spacing of 8, it's nearer its
own baseline than any other, and clear of the other lines' words.

A note never takes another sheet, and moves along so that no sheet's edge cuts it. Where the paper ends
too near the margin, it comes inside, and may cover a little of its own line.

## What the brief left open

- **Which comes first, the margin or an unstacked stretch?** The margin. Of the breaks with the least
  sum of squared shortfalls, the planner looks for the fewest stacks. A stack is two stretches that
  overlap on neighboring lines, and any that's left is marked in red. The last line is filled like
  the rest, unless it's centered.
- **Which plan's gaps are nearest the usual?** The one whose gaps differ from it by the least in all.
- **How is a centered lock refitted?** Its own forms stand in for the usual ones, so it's left
  unstretched if it fits so. Another usual gap refits it, as it does any lock.
- **What if a change would take the mark from a locked line?** Taking away its Always break is
  refused. An edit of the text drops the lock with the mark, and the dialog warns of both.
- **What does a centered line with nothing spare read?** "Full".
- **What if a word, a phrase or a locked line is too wide?** It gets a line to itself, which says how
  many dots it's over.
- **Which of two like words does an edit keep?** The one whose neighbors still match for longest,
  with phrases and locked lines placed first. Where the text can't tell, that may not be the one
  that she meant.
- **What of a tatweel in the text?** It's dropped, unless it carries a mark, as in شَيْـًٔا.
- **How long is a dot?** One nib width, or 1.414 of them if dots are counted corner to corner.
  Lengths are whole quarters of a dot. The margin is ruled at the last quarter that fits the line's
  length, and shortfalls are measured to that margin.
- **Limits.** A panel has up to 400 words, a line is up to 600 nib widths long, one measurement is up
  to 200 dots, and a guide has up to 150 sheets.

## Known limits

The owner has chosen to leave these. The numbers are those in [REVIEWS.md](REVIEWS.md).

- **4.** Clicking a lock while a new nib is still being typed can lock the line with the old nib's
  stretches.
- **5.** Undo goes back only 200 changes.
- **6.** On a phone, scrolling down a long table of millimeters can skip rows.
- **9.** An alternate that's named in Arabic script has its width split on the panel and the guide, so
  13½ reads as 13. The table has it right.
- **10.** Ctrl+Z in a field can take back an earlier figure in another field, and leave the latest.
  The Undo button doesn't.
- **11.** The up arrow sticks when the typed figure is a quarter below the saved one.

## The rules, and how they're checked

The proofs are about the plan and the panel's figures. Reading what she types, and all that's drawn,
worded, saved, undone or printed, is only tested.

These are **proved** of every plan that's returned, by the claims on `Plan.of` in
[plan.stet](site/src/rules/plan.stet):

- Every word of the panel appears once, in its original order. Splitting a text into those words is
  only tested.
- Words that are kept together stay on one line, and Always break ends a line.
- Each word has one of its own forms. Only permitted joins are stretched, each within its range.
- A stretch begins at its join's "Starts at", pushed along by the word's earlier stretches, and stays
  inside its word. It counts as starting at a guess just when that position is one.
- No line, locked or free, has a gap outside her range or below 0, or more stretches than her limit.
  A line's gaps differ by a quarter dot at most, with the wider ones first.
- A line's words, its gaps and what it leaves add up exactly to its length. It starts at the right
  margin, unless it's centered and has dots spare, which are split as described above.
- An unlocked centered line that fits in usual forms, at the usual gap, with no stretch, is written
  so. A refitted one is too, in its own forms.
- A locked line keeps its words and forms. It keeps its stretches and gaps too, whenever the rules
  under Locks say so, and otherwise it counts as refitted.

These are **proved** of the planner and the pen:

- Locking a line as it was proposed moves no line. That the page tells the planner which plan she
  locked it from is only tested.
- A plan takes at most two searches, however many lines are locked. Their time is only measured.
- Two stretches are stacked just when they share a quarter dot on neighboring lines. A plan is called
  full, or "full or centered", just when it has no stack and no line is short or over.
- The count of stacks is above 0 just when there is one, and so is the count of stretches that start
  at a guess. Their exact figures, and the rest of the summary, are only tested.
- A trial of another nib has the same words and keeps the locks.
- The margin is the last quarter dot that fits, and the guide's sheets leave no part of the guide
  out. Turning dots into millimeters, and so the guide's size, is only tested.

These are **proved** of her changes to a panel:

- A width, a join or a tie that's accepted is stored as it was entered. Neither that, nor adding or
  removing a form, changes any other form, join or word. There are two exceptions: a width or a
  position may move that form's guesses, and taking away Always break takes away the centering.
- On an unlocked line, a width or a position is never refused if it fits with the figures that she
  has entered. Which other entries are refused is only tested.
- A new alternate never takes a guessed width.
- A new join's position is a guess until she enters it, or replaces it with a like word's. That a
  guess is inside its word and in order is checked on every call. Just where it goes is only tested.
- No change to a word permits a stretch between letters that don't join. An edit of the text can
  only carry over one that the panel had already.
- Only the last word, or one with Always break, can center its line. A locked line's centering can't
  be switched on or off.
- A line with more stretches than her limit can't be locked. Unlocking changes no word, and nothing
  about the pen.
- "Use for like words" changes only like words that aren't on a locked line, and only their
  measurements. It counts exactly how many changed. Each then counts as measured, and has this
  word's widths and alternates. It has the same joins too, if both words are in plain letters and
  each join is between letters that join. Which joins are copied otherwise, and the count of locked
  words, are only tested.
- Editing the text keeps the pen, and a lock can only move along or be dropped. She's warned of
  dropped measurements just when some word's are on no like word afterward. Which word gets which
  measurements, and which ties, locks and centering are kept or warned of, is only tested.
- Making a saved word's letters plain changes none of its widths, positions, ranges or ties. That
  each join stays between the same letters is only tested.
- Keeping a replaced panel pushes out only the oldest of ten, and exchanging the open panel for a
  kept one loses and copies none. That the page does the right one of these is only tested.

Several of those rules depend on which letters join and which words are alike. Both are only tested.
Every letter of Unicode's main Arabic block is tried with every mark there, against Unicode's tables.

These are **checked on every call**. They're proved of the width that the planner aims for, and it
stops with an error if it misses that width:

- An unlocked line comes as close to the margin as its words can, and a refitted line as close as
  its locked forms can, within the range and the limit, unless it's centered and fits plainly. If
  either has to cross the margin, it does so by the least.
- An unlocked line crosses the margin only if it's one word, or one phrase that's kept together.

These are **only tested**:

- That a plan is always returned, and that its breaks are the best ones. Plans are compared with a
  model that tries every break, on small panels and on several hundred of 15 to 50 words, whose lines
  may be locked as proposed, set by hand, refitted or centered, with and without a range and a limit.
- That a panel with no range, limit or centered line gets the plan that it always did. The gate
  compares 305 panels with what the earlier planner gave.
- Avoiding stacks. The search matches that model wherever no line can be written in more than 60
  ways, and the best breaks give no more than 24 lines to choose from. Beyond that it tries only some
  of the ways, so it may leave a stack that could have been avoided. If a stack is left, it looks
  again at up to 600 ways, unless the panel has too many joins, as a long one usually does. It still
  missed in 10 of 6,000 random panels of 15 to 50 words, and the gate repeats about 1,000 of them.
  Lines with over 20,000 ways are too much for the model, so those panels weren't compared.
- Easing the gaps. **The search among equally full plans is bounded.** It looks first among the
  breaks whose gaps have to give the least, and then among more. Each line tries the gaps that are
  nearest the usual: all of them on a short panel with a modest range, and as few as two on the
  longest. So it may leave a stack that wider give would have avoided, or give more in all than
  another plan would. Last, each line is fitted again between its neighbors, so that no one line's
  gaps could come nearer the usual without a stack. Of 6,000 random panels with up to 5,000 ways to
  a line, it left a needless stack in 1 and gave too much in 3. The gate repeats about 750 of them.
- Preferring plain writing, among plans that are otherwise as good.
- That a like word which is added to the text gets no stretch between letters that don't join, and
  that one Undo takes back a press of "Use for like words".
- Making letters plain. Every presentation form is tried alone, and at the start, the middle and the
  end of a word, to see that it parts words as its plain spelling does.
- Where words end. Random texts of letters, marks, spaces and unseen characters are compared with a
  model, and accepted a second time.
- That moving among panels loses none, with Undo, Redo and reloads. Random moves are compared with a
  model, and one script switches between the largest panels in a browser whose storage is full.
- Which figures in the table of millimeters have "≈", on random panels.
- That a click isn't lost to a figure that she was typing, and where the focus goes.
- That the guide prints at full size. One script measures it in a real PDF, which hasn't been tried
  on a real printer.
- Where the guide's notes are. They're measured on A4, with nibs of 0.5 to 4 mm and spacings of 8
  and 12.
- That the table of millimeters fits a window of 1,150 px.
- Speed. Three scripts plan 400 words in the built page. With gaps that give ½ dot each way and a
  limit of 2, a change takes 0.1 to 0.2 s on lines of 70 dots, and took 0.7 s where every line had
  to stack. Lines that were set by hand can double that. On lines of 600 dots a search takes
  1 to 4 s, and with a limit of 9 the slowest that was tried took 11 s. The page doesn't answer
  meanwhile. Using one word for 399 like words took 0.2 s on lines of 70 dots.

## The code

- site/src/rules/ has no state and no views. `breaks` finds where lines may end, `aims` the width
  and gaps that one line can have, and `fitting` fills it. `planner` keeps the stretches apart, and
  `plan` is what's drawn. `retyping` and `matching` carry her work over to an edited text.
- site/src/desk.stet has the panel and the kept ones, their saving and Undo, and site/src/views/ has
  what's on the screen.
- site/fonts/ has a font of one character, for where the verse stop is set as type, and the script
  that writes it.

The page uses Stet's look, zoomable, data_table, undo, uploads, icons, dialog, menus, tabs, toasts,
tooltips and shortcuts. It leaves out range_slider, because a stretch's range is typed as exact
measurements; sortable, because words must never be reordered; and panes, because the sidebar needs
only one width and goes below the panel on a phone. The nibs to try are a list of buttons with
pictures, and not a table.
