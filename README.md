# Calligraphy Line Planner

A page for planning a handwritten panel in Arabic script before touching the paper. It breaks a text
into equal lines, using only the stretches (keşide) and alternate forms that the calligrapher
permits, and prints a full-size ruling guide. It has no server, and keeps the panel in the browser.

It's written in Stet, whose pages are experimental. It has only been tried in Chromium.

    stet run --watch    # serves it at http://127.0.0.1:8080
    stet prove --thorough && stet test --thorough --scripts
    stet release        # writes the site to site/dist

## Using it

1. **Text.** Choose Panel, then New panel, and type the text. Edit text changes it later. A word
   that the panel already has keeps its measurements, whatever its vowel marks.
2. **Words.** Type each word's width in dots. Until then it's a guess, and is drawn dashed. Press the
   dot between two letters to permit a stretch there, and give its range. Add alternate forms, and
   mark phrases with Keep together.
3. **Pen.** Set the nib and the length of the line. The list shows how the nearby nibs would do.
4. **Locks.** Lock a line that you like. You can then set its forms and stretches by hand.
5. **Guide.** Print at 100%. A large guide runs over several overlapping sheets, and each has a
   100 mm bar to check the printer by.

Changes to the panel can be undone, and it can be saved to a file. The examples' measurements are
only plausible, and the type on the page only shows which word goes where.

## What the brief left open

- **Which comes first, the margin or an unstacked stretch?** The margin. Of the breaks with the least
  sum of squared shortfalls, the planner looks for the fewest stacks, and then the plainest writing.
  A stack is two stretches that overlap on neighboring lines, and any that's left is marked in red.
  The last line is filled like the rest, and the gap between words never changes.
- **What does a lock keep under another nib?** Its words and their forms. Its stretches are refitted,
  and come back as they were when the nib does. The same goes for another line length or gap.
- **What if a word, a phrase or a locked line is too wide?** It gets a line to itself, which says how
  many dots it's over.
- **How long is a dot?** One nib width, or 1.414 of them if dots are counted corner to corner.
  Lengths are whole quarters of a dot. The margin is ruled at the last quarter that fits the line's
  length, and shortfalls are measured to that margin.
- **Limits.** A panel has up to 400 words, a line is up to 600 nib widths long, one measurement is up
  to 200 dots, and a guide has up to 150 sheets.

## The rules, and how they're checked

These are **proved** of every plan that's returned, by the claims on `Plan.of` in
[plan.stet](site/src/rules/plan.stet):

- Every word of the panel appears once, in its original order.
- Words that are kept together stay on one line, and a break that's set is kept.
- Each word has one of its own forms. Only permitted joins are stretched, each within its range.
- A stretch begins at its join's "Starts at", pushed along by the word's earlier stretches, and stays
  inside its word.
- The words follow each other from the right margin, a gap apart, and a line's shortfall is exactly
  what they leave.
- A locked line keeps its words and forms. It keeps its stretches too, while the line's length in
  dots and the gap are those that it was locked with, and otherwise it's marked as refitted.

These are **proved** too, each as far as it says:

- Locking a free line moves no line, whatever else is locked. That's proved of the planner, when the
  lock records its plan's `basis`. That the page hands the basis on is only tested.
- Making a plan takes at most two searches, however many lines are locked. How long a search takes
  is only measured.
- Two stretches count as stacked just when they share a quarter dot on neighboring lines. A plan is
  called flawless just when it has no stack and every line is full. The other figures in the summary,
  and drawing the red marks, are only tested.
- Changing a word's width, join or tie stores what was entered, and leaves its other forms and joins
  and the other words alone. Reading the number that's typed is only tested.
- A trial of another nib has the same words and keeps the locks. Editing the text keeps the pen, and
  can only move a lock along or drop it. Where the lock goes is only tested.
- The margin is the last quarter dot that fits, and the guide's sheets cover the length that they're
  given. Turning dots into millimeters, and working out that length, are only tested.

These are **checked on every call**. They're proved of the width that the planner aims for, and it
panics if it misses that width:

- An unlocked line comes as close to the margin as its words can, and a refitted line as close as
  its locked forms can. If either has to cross the margin, it does so by the least.
- An unlocked line crosses the margin only if it's one word, or one phrase that's kept together.

These are **only tested**:

- That a plan is always returned, and that its breaks are the best ones. Plans are compared with a
  model that tries every break, on small panels and on several hundred of 15 to 50 words, whose lines
  may be locked as proposed, set by hand or refitted.
- Avoiding stacks. The search matches that model wherever no line can be written in more than 60
  ways, and the best breaks give no more than 24 lines to choose from. Beyond that it tries only some
  of the ways, so it may leave a stack that could have been avoided. It did in 22 of 2,926 random
  panels of real size, and in none of those could a change to one line have undone it. The gate
  repeats about 200 of them. Lines with over 20,000 ways are too much for the model.
- Preferring plain writing, among plans that are otherwise as good.
- Which letters join, splitting a typed text into words, and which measurements and ties are kept
  when the text is edited.
- All that's drawn, saved and printed. One script measures the guide in a real PDF, which hasn't been
  tried on a real printer.
- Speed. Another script plans 400 words in the built page, with and without lines that were set by
  hand. A search takes about 0.2 s on lines of 70 dots, and 1 to 2.5 s on lines of 600.

## The code

- site/src/rules/ has no state and no views. `breaks` finds where lines may end, `fitting` fills one
  line, `planner` keeps the stretches apart, and `plan` is what's drawn.
- site/src/desk.stet has the panel, its saving and Undo, and site/src/views/ has what's on the screen.

The page uses Stet's look, zoomable, data_table, undo, uploads, icons, dialog, menus, tabs, toasts,
tooltips and shortcuts. It leaves out range_slider, because a stretch's range is typed as exact
measurements; sortable, because words must never be reordered; and panes, because the sidebar needs
only one width and goes below the panel on a phone. The nibs to try are a list of buttons with
pictures, and not a table.
