# Calligraphy Line Planner

A page for planning a handwritten panel in Arabic script before touching the paper. It breaks a text
into equal lines, using only the stretches (keşide) and alternate forms that the calligrapher
permits, and prints a full-size ruling guide. It has no server, and keeps the panel in the browser.

It's written in Stet, whose pages are experimental. It has only been tried in Chromium.

    stet run --watch    # serves it at http://127.0.0.1:8080
    stet prove --thorough && stet test --thorough --scripts
    stet release        # writes the site to site/dist

## Using it

1. **Text.** Choose Panel, then New panel, and type the text. Edit text changes it later. A word
   that the panel already has keeps its measurements, whatever its vowel marks.
2. **Words.** Type each word's width in dots. Until then it's a guess, and is drawn dashed. Press the
   dot between two letters to permit a stretch there, and give its range. Add alternate forms, and
   mark phrases with Keep together.
3. **Pen.** Set the nib and the length of the line. The list shows how the nearby nibs would do.
4. **Locks.** Lock a line that you like. You can then set its forms and stretches by hand.
5. **Guide.** Print at 100%. A large guide runs over several overlapping sheets, and each has a
   100 mm bar to check the printer by.

Changes to the panel can be undone, and it can be saved to a file. The examples' measurements are
only plausible, and the type on the page only shows which word goes where.

## What the brief left open

- **Which comes first, the margin or an unstacked stretch?** The margin. Of the breaks with the least
  sum of squared shortfalls, the planner looks for the fewest stacks, and then the plainest writing.
  A stack is two stretches that overlap on neighboring lines, and any that's left is marked in red.
  The last line is filled like the rest, and the gap between words never changes.
- **What does a lock keep under another nib?** Its words and their forms. Its stretches are refitted,
  and come back as they were when the nib does. The same goes for another line length or gap.
- **What if a word, a phrase or a locked line is too wide?** It gets a line to itself, which says how
  many dots it's over.
- **How long is a dot?** One nib width, or 1.414 of them if dots are counted corner to corner.
  Lengths are whole quarters of a dot. The margin is ruled at the last quarter that fits the line's
  length, and shortfalls are measured to that margin.
- **Limits.** A panel has up to 400 words, a line is up to 600 nib widths long, one measurement is up
  to 200 dots, and a guide has up to 150 sheets.

## The rules, and how they're checked

These are **proved** of every plan that's returned, by the claims on `Plan.of` in
[plan.stet](site/src/rules/plan.stet):

- Every word appears once, in its original order.
- Words that are kept together stay on one line, and a break that's set is kept.
- Each word has one of its own forms. Only permitted joins are stretched, each within its range.
- The words follow each other from the right margin, a gap apart, and a line's shortfall is exactly
  what they leave.
- A locked line keeps its words and forms. It keeps its stretches too, while the line's length in
  dots and the gap are those that it was locked with.

It's also proved that the margin is the last quarter dot that fits, and that the guide's sheets cover
the length that they're given. Working out that length is only tested.

One rule is **checked on every call**: an unlocked line comes as close to the margin as its words
can. It's proved that no permitted way comes closer than the width that the planner aims for, and
the planner panics if it misses that width.

These are **only tested**:

- That a plan is always returned, that its breaks are the best ones, and that a line crosses the
  margin only if it's locked or can't be broken. Small panels are compared with a model that lists
  every way to write them.
- Avoiding and marking stacks. The search matches that model on 300 small, crowded panels. On larger
  ones it tries only some of the ways, so it may leave a stack that could have been avoided.
- That locking a line moves no other, and how well a locked line is refitted.
- Which letters join, reading a typed text, and what's kept when the text is edited.
- All that's drawn, saved and printed. One script measures the guide in a real PDF, and another plans
  400 words in the built page. It hasn't been tried on a real printer.

## The code

- site/src/rules/ has no state and no views. `breaks` finds where lines may end, `fitting` fills one
  line, `planner` keeps the stretches apart, and `plan` is what's drawn.
- site/src/desk.stet has the panel, its saving and Undo, and site/src/views/ has what's on the screen.

The page uses Stet's look, zoomable, data_table, undo, uploads, icons, dialog, menus, tabs, toasts,
tooltips and shortcuts. It leaves out range_slider, because a stretch's range is typed as exact
measurements; sortable, because words must never be reordered; and panes, because the sidebar needs
only one width and goes below the panel on a phone. The nibs to try are a list of buttons with
pictures, and not a table.
