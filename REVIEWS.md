# Reviews

## 2027-01-09, of c37c267

### What was tried

All of it was on the built page in Chromium, with real key and mouse events where they mattered.
These showed nothing wrong:

- About 2,800 random panels of up to 30 words, with ties, breaks, centering, ranges, limits and
  extreme figures, but no locks. What was drawn was checked by a separate program, for the order,
  stretches, gaps, shortfalls and red marks, and for the best breaks on lines under 75 dots.
- Panels of up to 400 words on lines of 70 to 600 dots, which opened in 0.2 to 2.9 s.
- Odd numbers in a field, a stretch by hand beyond the limit, two tabs, files that were cut short or
  broke a rule, printing in dark mode, and printing a table of 400 words.

### Bugs, worst first

The nib is 4 mm and the line 120 mm, so a line is 30 dots.

**1. A pasted word is cut in two, and its halves can go on different lines.** Some digital Qur'an
texts seat a dagger alif on a thin space inside the word.

- Input: a new panel of اهدنا الصرٰط المستقيم, with U+200A before the dagger alif (U+0670) and U+2060
  after it. The narrow no-break space, U+202F, before it does the same.
- Right: three words, since "every word appears once". README.md says that a mark stays on the
  letter before it.
- Seen: "4 words", with no warning. Line 1 ends with الصر, and line 2 begins with the dagger alif and
  ط. Each half has to be measured, and there's a word's gap between them.

**2. The table of millimeters gives a guessed width as a measurement.**

- Input: a new panel of قلم نون. Measure only نون, as 9, and open the table.
- Right: the guess is marked, as it is on the panel and the guide ("≈7½"). README.md says "A guess
  never passes for a measurement", and this is the table that she marks the paper from.
- Seen: قلم has "7½" and "0–30 mm", just as نون has "9" and "34–70 mm". Nothing in the table tells
  them apart, though it does put "≈" on a guessed "Starts at". The only signs are above it, on the
  panel and in "1 word to measure".

**3. A hamza that's a character of its own is taken for a vowel mark, so "Use for like words"
changes the wrong word.**

- Input: a new panel of كأن with its أ as U+0627 U+0654, then كأن with U+0623, then كان. Measure them
  as 9, 10 and 11, and press the first word's "Use for 1 like word".
- Right: 9, 9 and 11. The first two are the same word, and look the same. The third is another word,
  and the button must change only like words. The page itself tells U+0623 from a plain alif.
- Seen: "1 word changed.", and the widths are 9, 10 and 9. The two ways to write آ aren't alike
  either.

**4. Locking a line while a new nib is still being typed can lock it with the old nib's stretches.**

- Input: قلم نون خط قلب, each 12 wide. The first and third have a join that starts at 3, from 3 to 9
  long, so there are two full lines. Type 2 as the nib and, without Enter, click line 2's lock.
- Right: what either order gives. With the nib first, there's one full line and no line 2 to lock.
  With the lock first, line 2 is refitted with a stretch of 9 and is 26 short. README.md says that a
  lock is refitted under another length.
- Seen: line 2 keeps its stretch of 5, is 30 short, and isn't marked as refitted. Back at 4 mm, where
  she saw it and locked it, it is marked as refitted.

**5. Undo stops after 200 changes.**

- Input: measure a word as 9, press the up arrow in its field 201 times, and undo all that you can.
- Right: README.md says that changes "can be undone until the page is closed", and gives no limit.
  Measuring a long panel takes more than 200.
- Seen: Undo is disabled at 9¼.

**6. On a phone, scrolling down a long table skips rows.**

- Input: 100 words with two joins each, in a window of 390 by 800 px. Open the table, and scroll
  down it by 150 px at a time.
- Right: each word comes into sight in turn.
- Seen: it jumps from words 12–15 to words 20–23. The four between show on scrolling back.

### For the owner to decide

- **Should old copies of a panel push another panel out of the Panel menu?** Each copy counts as one
  of the ten. With three panels, go back and forth between two of them, changing a width each time.
  At the ninth switch the third panel is gone, with no warning. The menu then has five copies of
  each of the two, and a panel's copies all have the same label.
- **Should a pause mark be a word?** In لا ريب ۛ فيه, where the mark (U+06DB) follows a space, it
  needs a width above 0 and gets a gap on each side. With widths of 10, 19, 1 and 28, it begins
  line 2, away from the word that it belongs to. Keep together prevents only that last part.
- **Should هـ keep its tail?** A tatweel is dropped, as README.md says, so the date ١٤٤٨ هـ ends in a
  lone ه, and the dialog doesn't say so.
- **Are Persian and Arabic kaf and ya the same letters?** کبی and كبي aren't like words, and nor are
  قلم and the same word with a comma after it.
- **Do very long stretches need to be quick?** Two of the random panels, with stretches of up to
  200 dots, took 17 and 22 s to open on a busy machine. README.md gives 11 s as the slowest.

## 2027-01-09, second review, of 13941a2

The code is as it was for the review above, so its bugs still stand, and the numbers here go on from
them.

### What was tried

This one looked at locks, the guide, the keyboard and getting earlier work back, on the built page
in Chromium. These showed nothing wrong:

- About 4,000 random steps on 140 panels of up to about 30 words: locking, unlocking, setting by
  hand, changing the pen, picking a trial nib and editing the text. After each, a separate program
  checked the locks, refits, shortfalls, red marks and best breaks, but not whether a stack could
  have been avoided. Each panel was then undone step by step, redone and reloaded.
- Guides of 1 to 65 sheets on all three papers, with nibs of 0.5 to 30 mm. In the print layout, every
  block, stretch and baseline was within 0.03 mm of its place, and each PDF had a page to a sheet.
- Typing widths faster than 400 words can be planned, leaving a typed figure by a tab, the menu or
  Ctrl+P, and pressing Escape again and again in the text dialog.
- Saving a locked panel to a file and opening it twice, going Back to a page that another tab had
  changed, and storage that was full, which the page reports.
- Pasting far too much. 24,000 words with no line break took 48 s, but a bare text box took 28 s.

### Bugs, worst first

The nib is 4 mm and the line 120 mm, unless it says otherwise.

**7. Opening the oldest kept panel, and then pressing Undo, loses that panel.** Unlike the question
above, this needs no changed copies.

- Input: make and measure eleven different panels, so that the Panel menu has ten. Open the oldest.
  The page says "Undo brings back the panel before it", so press Undo. Then change a width, or reload.
- Right: the oldest is still in the menu. She only looked at it, made no new panel, and undid the
  look.
- Seen: after Undo the menu has nine panels, and the oldest isn't among them. Only Redo has it, and
  after the change or the reload it's gone for good, with no warning. Opening the newest kept panel
  in its place also leaves nine, and loses the oldest at once.

**8. With a fine nib, the guide puts a line's shortfall on the line above.**

- Input: a nib of 1 mm, a line of 30 mm and a line spacing of 8. قلم نون خط قلب are 14, 15, 12 and 12
  wide, so line 1 is full and line 2 is 5 short. Open the Guide tab.
- Right: "5 dots short" is by line 2. A line that can't reach the margin shows its shortfall.
- Seen: it's printed over line 1's last word, with line 1's baseline running through it, level with
  the number 1. "Centered, … spare" does the same. With the usual spacing of 12, a note is still
  nearer the baseline above than its own, at 1 mm and at 0.5 mm.

**9. An alternate that's named in Arabic script shows the wrong width.**

- Input: كان قلم, 9 and 15½ wide. Give كان an alternate named كاف مبسوطة that's 13½ wide, which fills
  the line.
- Right: its caption has "13½", as the table of millimeters does.
- Seen: on the panel and on the guide, the caption has "13" at its left end, then the name, and "½"
  at its right end. The width reads as 13.

**10. Ctrl+Z in a field can take back an earlier figure, and leave the latest.**

- Input: قلم is 12 wide, with a join from 3 to 9 long. Type 10 as its width and press Enter. Click
  Longest and press the up arrow, for 9¼. Press Ctrl+Z, and then Next word.
- Right: a width of 10 and a Longest of 9, as the Undo button would give.
- Seen: the focus jumps to Width, and the word is saved as 12 wide with a Longest of 9¼. Also, just
  after a width is entered for a guess, and Enter has gone on to the next word, Ctrl+Z does nothing.

**11. The up arrow can stick, on a figure that the plan doesn't have.**

- Input: a word is 12 wide. Type 11.75 and, without Enter, press the up arrow twice.
- Right: 12, and then 12¼, as it steps from any other typed figure.
- Seen: the field stays at 11.75 and the plan at 12. Leaving the field then saves 11¾.

### For the owner to decide

- **Should one end of a range move the other without a word?** Enter a Shortest of 5. Slip, and enter
  1 as Longest, then correct that to 10. Shortest is now 1, so stretches that she ruled out are
  permitted, and the page never said that it had changed.
- **Is the guide meant for fine nibs and close lines?** Its widths, form names and "≈" shrink with
  the nib, to type of 3 points at 1 mm. At a spacing of 8, each width is printed inside the blocks of
  the line below, where it can be taken for theirs.
- **Should "words to measure" skip a locked line?** Lock line 1 of a new panel. The button then goes
  to word 1 at every press, whose field is disabled. Measuring with Enter stops there too.
- **Should a lock take a line that she hasn't seen?** In bug 4's panel, type 20 as the first word's
  width and, without Enter, click the lock beside خط قلب. It locks نون alone, 18 short, which has
  just become line 2.
