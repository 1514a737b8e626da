# Reviews

## 2027-01-08, at fe84d7a

Four bugs, all in how an import reads a table. None was found in the verdicts, the rates or **Fewest attempts**.

**What I tried,** on the served page in Chromium:

- About 200 generated sheets, with ties, empty subgroups and fewest attempts from 1 to 11. The verdict, the small rainbows and the slider's rates all matched a model that I wrote separately.
- About 50 odd tables in the import dialog, and four downloads full of quotes, separators, formulas and line breaks, which all read back the same.
- Edits and pastes in a sorted grid, refused names, double clicks, Undo, Back, a reload, two tabs and full storage. I looked at pictures at 390 and 1,366 pixels.
- The fullest sheets, where a step takes under 2 s. A 3.9 MB table of 380,000 rows takes 11 s to read, and 5 s for a tick.

### Bugs, worst first

**1. Ditto marks make rows vanish, and can make a false "Full reversal".** Paste this with tabs between the cells. Give Successes and Attempts those roles, and set Notes to Ignore.

    Baker  Loaf  Successes  Attempts  Notes
    Al     Buns  80         100       gas
    Al     Rye   2          10        "
    Bo     Buns  5          10        "
    Bo     Rye   30         100       wood

- Right: 4 rows, Bo with 35 of 110, and "Partly reversed", as with "gas" for each `"`. README.md says that every row is accounted for, and that a bad cell in an ignored column does no harm. The marks could also be the quotes round one cell, so a warning or a refusal would do.
- Seen: "3 rows counted, 0 with no attempts, and 0 left out", with no warning. Bo's buns are gone, Bo has 30 of 100, and the page announces "Full reversal".
- With the marks in a Group, Bo's 5 of 10 is counted as Al's. In a table of 30 rows, one `"` and a later `tin 9"` left 7.
- A note of `"Best yet" said Jo`, also ignored, refuses the whole table: "Line 2: there's text after a cell's closing quote."
- I wrote these texts by hand, having no spreadsheet here to copy them from.

**2. One blank row turns 0 of 0 into a failure, and 0 of 1 into a success.** Import this, and change nothing.

    Baker,Loaf,Good,Baked
    Al,Buns,1,1
    Al,Rye,0,0
    Bo,Buns,0,1
    Bo,Rye,,

- Right: the last two columns start unset, as README.md says they do when "their 1s and 0s could be either", and as they do if the last row ends in `0,0`. As counts, Al has 1 of 1 and Bo has 0 of 1. SPEC.md says that an empty subgroup is never a failure.
- Seen: Good starts as a Group and Baked as the Outcome. Al's rye is 0 of 1, Bo's buns are 1 of 1, and "Bo did better overall".

**3. A heading such as "Failed?" has its failures counted as successes.** Import this, and change nothing.

    Baker,Loaf,Failed?
    Al,Buns,yes
    Al,Rye,yes
    Bo,Buns,no
    Bo,Rye,no

- Right: the last column starts unset, as README.md says it does "if the last heading has an English word for failures", and as it does for "Failed".
- Seen: it's imported at once. Al, who failed every loaf, has 2 of 2 and "did better overall".
- Counts headed `num_failures`, `#Wrong` or `Failed.` start as Attempts. So under `num_successes,num_failures`, 5 and 5 is 5 of 5, and not 5 of 10.

**4. An import can drop a label's first character.** Import `Pupil,Class,Successes,Attempts` with the row `Bo,'90s,1,3`.

- Right: the label is `'90s`. README.md lets a label change only in capitals and surrounding spaces.
- Seen: it's `90s`, though `'24` and `'Tis` are kept. No count changes.

### For the owner to decide

I saw each of these. README.md allows them all, but they could hurt a user.

- **One lucky loaf can still decide the verdict.** Al has 80 of 100 buns, 2 of 10 rye and 1 of 1 bagels, and Bo has 9 of 10, 30 of 100 and 9 of 10. With Fewest attempts at 2, it's "Partly reversed", though Bo did better "in 2 of the 2 subgroups". This is README.md's open question.
- **The starting roles can contradict plain headings.** Under `Baker,Loaf,Successes,Attempts,Rate`, Successes starts as a Group, Attempts as Successes and Rate as Attempts. So `9,10,90` imports as 10 of 90. Under `Failures,Attempts`, the failures start as Successes. Only the roles and the preview show it. Should such columns start unset?
- **A table of "pass" and "fail" with no headings loses its first record,** which is taken for the headings. One of "yes" and "no" is refused.
- **Rows called "Totals", "Overall" or "All" get no warning,** and are counted on top of the rows that they add up.
- **A space too many inside a name makes a second competitor** who looks just like the first, and so does a no-break space.
- **Clear all asks nothing, and is final after a reload.** Should the records that it or an import replaced be kept?
- **The order of ease can be backwards.** If Al has 9 of 10 buns and 7 of 10 rye, and Bo has only 1 of 10 buns, rye is called the easiest.
- **Typing a number that's refused can change the verdict.** In Kidney stones, typing 1001 for Fewest attempts passes through 100, and leaves "Too few to tell". The field does say that 100 is in use.

## 2027-01-09, at e32b3a2

Three small bugs, all in how the page is displayed. I found no wrong verdict or rate, and no panic. The code hasn't changed since the review above, so its four bugs are still open, and are worse than these.

**What I tried,** on the released page in Chromium, looking where that review didn't:

- 3,200 random steps that mixed edits, column changes, Undo, Redo, choices, the slider and visits to another set. After each, the verdict, the table of counts, the slider's rates and the grid matched a model that I wrote separately.
- Copying and pasting in the grid through the browser's clipboard, with blocks that don't fit or have bad cells, and with a picture beside the text, as a spreadsheet can copy. Edits that were interrupted by a click, a sort or a scroll.
- About 40 more odd files, including other encodings and line endings, one cut short, one dropped on the dialog, one changed and opened again, and one of 2,000 columns, which takes 2 s. Eight downloads with odd headings all read back the same.
- A touch screen, dark mode, high contrast, long names and Arabic names. The touch screen and high contrast were Chromium's emulation, and not real devices.

### Bugs, worst first

**1. On a touch screen, the table of counts cuts off an overall count.** Import this at 390 pixels wide, with touch on.

    Baker,Loaf,Successes,Attempts
    Al,Buns,12345,23456
    Bo,Buns,12345,23456

- Right: Al's Overall reads "12,345 of 23,456". README.md says that the table shows every count in full.
- Seen: it reads "12,345 of 23,4…". The same happens with "999,999,999 of 1,000,000,000", and on a tablet of 1,024 pixels with 12 competitors. With a mouse at 390 pixels nothing is cut, and the five examples are never cut.

**2. In high contrast, the chosen column's name can't be seen.** Open Bake-off with forced colors on, as Windows' contrast themes have them.

- Right: the chosen **Split by** button reads "Loaf", over "10 pairs reverse".
- Seen: "Loaf" is white on white, so the button shows only "10 pairs reverse". In a dark theme it's black on nearly black. The other buttons can be read.

**3. A name in Arabic splits the counts under the headline.** Import the rows `علي,Buns,80,100`, `علي,Rye,2,10`, `سارة,Buns,9,10` and `سارة,Rye,30,100`, under the headings of bug 1.

- Right: each name is followed by its counts, as in "Al: 82 of 110. Bo: 39 of 110."
- Seen: the successes jump to the far side of the name. From left to right, the line reads "82 :NAME of 110. 39 :NAME of 110." The headline and the lists are right.

### For the owner to decide

I saw each of these. README.md rules none of them out, but they could hurt a user.

- **A reversal in one shared subgroup can push aside one in every subgroup.** Al has 80 of 100 buns and 2 of 10 rye, and Bo has 9 of 10 and 30 of 100, which is the classic paradox. Add Cy, with just 1 of 4 rye, and the headline is about Al and Cy, "for the only loaf that both tried". Columns do it too. Leave Cy out, and put a Day column before Loaf, with Al's buns on Monday and the rest on Tuesday, and the page opens on Day. Should more shared subgroups win between two full reversals?
- **Tab and then Enter removes the record that was just edited.** In Kidney stones, click 87, type 90, and press Tab and Enter, as in a spreadsheet. Tab has moved to Remove, so the record goes, with no message. Undo brings it back.
- **Ditto marks swallow rows in the grid too,** so mend this with the earlier review's bug 1. Paste `A x 1 2`, `B " 3 4` and `C " 5 6`, with tabs, over the first row of Kidney stones. It says "Changed 8 cells". B gets C's 5 of 6, and the text between the marks for a label.
- **Long names can't be told apart in the table of counts.** On a phone, or at 1,366 pixels with nine competitors, "Mathematics paper 1", 2 and 3 all read "Mathematics …", with no tooltip. Competitors' names are cut there too.
- **The note under the slider rounds to 100% and 0%.** If Al has 900 of 999 buns and 0 of 1 rye, and Bo has 4 of 4 and 300 of 996, buns "made up 100% of the attempts for Al, and 0% for Bo". That reads as if they shared nothing, under a headline about "every loaf".
- **A label that's written once for several rows, as merged cells are, gets no warning.** The rows under it go to "(blank)". With the loaf only on Al's rows, the classic paradox above imports as "Nothing shared".
- **Typing the next name joins it to the last.** After **Add record**, the cursor is at the end of the name that was kept. Typing "Al" after a record for "Open" makes a competitor called "OpenAl". The other fields are replaced when Tab reaches them.
- **Escape closes the import dialog at once,** and what was pasted or mended there is gone.
