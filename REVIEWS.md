# Reviews

## 2027-01-08, at fe84d7a

Four bugs, all in how an import reads a table. None was found in the verdicts, the rates or **Fewest attempts**.

**What I tried,** on the served page in Chromium:

- About 200 generated sheets, with ties, empty subgroups and fewest attempts from 1 to 11. The verdict, the small rainbows and the slider's rates all matched a model that I wrote separately.
- About 50 odd tables in the import dialog, and four downloads full of quotes, separators, formulas and line breaks, which all read back the same.
- Edits and pastes in a sorted grid, refused names, double clicks, Undo, Back, a reload, two tabs and full storage. I looked at pictures at 390 and 1,366 pixels.
- The fullest sheets, where a step takes under 2 s. A 3.9 MB table of 380,000 rows takes 11 s to read, and 5 s for a tick.

### Bugs, worst first

**1. Ditto marks make rows vanish, and can make a false "Full reversal".** Paste this with tabs between the cells. Give Successes and Attempts those roles, and set Notes to Ignore.

    Baker  Loaf  Successes  Attempts  Notes
    Al     Buns  80         100       gas
    Al     Rye   2          10        "
    Bo     Buns  5          10        "
    Bo     Rye   30         100       wood

- Right: 4 rows, Bo with 35 of 110, and "Partly reversed", as with "gas" for each `"`. README.md says that every row is accounted for, and that a bad cell in an ignored column does no harm. The marks could also be the quotes round one cell, so a warning or a refusal would do.
- Seen: "3 rows counted, 0 with no attempts, and 0 left out", with no warning. Bo's buns are gone, Bo has 30 of 100, and the page announces "Full reversal".
- With the marks in a Group, Bo's 5 of 10 is counted as Al's. In a table of 30 rows, one `"` and a later `tin 9"` left 7.
- A note of `"Best yet" said Jo`, also ignored, refuses the whole table: "Line 2: there's text after a cell's closing quote."
- I wrote these texts by hand, having no spreadsheet here to copy them from.

**2. One blank row turns 0 of 0 into a failure, and 0 of 1 into a success.** Import this, and change nothing.

    Baker,Loaf,Good,Baked
    Al,Buns,1,1
    Al,Rye,0,0
    Bo,Buns,0,1
    Bo,Rye,,

- Right: the last two columns start unset, as README.md says they do when "their 1s and 0s could be either", and as they do if the last row ends in `0,0`. As counts, Al has 1 of 1 and Bo has 0 of 1. SPEC.md says that an empty subgroup is never a failure.
- Seen: Good starts as a Group and Baked as the Outcome. Al's rye is 0 of 1, Bo's buns are 1 of 1, and "Bo did better overall".

**3. A heading such as "Failed?" has its failures counted as successes.** Import this, and change nothing.

    Baker,Loaf,Failed?
    Al,Buns,yes
    Al,Rye,yes
    Bo,Buns,no
    Bo,Rye,no

- Right: the last column starts unset, as README.md says it does "if the last heading has an English word for failures", and as it does for "Failed".
- Seen: it's imported at once. Al, who failed every loaf, has 2 of 2 and "did better overall".
- Counts headed `num_failures`, `#Wrong` or `Failed.` start as Attempts. So under `num_successes,num_failures`, 5 and 5 is 5 of 5, and not 5 of 10.

**4. An import can drop a label's first character.** Import `Pupil,Class,Successes,Attempts` with the row `Bo,'90s,1,3`.

- Right: the label is `'90s`. README.md lets a label change only in capitals and surrounding spaces.
- Seen: it's `90s`, though `'24` and `'Tis` are kept. No count changes.

### For the owner to decide

I saw each of these. README.md allows them all, but they could hurt a user.

- **One lucky loaf can still decide the verdict.** Al has 80 of 100 buns, 2 of 10 rye and 1 of 1 bagels, and Bo has 9 of 10, 30 of 100 and 9 of 10. With Fewest attempts at 2, it's "Partly reversed", though Bo did better "in 2 of the 2 subgroups". This is README.md's open question.
- **The starting roles can contradict plain headings.** Under `Baker,Loaf,Successes,Attempts,Rate`, Successes starts as a Group, Attempts as Successes and Rate as Attempts. So `9,10,90` imports as 10 of 90. Under `Failures,Attempts`, the failures start as Successes. Only the roles and the preview show it. Should such columns start unset?
- **A table of "pass" and "fail" with no headings loses its first record,** which is taken for the headings. One of "yes" and "no" is refused.
- **Rows called "Totals", "Overall" or "All" get no warning,** and are counted on top of the rows that they add up.
- **A space too many inside a name makes a second competitor** who looks just like the first, and so does a no-break space.
- **Clear all asks nothing, and is final after a reload.** Should the records that it or an import replaced be kept?
- **The order of ease can be backwards.** If Al has 9 of 10 buns and 7 of 10 rye, and Bo has only 1 of 10 buns, rye is called the easiest.
- **Typing a number that's refused can change the verdict.** In Kidney stones, typing 1001 for Fewest attempts passes through 100, and leaves "Too few to tell". The field does say that 100 is in use.
