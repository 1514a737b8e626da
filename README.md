# The Reversing Rainbow

A web page about Simpson's paradox: one baker has the best success rate overall, yet her rival does better with every kind of loaf.

The page tries each grouping column of a set of records, and each pair of competitors, and shows the strongest reversal that it finds. The overall ranking is one big rainbow, with the best rate outermost, and each subgroup has a small one. **Even out the mix**, or the slider under it, gradually gives everyone the same mix of tasks, and the stripes cross in midair.

There are five examples, all of which can be edited. Under **My records**, type in your own, or import them from a spreadsheet or a CSV file, and say what each column is. They're saved in the browser, and sent nowhere.

    stet run --watch    # serves it at http://127.0.0.1:8080
    stet test           # needs Node 22.15 or later, and Chromium
    stet prove
    stet release        # writes the site to site/dist

It's written in Stet, whose pages are experimental. It has only been tried in Chromium.

## The rules

1. Subgroup successes and attempts add up exactly to the overall counts. A record with no label is counted in a subgroup called "(blank)".
2. A full reversal is announced only when one competitor is strictly ahead overall, and strictly behind in every subgroup that both tried. They have to share at least one with enough attempts, and a tie doesn't oppose.
3. An empty subgroup is unknown. It has no rate and no place in a ranking, and it's never treated as a failure.
4. With nothing chosen, no full reversal has more shared subgroups with enough attempts than the one in the headline.

Where the brief is silent, the page does this:

- Where full reversals have equally many such subgroups, the page opens on the column in which the most pairs reverse, or else the first. In a column, it shows the pair with the widest overall lead.
- The same mix is everyone's attempts pooled, over the subgroups that all of them tried. The page says what that leaves out, and turns the slider off if nothing is left. Someone with no attempts at all has no stripe, and doesn't count as one of "all". **Only these two** makes the mix from just the pair's records.
- A subgroup's ease is the plain average of the rates of the competitors shown who tried it. The small rainbows, the bars and their key go from the easiest to the hardest. Equal averages are in the order in which they first appear in the records, and a subgroup that nobody tried is the last small rainbow.
- Stripes show order, and not the size of a lead. Only the big rainbow's feet carry data: the ranking as recorded on the left, and at the slider's mix on the right. Equal rates share a place in the lists, and lie side by side. Partway along the slider, stripes that are passing each other overlap by up to a third, and then change sides. So both show down to the cloud, and they cross above it.
- A ranking's rates have the fewest decimals, from one to six, with which different rates look different and none reads as 100% or 0% unless it's exactly that. Where six aren't enough, such a rate reads ">99.999999%" or "<0.000001%".
- A share of the mix, in the bars or the note under the slider, is a whole percentage, unless that would falsely read 100% or 0%. Then it has the fewest decimals that don't, up to six, and past that it reads as such a rate does.
- The table of counts scrolls sideways if it has to, to make room for its counts and "unknown (0 tried)". Limits says what can still be cut short.
- Names and labels that differ only in capitals or surrounding spaces take the spelling that's already there.
- A sheet holds up to 12 competitors, 6 grouping columns and 1,000 records, each of up to a billion attempts.
- A count may have commas between its thousands in the form, the grid and an import.
- In the grid, Tab and Enter never remove a record. Click its **Remove** button, or go to that cell with the arrow keys and press **F2**.
- A chosen column stays chosen when it's renamed in this tab, and when that's undone or redone. If another tab renames it, the page chooses again.
- A change is refused if another tab has changed the records since they were shown.

## Pasting

**Lines of pasted text are never joined into one row without the page saying so.** Two ditto marks (`"`) can't be told from the quotes round one cell, so there's one rule for any quoted cell that runs over more than one line, in any column.

- An import's preview warns of it, and gives the first such row. The import is still allowed.
- The grid has no preview, so it refuses the paste, says why, and changes nothing.
- In the form, or a cell that's being edited, the browser joins any other lines that are pasted, and the page says so.

## Too few attempts

**Fewest attempts**, beside **Split by**, keeps 1 of 1 from taking first place. A competitor's result in a subgroup is *thin* if it has some attempts, but fewer than that. Overall results are never thin. This is no test of significance: a lead with enough attempts may still be luck.

These always hold:

1. With the field at 1, nothing is thin, and every answer is as it would be without the field.
2. The field never changes a record or an overall rate.
3. A small rainbow never gives a thin result a rate or a place.
4. A subgroup that's set aside can still stop a full reversal. If the rival did better in all those with enough attempts, but not in one that's set aside, the verdict is "Partly reversed", and the line under the headline says why.

In detail:

- In a small rainbow, a thin result keeps its counts, and has a dotted stripe and "too few" for its rate. Thin results come after the ranked ones and before the unknown, in the records' order.
- A subgroup that the pair both tried is set aside if either is thin there, and its remark says so. It's no evidence of a reversal, and isn't counted in "2 of the 3 subgroups" or as a tie. One that either never tried is unknown, and not set aside.
- The line under the headline says how many were set aside, and a headline about the rest says that it means those with enough attempts.
- If one is ahead overall, and they share subgroups but all are set aside, the verdict is "Too few to tell". The search ranks that just above "Nothing shared".
- The search and the **Split by** buttons follow the field at each key. For a given column and pair, it doesn't change the big rainbow, its lists, the slider, the order of ease or the table of counts.
- The field takes a whole number from 1 to 1,000, with or without the comma. For anything else it says so, and which number the page is still using.
- It starts at 1, and goes back to 1 on a reload, an import, or opening another set of records. **Choose for me** leaves it alone, and it's no step of Undo.

## Importing

The teacher says how a table is read, and sees the result first. Nothing changes until **Look for a reversal**, which replaces the records as one step of Undo, and forgets what was chosen on the page. Undo brings the records back until you reload or change them in another tab.

These always hold:

1. Every row that's read is counted once, has no attempts, or is left out, and those numbers add up to all the rows. Each competitor's imported counts are exactly the sum of their counted rows, and are what the preview showed.
2. A row that's not tried, or has blank counts, never counts as a failure.
3. A file from **Download** imports as the same records.

**The text**

- The first row has the headings. It's taken for a record, and the import is refused, if a column of counts or outcomes is headed by a number, if Attempts or Outcome has no heading, or if Outcome is headed by a yes or no.
- If the headings have a tab outside quotes, tabs separate the cells. Otherwise the separator is guessed from the first rows.
- A line with nothing in its cells isn't a row, though it has a row number, as in a spreadsheet. A column with no heading and no values is dropped.
- A row is refused if it stops short of a column that's read, or has a value beyond the last heading.

**Roles**

- An import needs one Competitor, one to six Groups, and exactly one of these: Successes and Attempts, Successes and Failures, Outcome, or Outcome and How many. The columns can be in any order, and the rest are set to Ignore.
- The roles start as the competitor, the groups, and then either successes and attempts or an outcome. Nothing is imported while a column is unset.
- The last columns start unset if their 1s and 0s could be either. A row of blank counts settles nothing about that.
- They also start unset if the last heading has a common English word for failures, whatever punctuation, digits or underscores touch it. The exception is a heading for both, such as "Hits and misses", which starts with a word for successes and then "and", "or", "+" or "&".
- The guess follows the text until the teacher makes a choice. From then on the roles, marks and ticks stay as they are, for as long as the headings do.

**Outcomes and counts**

- Each of an Outcome's values is marked as a success, a failure or not tried. Yes, y, true and 1 start as successes, no, n, false and 0 as failures, and a blank as not tried. There can be 20 values, counting the blank, and those that are only in left-out rows aren't listed.
- A row that's not tried, or whose counts are all blank, is 0 of 0, and its competitor and labels still appear. Its How many isn't read. One blank count beside a filled one is refused. Any row of 0 of 0 is said to have no attempts.

**Leaving rows out**

- A row with an unticked competitor or label is left out, and a bad count or outcome in it, or in an ignored column, does no harm. A stray quote matters wherever it is. A value that's new to the text starts ticked.
- A ticked name or label with the whole word "total" or "subtotal" gets a warning, and is allowed.
- In every list, values that differ only in capitals or surrounding spaces are one.
- A list of over 40 values is in pages, with a search. **Tick all** and **Untick all** cover the whole column, whatever is shown. Labels aren't listed while there are over six Groups.

**Records**

- The sheet's limits apply to what's imported, and not to the text. Rows with the same competitor and labels, however they're capitalized, become one record if they're outcomes, or if there would otherwise be over 1,000 records. Other rows stay one record each.

## Limits

**Importing and pasting**

- The starting roles are a guess, so check them. "Admitted, Rejected" and "Failures, Attempts" both start as successes and attempts. So can "Attempts, Rate", where a column of percentages comes last. A row with one blank count can make 1s and 0s start as an outcome.
- Ditto marks aren't read as "the same as above", so replace them with what they stand for. If you import in spite of the warning, rows are lost, and one can get another's counts. Two on the same line join cells and not lines, and get no warning.
- A cell such as `"Best yet" said Jo`, or a quote that's never closed, has the whole import refused, even in an ignored column.
- A label of two lines can be imported, with the warning about ditto marks, but can't be pasted into the grid.
- A table of "pass" and "fail" with no headings loses its first record, which is taken for them.
- Rows called "Totals", "Overall" or "All" get no warning, and are counted on top of the rows that they add up.
- A label that's written once for several rows, as in merged cells, counts only for the first. The rest go to "(blank)", with no warning.
- An import can drop an apostrophe from the start of a label, so `'90s` becomes `90s`.
- A table with a column for each topic still has to be reshaped, to have a row for each.
- A file can be up to 5 MB. With 30,000 rows, a choice or a keystroke in the import dialog takes from a tenth of a second to about two.
- Escape closes the import dialog at once, and what was pasted or mended there is gone.

**Records**

- An extra space or a no-break space inside a name makes a second competitor, who looks just like the first.
- **Add record** leaves the cursor at the end of the name that it keeps, so typing the next name joins the two.
- **Clear all** asks nothing. Undo ends at a reload, so that or an import is then final.
- A browser that's killed can lose its last minute of saves.

**Reading the page**

- No test of significance is made, and **Fewest attempts** isn't one, so a lead in a small subgroup may be luck.
- Typing a number that **Fewest attempts** refuses, such as 1001, leaves the last one that it took, 100, in use. That can change the verdict.
- The order of ease can mislead when different competitors tried different subgroups. One that only the strongest tried can look easy, even if they found it their hardest.
- The table of counts cuts long names short, so similar ones can look the same. On a touch screen it can also cut off a long overall count.
- A name that's written from right to left, as in Arabic, jumbles the counts under the headline.
- In high contrast, the name on the chosen **Split by** button can't be seen.

## What's proved

These hold for all records, and every choice of column, pair and fewest attempts. They share three gaps:

- They cover the answers that the page works out. Putting those on the screen is only tested, and so is any wording that isn't quoted here.
- They start from the records, or from a table that's already split into rows and cells. Reading text, saving and Undo are only tested.
- They don't rule out the page stopping with an error.

**The verdict**

- "Full reversal" is true of the records, by rule 2, for the two competitors and the column that its headline names. It's also true with nothing set aside, so **Fewest attempts** never makes one (wording.stet, reversal.stet).
- If no column or pair is chosen, a full reversal in any column is announced. The same goes once all that was chosen has gone from the records (study.stet, survey.stet).
- With no pair chosen, no full reversal has more shared subgroups with enough attempts than the one in the headline. That's among all the columns, or in the chosen one (study.stet, duel.stet).
- A chosen column or pair is the one that's shown, as long as it's in the records. A chosen pair get "Full reversal" exactly when they reverse in the column that's shown. With no pair chosen, it's announced exactly when any pair there do (study.stet).
- Every other verdict is true of the pair and the column that are shown. So are the numbers of subgroups that are shared, set aside, reversed and tied (duel.stet).
- A subgroup is highlighted as reversed exactly when it opposes the pair's overall order, and both have enough attempts there (wording.stet).
- With **Fewest attempts** at 1, no subgroup is set aside. That the rest of the page is then as it would be without the field is only tested (duel.stet).
- A column's button only says "Full reversal" if the column has one, and its count of the pairs that reverse is right (wording.stet, survey.stet).
- Rates are compared exactly, and a comparison is unknown exactly when one side has no attempts (tally.stet, rate.stet).

**The counts**

- Each competitor's subgroup counts add up to their overall counts. Each count is the total of just the records that belong there, whatever **Fewest attempts** is, and a blank label counts in "(blank)" (split.stet, study.stet).
- Each competitor and subgroup in the records is listed once, and no others are. **Only these two** lists just the pair, and changes none of their counts (split.stet, study.stet).

**The mix**

- In the same mix, a subgroup that everyone tried weighs as much as all their attempts there, and any other weighs nothing. A rate on that mix is the exact weighted average, and the slider moves to it in a straight line from the recorded rate (mix.stet, study.stet).
- The same mix is possible exactly when there's a subgroup that everyone tried. Then everyone with attempts has a rate on it, and a fully reversed pair have swapped places (study.stet).
- When the page says how far along the slider the rival passes the leader, that's the first step at which the rival is ahead. There's always such a step if a fully reversed pair can have the same mix (study.stet).
- A share of the mix reads as 100% or 0% just when its exact fraction is that. Working out the fraction, and how many decimals it gets, are only tested (rate.stet).

**The rankings**

- A ranking lists everyone once, with the best first. A place is one more than the number of higher rates. Someone whose rate is unknown comes last, and has no place. That they read "unknown" is only tested (ranking.stet).
- In a small rainbow, a thin result has no place, takes no place from anyone else, and reads "too few". It comes after the ranked and before the unknown. That Overall is never thin is only tested (ranking.stet).
- A rate in a ranking reads as 100% or 0% only if it's exactly that. Otherwise the percentage that's printed is only tested (ranking.stet, rate.stet).
- At each foot of the big rainbow, the stripes' order has everyone with a known rate once, and never puts a higher rate inside a lower one. It uses the same exact rates as the list beside it (arcs.stet).
- The order of ease has each subgroup that somebody tried once, and never puts a lower average before a higher one. So if the same competitors tried two subgroups, and each did better at the first, the first is the easier. Where equal and untried subgroups go is only tested (ease.stet).

**Changes to the records** (sheet.stet)

- Adding or editing records changes nothing if it's refused. If it's accepted, they have the counts that were given, and the other records are left alone. Once they've been read, their names and labels can change only in capitals, surrounding spaces and how an accent was typed. That "Al" and "al" become one competitor is only tested.
- An edit names the record as it was seen, and never overwrites one that differs. That the grid names what the teacher saw is only tested.
- Records that are up to date, have a label for each column, and are within the limits on records and attempts, can only be refused for a missing name or too many competitors. That they're accepted otherwise is only tested.
- Removing a record removes just that one. Adding, renaming or removing a column changes no count, no competitor and no other column's labels.
- No two records have the same id, and no two columns have exactly the same name. Every record has one label for each column, and a sheet keeps within its limits on columns, records and attempts.

**An import that's accepted**

It's proved that the table's rows are counted as the roles, marks and ticks say. It isn't proved that those are the rows that were pasted, or that the starting roles are right, and Limits has cases where they aren't. So check the roles, and the preview's warnings and number of rows. Reading a cell's number, recording a mark or a tick, and accepting a good table are also only tested.

- It has one Competitor, one to six Groups and no unset column. Each column of counts or outcomes is read as its role says (roles.stet).
- A row is left out exactly when its competitor or one of its labels is unticked (choices.stet).
- The numbers of rows that are counted, have no attempts and are left out are each right, and add up to all the rows that were read (importing.stet).
- Each competitor's imported counts are exactly the sum of their rows that aren't left out. That each row ends up in the right subgroup is only tested (importing.stet, row_counts.stet).
- A row that's not tried, or whose counts are all blank, has no attempts, and so no failures. A blank outcome is not tried until it's marked otherwise (importing.stet, choices.stet).

## What's checked as the page runs

- A saved sheet is set aside when it's read, and the page says so, if it breaks the rules above on ids, columns and limits, or has more successes than attempts.
- The limit of 12 competitors, and that each has a name, are checked whenever records are added or edited.
- Each save checks that the tab was showing the newest records. Two tabs that save within a few milliseconds can still lose one change, since a browser has no lock on its storage.

## What's only tested

- The words of the other verdicts, the line of counts under a headline, the remark on a subgroup that's set aside, and that the page picks the strongest verdict when there's no full reversal. model.tests compares these with a slow model, on generated records and choices.
- What **Fewest attempts** takes, and when it goes back to 1.
- Which of several equally strong verdicts is shown, the marks for shared places, the colors, the rounding and the rest of the wording.
- The stripes' curves, which use floats. arcs.tests compares their feet and crossings with the two lists, on generated records whose rates can be too close for a float to tell apart. It also measures how much of each stripe shows at the right cloud, and that each crossing is above the clouds.
- Which spelling a name takes, when a name or a new heading is refused, reading typed counts, reading and writing CSV, saving and Undo, and that a choice follows a renamed column.
- That pasted lines are never joined unseen. pasting.tests tries generated tables with quotes anywhere, and each column of the grid.
- An import's starting roles and marks, its lists, warnings and refusals, when its rows are pooled, and that a download reads back. import_model.tests compares the records with a slow model's, on generated tables and choices. The preview is drawn from the very sheet that's then imported, and page tests read back both.
- Which keys remove a record. removing.tests tries runs of Tab and Enter from each column.
- The views: what the form, the grid and the controls pass to the rules, and everything that's drawn. Page tests read back the rankings, stripes, bars and tables, and compare them with answers that were worked out separately.

The three real examples were typed in without their sources to hand, so check them against those before you quote them.

## The code

It's all in site/src.

| | |
|-|-|
| The rules | tally, rate, sheet, refusal, split, duel, reversal, survey, mix, ranking |
| What's shown, as plain values | study, ease, shares, lanes, arcs, wording |
| Records in and out | sheet_csv, pasting, examples, notebook |
| Reading a table | cells, roles, guess, choices, ticks, importing, row_counts |
| Views | app, stage, big_rainbow, board, chooser, fewest_field, subgroups, ledger, records, record_form, record_grid, columns_dialog, import_dialog, import_choices, import_ticks, import_preview |

The page uses Stet's look, data table, grid and pagination, undo, combobox, dialogs, toasts, tooltips, uploads and icons. It leaves widgets/tabs, because each set of records has an address and so is a link. An import's ticks are plain checkboxes and not a MultiSelect, which would draw a chip for each of thousands of ticked values. Its roles are cards and not a data table, since they're fields to fill in, and several fit across a phone.
