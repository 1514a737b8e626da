# The Reversing Rainbow

This is a web page for teaching Simpson's paradox: one baker has the better success rate overall, yet her rival does better with every kind of loaf.

You give the page records of successes and attempts. A **competitor** is anyone or anything that's being compared, such as a baker or a treatment. A **subgroup** is one kind of task, such as buns or rye, and comes from a grouping column such as Loaf. A **full reversal** is when one competitor does better overall, yet another does better in every subgroup that both tried. It can happen when they had different mixes of easy and hard tasks.

The page looks for a reversal in every grouping column and every pair of competitors. It draws the overall ranking as a big rainbow, with the best rate outermost, and each subgroup's ranking as a small one. A slider gradually gives everyone the same mix of tasks, and the stripes cross in midair.

## Try it

You need Stet, and Node 22.15 or later. Run `stet run --watch` in this folder, and open http://127.0.0.1:8080. The page opens on the first of five examples, all of which can be edited. To use records of your own:

1. Press **My records**, and then **Import**.
2. Paste this table into the box.

```
Baker,Loaf,Successes,Attempts
Al,Buns,80,100
Al,Rye,2,10
Bo,Buns,9,10
Bo,Rye,30,100
```

3. Check that the preview gives Al 82 of 110 and Bo 39 of 110, and press **Look for a reversal**.

The page says "Full reversal", over the headline "Al did better overall, yet Bo did better for every loaf." Both lists beside the big rainbow have Al first with 74.5%, and Bo second with 35.5%. Al is ahead because Al baked mostly buns, which are easier.

4. Press **Even out the mix**, or drag the slider all the way to the right.

Bo passes Al when the slider is 80% of the way along, and their stripes cross. At the end, each baker is scored on half buns and half rye, and the list headed "On the same mix" has Bo first with 60.0%, and Al second with 50.0%. The headline and the list headed "As recorded" still describe the records as they are.

You can also type records in one at a time, or open a CSV file. They're saved in your browser, and sent nowhere.

## How far you can trust it

Stet's prover has checked, for all possible records, that the counts add up, that each verdict is true of the records, and that the page, left to choose, finds a full reversal if there is one. It has also proved the order of the rankings, the rates on the same mix, and that an import's totals are the sums of its rows.

Reading pasted text, guessing what each column is, saving, Undo, most of the wording and everything that's drawn are only tested. So check an import's preview, and read [Limits](#limits) before a lesson. [What's proved, in detail](#whats-proved-in-detail) has the rest. Stet's pages are experimental, and this one has only been tried in Chromium.

## Rules that must always hold

**Fewest attempts** is a field that keeps 1 of 1 from taking first place. A competitor's result in a subgroup is *thin* if it has some attempts, but fewer than that. A subgroup that a pair both tried is *set aside* if either is thin there.

1. Subgroup successes and attempts add up exactly to the overall counts. A record with no label is counted in a subgroup called "(blank)".
2. Nothing that wasn't tried counts as a failure. An empty subgroup is unknown, and has no rate or place. An imported row that's not tried, or has blank counts, is 0 of 0.
3. A full reversal is announced only when one competitor is strictly ahead overall, and strictly behind in every subgroup that both tried. At least one of those must have enough attempts. A tie stops a full reversal, and so can a subgroup that's set aside.
4. With nothing chosen, no full reversal has more shared subgroups with enough attempts than the one in the headline.
5. A small rainbow never gives a thin result a rate or a place. Overall results are never thin, and at 1 nothing is.
6. **Fewest attempts** never changes a record or an overall rate. For a given column and pair, it doesn't change the big rainbow, its lists, the slider, the order of ease or the table of counts.
7. Every row that an import reads is counted once, has no attempts, or is left out, and those numbers add up to all the rows. Each competitor's imported counts are exactly the sum of their counted rows, and are what the preview showed.
8. Lines of pasted text are never joined into one row without the page saying so.
9. A file from **Download** imports as the same records.

## Other rules

### The headline

- The page shows the strongest verdict that it finds. From strongest to weakest, they're "Full reversal", "Partly reversed", "No reversal", "Level overall", "Too few to tell", "Nothing shared" and "Unknown".
- Among equal verdicts, full reversals go by rule 4. After that, the page takes the column in which the most pairs reverse fully, or else the first. Within a column it takes the partial reversal with the most reversed subgroups, and then the pair with the widest overall lead.
- A chosen column stays chosen when it's renamed in this tab, even by Undo or Redo. If another tab renames it, the page chooses again.

### Too few attempts

- **Fewest attempts** takes a whole number from 1 to 1,000, and the search and the **Split by** buttons follow it at each key. For anything else, it says which number is still in use. It goes back to 1 on a reload, an import, or opening another set of records, but not on Undo or **Choose for me**.
- A thin result keeps its counts, and has a dotted stripe and "too few" for its rate. Thin results come after the ranked ones and before the unknown, in the records' order.
- A subgroup that's set aside isn't counted in "2 of the 3 subgroups" or as a tie. Its remark says so, the line under the headline says how many there are, and a headline about the rest says that it means those with enough attempts.
- If the rival won all the rest, but not one that's set aside, the verdict is "Partly reversed", and the line under the headline says why. If one is ahead overall and every shared subgroup is set aside, it's "Too few to tell".

### The rainbows and the slider

- The same mix is everyone's attempts pooled, over the subgroups that all of them tried. The page says what that leaves out, and turns the slider off if nothing is left. Someone with no attempts at all has no stripe, and isn't one of "all". **Only these two** makes the mix from just the pair's records.
- Stripes show order, and not the size of a lead. The big rainbow's left foot has the ranking as recorded, and its right foot has it at the slider's mix. Equal rates share a place, and lie side by side. Stripes that are passing overlap by up to a third, so both show down to the cloud, and cross above it.
- The small rainbows, the bars and their key go from the easiest subgroup to the hardest, by the plain average of the rates of the competitors shown who tried it. Equal ones keep the records' order, and one that nobody tried is the last small rainbow.
- No percentage reads 100% or 0% unless it's exactly that. A share of the mix is a whole number, and a ranking's rates have one decimal. They get more decimals, up to six, to avoid a false 100% or 0%, or to tell a ranking's rates apart. If six would still give a false one, it reads ">99.999999%" or "<0.000001%".
- The table of counts scrolls sideways to make room for its counts.

### Records

- A set of records holds up to 12 competitors, 6 grouping columns and 1,000 records, each of up to a billion attempts.
- Names and values that differ only in capitals or surrounding spaces are one, and take the spelling that's already there. Any number that's typed or imported may have commas between its thousands.
- In the grid, Tab and Enter never remove a record. Click its **Remove** button, or go to that cell with the arrow keys and press **F2**. In the **Columns** dialog, Enter on a Remove button does remove the column.
- A change is refused if another tab has changed the records since they were shown.
- Two ditto marks (`"`) can't be told from the quotes round one cell. So if a quoted cell runs over more than one line, an import is allowed with a warning that gives the first such row, and the grid refuses the paste. In the form, or a cell that's being edited, the browser joins any other lines that are pasted, and the page says so.
- A download puts an apostrophe before a name or a label that a spreadsheet would take for a formula.

### Importing

- Nothing changes until **Look for a reversal**, which replaces the records as one step of Undo, and forgets what was chosen on the page. Undo works until you reload, or change the records in another tab.
- A file can have up to 5,000,000 bytes. If the headings have a tab outside quotes, tabs separate the cells. Otherwise the separator is guessed.
- The first row has the headings. It's taken for a record, and the import is refused, if a column of counts or outcomes is headed by a number, if Attempts or Outcome has no heading, or if Outcome is headed by a yes or no.
- A blank line isn't a row, though it has a row number. A column with no heading and no values is dropped. A row is refused if it stops short of a column that's read, has a value beyond the last heading, or has one blank count beside a filled one.
- Every column needs a role, and they can be in any order. There must be one Competitor, one to six Groups, and exactly one of these: Successes and Attempts, Successes and Failures, Outcome, or Outcome and How many. Set the rest to Ignore.
- The roles start as the competitor, the groups, and then either successes and attempts or an outcome. That guess follows the text until you make a choice. From then on, your roles, marks and ticks last as long as the headings do.
- The last columns start unset if their 1s and 0s could be either, which a row of blank counts doesn't settle. They also do if the last heading has a common English word for failures, whatever touches it, as in "num_failures" or "Pass/Fail". The exception is a heading such as "Hits and misses", which starts with a word for successes and then "and", "or", "+" or "&".
- An Outcome can have 20 values, counting the blank, and each is marked as a success, a failure or not tried. Yes, y, true and 1 start as successes, no, n, false and 0 as failures, and a blank as not tried.
- A row of 0 of 0 is said to have no attempts, and its competitor and labels still appear. How many isn't read in a row that's not tried.
- Unticking a competitor or a label leaves its rows out, and a value that's new to the text starts ticked. A bad count or outcome does no harm in a left-out row or an ignored column, and outcomes that are only in left-out rows aren't listed. A ticked value with the whole word "total" or "subtotal" gets a warning.
- A list of over 40 values has pages and a search, but **Tick all** and **Untick all** cover the whole column. Labels aren't listed while there are over six Groups.
- The limits on records apply to what's imported, and not to the text. Rows with the same competitor and labels become one record if they're outcomes, or if there would otherwise be over 1,000 records.

## Limits

**Reading the page**

- No test of significance is made, and **Fewest attempts** isn't one, so a lead may be luck.
- Typing 1001 in **Fewest attempts** leaves the last number that it took, 100, in use. That can change the verdict.
- The order of ease can mislead when different competitors tried different subgroups. One that only the strongest tried can look easy.
- The table of counts cuts long names short, so similar ones can look the same. On a touch screen it can also cut off a long overall count.
- A name that's written from right to left jumbles the counts under the headline. In high contrast, the name on the chosen **Split by** button can't be seen.
- The three real examples were typed in without their sources to hand, so check them before you quote them.

**Importing and pasting**

- The starting roles are a guess, so check them. "Admitted, Rejected" and "Failures, Attempts" both start as successes and attempts, and so can "Attempts, Rate". A row with one blank count can make 1s and 0s start as an outcome.
- Ditto marks aren't read as "the same as above". If you import in spite of the warning, rows are lost, and one can get another's counts. Two on the same line join cells, with no warning.
- A cell such as `"Best yet" said Jo`, or a quote that's never closed, has the whole import refused, even in an ignored column or a row that's left out.
- A table of "pass" and "fail" with no headings loses its first record, which is taken for them.
- Rows called "Totals", "Overall" or "All" get no warning, and are counted on top of the rows that they add up.
- A label that's written once for several rows, as in merged cells, counts only for the first. The rest go to "(blank)", with no warning.
- An import can drop an apostrophe from the start of a label, so `'90s` becomes `90s`.
- A table with a column for each topic has to be reshaped, to have a row for each.
- With 30,000 rows, a step in the import dialog can take two seconds. Escape closes the dialog at once, and loses what was pasted.

**Records**

- An extra space or a no-break space inside a name makes a second competitor, who looks just like the first.
- **Add record** leaves the cursor at the end of the name that it keeps, so typing the next name joins the two.
- **Clear all** asks nothing, and it or an import is final after a reload.
- A browser that's killed can lose its last minute of saves. Two tabs that save within a few milliseconds can lose one change.

## What's proved, in detail

The proofs hold for all records, and every choice of column, pair and fewest attempts. They start from the records, or from a table that's already split into cells, and end at the answers that the page works out. They don't rule out the page stopping with an error.

**Counts** (split, study). Rule 1 is proved. Each competitor and subgroup is listed once, and each count is the total of just its own records, whatever is chosen.

**Verdicts** (tally, duel, reversal, wording). Rates are compared exactly. Every verdict is true of the pair and column that are shown, as are its numbers of subgroups. They get "Full reversal" just when they meet rule 3, its headline names them, and **Fewest attempts** never makes one. A subgroup is highlighted just when it opposes the overall order with enough attempts, and at 1 none is set aside. The other headlines' words, the line of counts and the remarks are only tested.

**The search** (search, survey, study). A chosen column or pair is shown while it's in the records. With no pair chosen, a full reversal is found if there is one, and rule 4 holds, in the chosen column or else among them all. A column's button says "Full reversal" only if it has one, and its number of pairs that reverse is right. The choice among weaker verdicts, or equal ones, is only tested.

**The mix** (mix, study, rate). The same mix is as described above, and is possible just when there's a subgroup that everyone tried. A rate on it is the exact weighted average, and the slider moves to it in a straight line. A fully reversed pair then swap places, and the step that the page gives is the first with the rival ahead. A share reads 100% or 0% just when its fraction is that, but working out the fraction is only tested.

**Rankings** (ranking, arcs, ease). Everyone is listed once, best first, and a place is one more than the number of higher rates. A thin or unknown result has no place and takes none from others, and the unknown come last. A rate reads 100% or 0% only if it's that. Neither foot's order of stripes puts a higher rate inside a lower one, and the order of ease never puts a lower average first. Other rounding, the stripes' curves, and that Overall is never thin are only tested.

**Changes** (sheet). A refused addition or edit changes nothing. An accepted one has the counts that were given, changes its names and labels only in capitals, surrounding spaces or how an accent was typed, and leaves other records alone. Records that fit and are up to date can be refused only over their competitors' names. An edit never overwrites a record that differs from the one that it names, though that the grid names the right one is only tested. Removing a record removes just that one, and a change to a column changes no count, competitor or other label. Ids and column names are distinct, and the limits on columns, records and attempts hold.

**An accepted import** (roles, choices, importing, import_spec). Each column is read as its role says, and a row is left out just when its competitor or one of its labels is unticked. Rule 7's numbers and sums are right, and a row that wasn't tried has no attempts. That those are the rows that were pasted is only tested. So are reading a cell's number, putting each row in its subgroup, the preview, and accepting a good table.

Anything that's not listed as proved is only tested, including rules 8 and 9, and most of rule 6. Three things are checked as the page runs:

- Saved records are set aside, and the page says so, if they can't be read, break the rules above on ids, columns and limits, or have more successes than attempts.
- Each addition or edit checks that every competitor has a name, and that there are at most 12.
- Each save checks that its tab was showing the newest records.

## The code

    stet test       # needs Chromium too
    stet prove
    stet release    # writes the site to site/dist

It's all in site/src.

| Part | Files |
|-|-|
| The rules | tally, rate, sheet, refusal, split, duel, search, survey, mix, ranking |
| What's shown, as plain values | study, ease, shares, lanes, arcs, wording |
| Records in and out | sheet_csv, pasting, examples, notebook |
| Reading a table | separator, cells, roles, guess, choices, ticks, importing |
| Definitions that only the proofs use | reversal, import_spec |
| Views | app, stage, big_rainbow, board, chooser, fewest_field, subgroups, ledger, records, record_form, record_grid, columns_dialog, import_dialog, import_choices, import_ticks, import_preview |

A module's tests are beside it, in the .tests file of the same name. Four files cut across modules. model.tests and import_model.tests compare the code with slow models on generated records, removing.tests tries each way of pressing Remove, and limits.tests tries the fullest records and random use. Never merge a model, or a `spec fn`, with the code that it checks.

Test files share only what's in helpers/.

| Helper | What it has |
|-|-|
| driving.tests | Ways to open the page and work its controls |
| reading.tests | Ways to read what the page shows |
| tables.tests | Tables to import |
| imports.tests | Ways to import a table without the page |
| values.tests | Builders of tallies, records, splits and studies |

The page uses Stet's look, data table, grid and pagination, undo, combobox, dialogs, toasts, tooltips, uploads and icons. It leaves widgets/tabs, because each set of records has an address and so is a link. An import's ticks are plain checkboxes and not a MultiSelect, which would draw a chip for each of thousands of ticked values. Its roles are cards and not a data table, since they're fields to fill in, and several fit across a phone.
