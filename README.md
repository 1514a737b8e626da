# The Reversing Rainbow

A web page about Simpson's paradox: one baker has the best success rate overall, yet her rival does better with every kind of loaf.

The page tries each grouping column of a set of records, and each pair of competitors, and shows the strongest reversal that it finds. The overall ranking is one big rainbow, with the best rate outermost, and each subgroup has a small one. **Even out the mix**, or the slider under it, gradually gives everyone the same mix of tasks, and the stripes cross in midair.

There are five examples, all of which can be edited. Under **My records**, type in your own, or import them from a spreadsheet or a CSV file. They're saved in the browser, and sent nowhere.

    stet run --watch    # serves it at http://127.0.0.1:8080
    stet test           # needs Node 22.15 or later, and Chromium
    stet prove
    stet release        # writes the site to site/dist

It's written in Stet, whose pages are experimental. It has only been tried in Chromium.

## The rules

1. Subgroup successes and attempts add up exactly to the overall counts. A record with no label is counted in a subgroup called "(blank)".
2. A full reversal is announced only when one competitor is strictly ahead overall, and strictly behind in every subgroup that both tried. They have to share at least one, and a tie doesn't oppose.
3. An empty subgroup is unknown. It has no rate and no place in a ranking, and it's never treated as a failure.

Where the brief is silent, the page does this:

- The same mix is everyone's attempts pooled, over the subgroups that all of them tried. The page says what that leaves out, and turns the slider off if nothing is left. Someone with no attempts at all has no stripe, and doesn't count as one of "all". **Only these two** makes the mix from just the pair's records.
- Stripes show order, and not the size of a lead. Only the big rainbow's feet carry data: the ranking as recorded on the left, and at the slider's mix on the right. Equal rates lie side by side, and share a place in the lists.
- Names and labels that differ only in capitals or surrounding spaces take the spelling that's already there.
- A sheet holds up to 12 competitors, 6 grouping columns and 1,000 records, each of up to a billion attempts.
- An import needs a row of headings. Then come the competitor, the groups, and either successes and attempts or a yes or no. It replaces your records, and Undo brings them back until you reload, open another set or change them in another tab.
- No test of significance is made, so a lead in a small subgroup may be luck.

## What's proved

For all records:

- Each competitor's subgroup counts add up to their overall counts, each of those counts is the total of just the records that belong there, and no competitor is left out (split.stet).
- A pair is judged fully reversed exactly when rule 2 says so. Rates are compared exactly, and a comparison is unknown exactly when one side has no attempts (duel.stet, tally.stet).
- If any pair in a column reverses fully, the search of that column returns one that does. If any column's search returned one, the column that the page picks has one (duel.stet, survey.stet).
- A competitor has no place exactly when their rate is unknown. Otherwise their place is one more than the number of higher rates (rate.stet, ranking.stet).
- The same mix gives no weight to a subgroup that someone with attempts elsewhere never tried. A rate on a mix is the exact weighted average, and is unknown if the mix is empty or needs an empty subgroup. If a fully reversed pair both have a rate on one mix, the rival's is higher (mix.stet).
- A blend of two rates starts at the first and ends at the second (mix.stet).
- Adding or editing records changes nothing if it's refused, and every record has one label for each column (sheet.stet).

## What's only tested

- The code that joins those rules together (study.stet, and the loop in survey.stet). model.tests compares its verdict with a slow model, on generated records.
- The size of each weight in the same mix, the rates partway along the slider, and the step at which a pair cross.
- The other verdicts, the counts that are quoted with them, the order of the lists, the rounding and all the wording.
- Putting blank labels in "(blank)", tidying names, the limits, reading and writing CSV, saving and Undo.
- Everything that's drawn. Page tests read back the rankings, stripes, bars and tables, and compare them with answers that were worked out separately.

The three real examples were typed in without their sources to hand, so check them against those before you quote them.

## The code

It's all in site/src.

| | |
|-|-|
| The rules | tally, rate, sheet, refusal, split, duel, survey, mix, ranking |
| What's shown, as plain values | study, shares, lanes, arcs, wording |
| Records in and out | sheet_csv, examples, notebook |
| Views | app, stage, big_rainbow, board, chooser, subgroups, ledger, records, record_form, record_grid, columns_dialog, import_dialog |

The page uses Stet's look, data table and grid, undo, combobox, dialogs, toasts, tooltips, uploads and icons. It leaves widgets/tabs, because each set of records has an address and so is a link.
