# Notes

## Open questions
None.

## Rules that must always hold
1. The people shown as gained and lost are exactly those who enter and leave my selection when I drop what I'm holding.
2. A blank is never guessed at, and nor is a cell that can't be compared with my number or date. A record that it leaves undecided isn't selected, and is listed separately.
3. Tidying never changes any record's result. It removes no test but a needless one, and those that stay are unchanged and in their order.
4. Moving a test never loses or copies one, and until I drop it my condition stays as it was.
5. The sentence says what the condition does, blanks included, with no doubt about what is grouped with what.
6. What I saved opens again as the same condition. My table is never written over, and nor is anything else without a warning that I had time to read.
7. The way that a test is drawn never changes where it lands, or who is gained and lost.
8. The selected list holds exactly the records that my condition selects, each once and unaltered, and the undecided list exactly those that it leaves undecided.
9. No list replaces a saved condition, or the file that I opened as my table, nor anything else without such a warning.
10. The screen never calls the lists up to date when my condition would now write different ones.
11. One u brings back everything that t removed.
12. Straight after t, another t finds nothing to tidy.
13. A skipped row is in no count and no list, and every other record is as it would be without it.

## Other rules
- Only a record whose result is yes is selected. So one that goes from selected to undecided is lost, and appears in both lists, with a ? among the lost. One that goes from undecided to left out is neither gained nor lost.
- While a test is held, the old selection is the one from before it was picked up, with the test still in its old place.
- A cell that's empty or has only spaces is blank. Words such as "n/a" aren't.
- "is blank" and "is filled in" always answer yes or no. Every other test of a blank is unknown.
- An empty ALL or NONE lets everyone through, and an empty ANY lets nobody through. The screen says so beside the group.
- Capitals and extra spaces don't matter in a test, but accents do. Two numbers are compared by value, so 010 is 10.0.
- Only plain numbers (-1200.50) and dates (2026-12-31) have an order. A test can't be made with any other value for "is less than" and the like, and a cell such as £90 or 01/02/2026 leaves such a test unknown.
- Where the value is a plain number or a date, "is" and "is not" need an order too: they're unknown for just the cells for which "is at least" is, with the same reason and closing sentence. With any other value they compare text. That holds for conditions that were saved earlier too.
- A new test starts below the highlighted test, or at the end of the highlighted group. A new group is ANY inside an ALL, and otherwise ALL.
- A group is needless if it's an ALL or ANY with one member, an ALL in an ALL, an ANY in an ANY or a NONE, or a NONE that holds only a NONE. An empty group goes only where it changes nothing. There's always an outermost group.
- Of two tests on the same column, directly in the same group, one is stricter if every cell that passes it also passes the other. That goes by any cell there could be: there's always a number between two others, but no date between one day and the next, or outside the years 0000 to 9999. In an ALL the looser test is needless, and in an ANY or a NONE the stricter. If just the same cells pass both, the second is.
- A "contains" or "starts with" test is compared only with repeats of itself, ignoring capitals and extra spaces. So `contains 85` doesn't repeat `contains 85.0`. A test that only several others together make needless stays.
- A needless test stays if, for some cell, the two tests together have another result than the one that would be left, undecided included. That happens where the stricter is unknown and the looser is no: `is filled in` beside any comparison, or `is not n/a` beside `is at least 65` or `is 90`.
- One t removes needless tests and groups until none is left. Its message says how many tests went, if any did.
- In the sentence, a column's name is in quotes if it has a word such as "and", "none" or "is", or a comma, colon, semicolon, round bracket or quote.
- A closing sentence follows after one space, on the screen, in the file and in the "Not saved" line. It depends on the condition alone. If any test needs an order, as "is less than", "is before" and `is 65` do, it's `A blank, or a cell that can't be put in order, counts as unknown, and undecided records are not selected.` Otherwise, if there's any test besides "is blank" and "is filled in", it's `A blank counts as unknown, and undecided records are not selected.` Otherwise there's none.
- Where there's a closing sentence, and also an "is blank" or "is filled in" test, one space and `"Is blank" and "is filled in" are never unknown.` follow it.
- If the table's first line is exactly `sep=` and one character, that's the separator, and no other is tried. Any but a comma, a semicolon, a tab or a bar is refused. The line is neither headings nor a record, but it counts in the line numbers of errors.
- Without that line, the table may be separated by commas, semicolons, tabs or bars: whichever splits the headings, and every row into as many cells. If none splits the headings, there's one column, and a comma in it has to be quoted.
- Empty lines are skipped, except that in a table with one column, each is a blank record if another record follows it. With two or more columns, a row below the headings whose cells are all blank is skipped too, but counts in the line numbers of errors. A column with no heading is called "column N". A row of the wrong length, even of blanks, or a repeated heading is refused.
- A saved condition names its columns, so it opens with any table that has them, and is refused by one that doesn't. The saved sentence is never read back, so a file with other wording counts as saved, and s writes today's.
- If the condition's file has changed since it was opened or saved, s only warns, however often it's pressed, and a warning that names the file stays on the screen. Then o overwrites it, unless it has changed again.
- A save is refused if the condition's name has become a link to the table, or if the file there isn't a saved condition, even an empty or a damaged one. It works again once that file is moved away.
- If the condition's name leads to a pipe or a device, the start is refused, and so is each save until that's moved away.
- After a save that found something else in the file's place, or that couldn't read or write it, the condition counts as not saved until a save succeeds, even if it's the one that was opened.
- A new condition file can be read only by its owner. One that's already there keeps its permissions.
- The table cuts a cell short at 40 characters. Tests use the whole cell.
- A test or a group's line that's too long for the Condition panel goes on to further lines, under its own branch. It's still passed and highlighted as one. The one that's highlighted or held is wholly in view, or from its start if it's taller than the panel.
- Where a line is so deep that its branches would leave fewer than 12 columns for its words, a count such as +4 stands for the outermost ones.
- Groups that are nested more than 255 deep can't be saved, since the JSON couldn't be read back. The program says so.
- w writes the lists that `--selected` and `--undecided` name, and says how many records went to each. With neither, it says how to name them. It does nothing during a preview, doesn't save the condition, and isn't a step to undo.
- A list has the table's headings and then its own records, in the table's order, with every cell as it was when the table was opened, even one such as =1+1. It keeps the table's separator (a comma if it shows none), byte order mark and `sep=` line. Every row, and that line, ends as the table's headings do, or else with a line feed.
- A cell is quoted only if it has the separator, a quote or a line break, or is empty and alone in its row. One heading is also quoted if the list would otherwise open with another separator, or seem to start with a `sep=` line or a byte order mark.
- The undecided list's last column, "why undecided", has the screen's reasons in full. If that heading is taken, whatever its capitals and spaces, it's "why undecided 2", or the next free number.
- A list's name may not lead to the table, the condition's file or the other list, even by a link, and even if that file doesn't exist yet. That's refused at the start and at every write. A write is also refused if the file that was opened as the table has been renamed to a list's name, even after a change in place, or if the file there is any saved condition, even one for another table. Neither offers o.
- w replaces only a file that holds what this run last wrote there, or what it's about to write. If any other is in the way, it writes neither list, and a warning that names each such file stays on the screen. Then o writes the lists, unless a file has changed again. A folder, a pipe or a name that can't be read stops both lists too, and o can't replace it.
- A warning's second starts when all of it has been drawn. It starts afresh if a dialog opens or the terminal gets too small before it's over, and for a warning that comes back. Once it's over, it needn't be waited for again.
- If s, w or o finds that what's in the way isn't what the warning was about, the warning says that something has changed again, from the second time with a count, and the second starts afresh. If s or w finds the same, the second goes on.
- One warning shows at a time, the latest, and o answers only that one. Once it's settled, an earlier one comes back at the next key other than o, so that a double press can't answer both.
- A list is replaced whole or not at all. If one can't be written, the other still is, and the message says which was which. A new list can be read only by its owner, and an old one keeps its permissions.
- Once a list has been written, the screen says "lists up to date" if every named list was last written with just what w would write now, and otherwise "lists out of date". It also says that after a w that's refused or fails, even the first, until the lists are written. A preview doesn't count, and the files aren't looked at again. This is wholly visible at 80 by 24, unless a very long heading makes a dialog fill the screen.
- q and Ctrl-C ask about unsaved changes and about lists that are out of date. No answer writes a list, and a second Ctrl-C quits anyway. If the program ends with unsaved changes, it prints their sentence to standard error.
