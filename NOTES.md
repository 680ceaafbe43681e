# Notes

## Rules that must always hold
1. The people shown as gained and lost are exactly those who enter and leave my selection when I drop what I'm holding.
2. A blank is never guessed at, and nor is a cell that can't be compared with my number or date. A record that it leaves undecided isn't selected, and is listed separately.
3. Tidying never changes any record's result. It removes no test but a needless one, and those that stay are unchanged and in their order. Straight after t, another t finds nothing to tidy, and one u brings back everything that it removed.
4. Moving a test never loses or copies one, and until I drop it my condition stays as it was.
5. The way that a test is drawn never changes where it lands, or who is gained and lost.
6. The sentence says what the condition does, blanks included, with no doubt about what is grouped with what.
7. What I saved opens again as the same condition.
8. The file that I opened as my table is never written over, and no list replaces a saved condition. Nothing else is written over without a warning that I had time to read.
9. The selected list holds exactly the records that my condition selects, each once and unaltered, and the undecided list exactly those that it leaves undecided.
10. The screen never calls the lists up to date when my condition would now write different ones.
11. A skipped row is in no count and no list, and every other record is as it would be without it.

## Other rules

### The table
- If the table's first line is exactly `sep=` and one character, that's the separator, and no other is tried. Any but a comma, a semicolon, a tab or a bar is refused. The line is neither headings nor a record.
- Without that line, the separator is whichever splits the headings, and every row into as many cells. If none splits the headings, there's one column, and a comma in it has to be quoted.
- Empty lines are skipped, except that in a table with one column, each is a blank record if another record follows it. With two or more columns, a row below the headings whose cells are all blank is skipped too. What's skipped, and the `sep=` line, count in the line numbers of errors.
- A column with no heading is called "column N". A row of the wrong length, even of blanks, or a repeated heading is refused.
- A cell that's empty or has only spaces is blank. Words such as "n/a" aren't.

### Tests and groups
- "is blank" and "is filled in" always answer yes or no. Every other test of a blank is unknown.
- Capitals and extra spaces don't matter in a test, but accents do. Two numbers are compared by value, so 010 is 10.0.
- Only plain numbers (-1200.50) and dates (2026-12-31) have an order. A test can't be made with any other value for "is less than" and the like. Those tests go by order, and so do "is" and "is not" with such a value. A cell such as £90 or 01/02/2026 leaves any of them unknown, with the same reason.
- An empty ALL or NONE lets everyone through, and an empty ANY lets nobody through. The screen says so beside the group.
- A new test starts below the highlighted test, or at the end of the highlighted group. A new group is ANY inside an ALL, and otherwise ALL. There's always an outermost group.

### The screen
- While a test is held, the old selection is the one from before it was picked up, with the test still in its old place.
- A record that goes from selected to undecided is lost, and appears in both panels, with a ? among the lost. One that goes from undecided to left out is neither gained nor lost.
- The table cuts a cell short at 40 characters. Tests use the whole cell.
- A test or a group's line that's too long for the Condition panel goes on to further lines, under its own branch, and is passed and highlighted as one.
- Where a line is so deep that its branches would leave fewer than 12 columns for its words, a count such as +4 stands for the outermost ones.

### Tidying
- One t removes needless tests and groups until none is left. Its message says how many tests went, if any did.
- A group is needless if it's an ALL or ANY with one member, an ALL in an ALL, an ANY in an ANY or a NONE, or a NONE that holds only a NONE. An empty group goes only where it changes nothing.
- One test is stricter than another if every cell that passes it also passes the other. That goes by any cell there could be: there's always a number between two others, but no date between one day and the next, or outside the years 0000 to 9999.
- A repeat of a "contains" or "starts with" test ignores only capitals and extra spaces, so `contains 85` doesn't repeat `contains 85.0`.
- A test that only several others together make needless stays. So does a needless test if, for some cell, the two tests together have another result than the one that would be left. That happens where the stricter is unknown and the looser is no: `is filled in` beside any comparison, or `is not n/a` beside `is at least 65` or `is 90`.

### The sentence
- A column's name is in quotes if it has a word such as "and", "none" or "is", or a comma, colon, semicolon, round bracket or quote.
- A closing sentence follows after one space, on the screen, in the file and in the "Not saved" line. It depends on the condition alone. If any test goes by order, as "is less than", "is before" and `is 65` do, it's `A blank, or a cell that can't be put in order, counts as unknown, and undecided records are not selected.` Otherwise, if there's any test besides "is blank" and "is filled in", it's `A blank counts as unknown, and undecided records are not selected.` Otherwise there's none.
- Where there's a closing sentence, and also an "is blank" or "is filled in" test, one space and `"Is blank" and "is filled in" are never unknown.` follow it.

### The condition's file
- A saved condition names its columns, so it opens with any table that has them, and is refused by one that doesn't. A test with no group opens inside an ALL. The saved sentence is never read back, so a file with other wording counts as saved, and s writes today's.
- Groups that are nested more than 255 deep can't be saved, since the JSON couldn't be read back. The program says so.
- An empty or a damaged file isn't a saved condition. A save that's refused for what's in the file's place works again once that is moved away.
- Once a condition has stopped counting as saved, it stays so until a save succeeds, even if it's the one that was opened.
- A new file, whether the condition's or a list's, can be read only by its owner. One that's already there keeps its permissions.

### The lists
- w says how many records went to each list. With none named, it says how to name them. It does nothing during a preview.
- A list has the table's headings and then its own records. It keeps the table's separator (a comma if it shows none), byte order mark and `sep=` line. Every row, and that line, ends as the table's headings do, or else with a line feed.
- A cell is quoted only if it has the separator, a quote or a line break, or is empty and alone in its row. One heading is also quoted if the list would otherwise open with another separator, or seem to start with a `sep=` line or a byte order mark.
- The undecided list's last column, "why undecided", has the screen's reasons in full. If that heading is taken, whatever its capitals and spaces, it's "why undecided 2", or the next free number.
- A list's name may not lead to the table, the condition's file or the other list, even by a link, and even if that file doesn't exist yet. That's refused at the start and at every write. A saved condition is never replaced, even one for another table.
- Whatever is in the way of one list stops both. If it's a file that may never be replaced, a folder, a pipe or a name that can't be read, o isn't offered. But if the writing of one list fails, the other is still written, and the message says which was which.
- The lists are out of date after a w that's refused or fails, even the first, until they're written. A preview doesn't count. Whether they're up to date is wholly visible at 80 by 24, unless a very long heading makes a dialog fill the screen.

### Warnings
- A warning names each file that's in the way, and stays on the screen until it's settled. s and w only warn, however often they're pressed. One warning shows at a time, the latest, and o answers only that one. Once it's settled, an earlier one comes back at the next key other than o, so that a double press can't answer both.
- A warning's second starts when all of it has been drawn, and once it's over, it needn't be waited for again. It starts afresh if a dialog opens or the terminal gets too small before it's over, for a warning that comes back, and if s, w or o finds that what's in the way has changed. In that last case, the warning says that something has changed again, from the second time with a count. If s or w finds the same, the second goes on.

### Quitting
- No answer to the question at q or Ctrl-C writes a list, and a second Ctrl-C quits anyway. If the program ends with unsaved changes, it prints their sentence to standard error.
