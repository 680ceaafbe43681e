# Reviews

These say what was found at the time. Both bugs below have since been fixed, and so have these points for the owner: an o that's typed ahead or has no room for its warning, "is" and "is not" with a number or a date, empty rows, and a pipe in the condition's place. The question about t is settled in NOTES.md.

## 2027-01-07, of 61b545d

The bug in the review below is still there.

### Bug: a double tap on o replaces a file that no warning has named
Copy sample/customers.csv to t.csv, run `echo old > s.csv`, and then `tmp/main t.csv c.json --selected s.csv --undecided u.csv`.

1. Press w. The warning says "something else is in s.csv. Press o to overwrite it."
2. In another shell, run `echo 'my notes' > u.csv`.
3. Press o twice, so that the keys arrive together, as they can over a slow connection or while the program is busy.

**The right answer:** nothing is written, and the warning now names both files, as it does after a single o. NOTES.md says that "o writes the lists, unless a file has changed again", and its rules 6 and 9 say that nothing is written over without a warning. A double tap on s was treated as a bug for the same reason, in 20860d0.

**What it did:** it replaced the notes in u.csv, and said "lists up to date". No warning about u.csv was ever drawn. With the presses a tenth of a second apart, one shows for just that long, and the notes are lost too.

A colleague's saved condition can be lost like that. Open c.json in two copies of the program, and save a change in the second. Press s in the first, which warns. Save another change in the second. In the first, a double o now replaces that newer save. A single o rightly refuses, but leaves the screen exactly as it was, so it looks like a missed key and invites a second.

### For the owner to decide
Each of these was seen, and none is counted as a bug.

- **o can be typed ahead of the first warning too.** With someone's file in s.csv, the letters `two`, arriving together outside a dialog, replace it with no warning drawn. Should an o count only once its warning has been shown?
- **Two ditto marks swallow the records between them.** Under `name,city,age`, the rows `Bob,",2`, `Cy,York,3` and `Di,",4` are one record, as CSV's quoting says. So `city is not York` selects it, and Cy's line is in the selected list.
- **A damaged table can open with the wrong separator, instead of being refused.** `Name, Vorname;Ort;Alter` above `Meier, Hans;Ulm;40` and the short row `Koch, Eva;Bonn` is split at its commas. With that row whole, it's split at its semicolons.
- **A spreadsheet's empty rows count as people.** Two lines of `,,,,,,` after the sample make `email is blank` select 7 and not 5, and both go into the list.
- **A pipe that's put in the condition's place freezes s.** Even Ctrl-C does nothing then. SIGTERM ends the program, and prints the unsaved sentence.

These gaps are named in NOTES.md, and behave as described.

- Someone who is taken out of the table while the program runs is still written by the next w, which says "lists up to date". Nothing says that the table has changed.
- Lists from an earlier run are never called out of date. Reopen, change the condition, save and quit: q doesn't ask, and the old list is still there for the mail merge.
- A space at the end of a value is dropped, so `starts with "Mr "` selects Mrs Lee.

### What else was tried
All of it was typed into the built program on a pseudo-terminal, and showed no other bug.

- **Ending:** SIGTERM, SIGHUP, SIGINT, SIGQUIT, closing the terminal while it's busy, and Ctrl-Z while holding a test. An unsaved sentence of 4,000 tests is printed whole.
- **Keys:** 60,000 random keys, clicks, pastes and resizes, with no panic. Also focus and scrolling from one preview to the next, 10,000 steps of undo, and picking and editing values with control characters.
- **Files:** names of 255 bytes, with line breaks or that aren't UTF-8, `..` through a linked folder, hard links, a renamed working folder, a write that runs out of room, and permissions under three umasks.
- **Tables:** CR line endings, UTF-16, stray quotes, title rows, and one column with blanks and line breaks.
- **Size:** cells of 2 MB, or of 200,000 accents, took under 2 s a step. With 500,000 records of 25 columns and 61 tests, it used 2.5 GB, a move took about 1 s, and w, g and u took 4 to 6 s. Pressing g 1,000 times took 77 s in all, and 300 times took 1 s.

## 2027-01-06, of 2d98065

### Bug: a table that's changed and then renamed to a list's name is written over
Copy sample/customers.csv to t.csv, and run `tmp/main t.csv c.json --selected s.csv --undecided u.csv`. Then do either of these.

- With no warning: in another shell, run `touch t.csv; mv t.csv s.csv`. Press w, make and drop `city is Leeds`, and press w again. Both writes succeed.
- With o: make and drop `city is Leeds`. In another shell, run `echo 'Zed,Hull,1,no,1,,' >> t.csv; mv t.csv s.csv`. Now w says "something else is in s.csv. Press o to overwrite it.", and o does.

**The right answer:** every write is refused with "s.csv leads to the table", as it is after the `mv` alone. NOTES.md says "A write is also refused if the table or the condition's file has been renamed to a list's name", and its rules 6 and 9 say that the table is never written over.

**What it did:** the only copy of the table was left with the 6 Leeds records of its 16, or 17, and the screen said "lists up to date".

The condition's file can be lost like that too. Save, let a second copy of the program save a change, and run `mv c.json s.csv`. Then w offers o, where it should refuse, and o replaces the file.

### For the owner to decide
Each of these was seen, and none is counted as a bug.

- **"is" and "is not" decide a cell that can't be read as a number or a date.** `is not 1200` selects `1,200` and `£1200`, and `is not 2026-01-05` selects `2026-01-05 00:00:00`. Nothing is listed as undecided, though "is at least" leaves such cells so. Should these be undecided too?
- **Some spellings of one name don't match.** `is O'Brien` leaves out `O’Brien`, with a curly apostrophe. Turkish capitals count as other letters, so `is Aydın` leaves out `AYDIN`, and `is İzmir` leaves out `İZMİR`.
- **In a very small terminal, o answers a warning that can't be read.** At 80 by 8, or 40 by 12, the screen doesn't name the file that's in the way, and o still replaces it. It's named at 80 by 10.
- **An Esc that's typed while the program is busy can be lost.** During a slow t (6,000 tests), x, Esc, ↓ and Space, a quarter of a second apart, removed the highlighted line. Such a t is rare: 10,000 tests of one column took 7 s.
- **A long first cell hides why a record is undecided.** At 80 columns, the panel shows only `1 someone.with.a.name@e…`. Tab to the record still marks the unknown test.

These gaps are named in README.md or NOTES.md, and behave as described. Earlier tickets settled all but the last.

- A German 1.200 is less than 1000.
- `name,likes;dislikes` above `Ann,tea;coffee` is split at the semicolon.
- After the condition's file and a list are deleted, the screen still says "saved" and "lists up to date", and q doesn't ask.
- =1+1 is written to a list as it is.
- t keeps `age is filled in` beside `age is at least 65`. That's the open question in NOTES.md.

### What else was tried
All of it was typed into the built program on a pseudo-terminal, and showed no other bug.

- **Tidying and lists:** 400 generated nested conditions, with ties, neighboring dates, 9999-12-31, blanks and empty groups, against a separate model. That covered both lists, needless tests left behind, the count in the message, a second t and one u.
- **Text:** Greek and German capitals, accents, control and invisible characters, a value of 5,000 characters, pasting, and odd numbers and dates.
- **Tables:** odd `sep=` lines, two byte order marks, repeated headings, a table cut short or read from a pipe, and an undecided list opened as the table.
- **Files:** deleted, replaced, cut short, renamed or linked while in use, missing folders, devices as lists, a file that appears during a write, and two copies that save at once.
- **The screen:** clicks and the wheel during a preview, and terminals down to 1 by 1.
- **Size:** a million records, 16,384 columns and cells of 32,000 characters, where no key took over 0.3 s. Groups 255 deep are saved, and 256 are refused.
