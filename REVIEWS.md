# Reviews

## 2027-01-06, of 2d98065

### Bug: a table that's changed and then renamed to a list's name is written over
Copy sample/customers.csv to t.csv, and run `tmp/main t.csv c.json --selected s.csv --undecided u.csv`. Then do either of these.

- With no warning: in another shell, run `touch t.csv; mv t.csv s.csv`. Press w, make and drop `city is Leeds`, and press w again. Both writes succeed.
- With o: make and drop `city is Leeds`. In another shell, run `echo 'Zed,Hull,1,no,1,,' >> t.csv; mv t.csv s.csv`. Now w says "something else is in s.csv. Press o to overwrite it.", and o does.

**The right answer:** every write is refused with "s.csv leads to the table", as it is after the `mv` alone. NOTES.md says "A write is also refused if the table or the condition's file has been renamed to a list's name", and its rules 6 and 9 say that the table is never written over.

**What it did:** the only copy of the table was left with the 6 Leeds records of its 16, or 17, and the screen said "lists up to date".

The condition's file can be lost like that too. Save, let a second copy of the program save a change, and run `mv c.json s.csv`. Then w offers o, where it should refuse, and o replaces the file.

### For the owner to decide
Each of these was seen, and none is counted as a bug.

- **"is" and "is not" decide a cell that can't be read as a number or a date.** `is not 1200` selects `1,200` and `£1200`, and `is not 2026-01-05` selects `2026-01-05 00:00:00`. Nothing is listed as undecided, though "is at least" leaves such cells so. Should these be undecided too?
- **Some spellings of one name don't match.** `is O'Brien` leaves out `O’Brien`, with a curly apostrophe. Turkish capitals count as other letters, so `is Aydın` leaves out `AYDIN`, and `is İzmir` leaves out `İZMİR`.
- **In a very small terminal, o answers a warning that can't be read.** At 80 by 8, or 40 by 12, the screen doesn't name the file that's in the way, and o still replaces it. It's named at 80 by 10.
- **An Esc that's typed while the program is busy can be lost.** During a slow t (6,000 tests), x, Esc, ↓ and Space, a quarter of a second apart, removed the highlighted line. Such a t is rare: 10,000 tests of one column took 7 s.
- **A long first cell hides why a record is undecided.** At 80 columns, the panel shows only `1 someone.with.a.name@e…`. Tab to the record still marks the unknown test.

These gaps are named in README.md or NOTES.md, and behave as described. Earlier tickets settled all but the last.

- A German 1.200 is less than 1000.
- `name,likes;dislikes` above `Ann,tea;coffee` is split at the semicolon.
- After the condition's file and a list are deleted, the screen still says "saved" and "lists up to date", and q doesn't ask.
- =1+1 is written to a list as it is.
- t keeps `age is filled in` beside `age is at least 65`. That's the open question in NOTES.md.

### What else was tried
All of it was typed into the built program on a pseudo-terminal, and showed no other bug.

- **Tidying and lists:** 400 generated nested conditions, with ties, neighboring dates, 9999-12-31, blanks and empty groups, against a separate model. That covered both lists, needless tests left behind, the count in the message, a second t and one u.
- **Text:** Greek and German capitals, accents, control and invisible characters, a value of 5,000 characters, pasting, and odd numbers and dates.
- **Tables:** odd `sep=` lines, two byte order marks, repeated headings, a table cut short or read from a pipe, and an undecided list opened as the table.
- **Files:** deleted, replaced, cut short, renamed or linked while in use, missing folders, devices as lists, a file that appears during a write, and two copies that save at once.
- **The screen:** clicks and the wheel during a preview, and terminals down to 1 by 1.
- **Size:** a million records, 16,384 columns and cells of 32,000 characters, where no key took over 0.3 s. Groups 255 deep are saved, and 256 are refused.
