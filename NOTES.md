# Notes

## Open questions
- The spec says that a blank counts as unknown. Should a test be able to ask about the blank itself? It can here: "is blank" and "is filled in" always answer yes or no, since otherwise nobody could write to "everyone with no email". Every other test of a blank is unknown.
- The spec doesn't say what an empty group means. Here an empty ALL or NONE lets everyone through and an empty ANY lets nobody through, and the screen says so beside the group.

## Rules that must always hold
1. The people shown as gained and lost are exactly those who enter and leave my selection when I drop what I'm holding.
2. A blank is never guessed at. A record that it leaves undecided isn't selected, and is listed separately.
3. Tidying never changes any record's result, and never throws away a test.
4. Moving a test never loses or copies one, and until I drop it my condition stays as it was.
5. The sentence says what the condition does, with no doubt about what is grouped with what.
6. What I saved opens again as the same condition, and neither my table nor some other file is ever written over.
