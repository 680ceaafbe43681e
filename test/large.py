#!/usr/bin/env python3
"""Types into the built program, $PROGRAM, with a long table and then a wide one, and checks its
counts and lists against SQLite, which also treats a blank (NULL) as unknown."""
import csv
import json
import random
import sqlite3

from program import DOWN, SPACE, UP, Program, hold_test


def check_table(record_count, extra_columns):
    rng = random.Random(1)
    rows = [
        [f"Person {n}", rng.choice(["Leeds", "York", None]), rng.choice([None, *range(18, 90)])]
        + [rng.choice(["yes", "no", None])]
        + [rng.randrange(10_000) for _ in range(extra_columns)]
        for n in range(record_count)
    ]
    headings = ["name", "city", "age", "member"] + [f"extra {n}" for n in range(extra_columns)]
    with open("people.csv", "w", newline="") as file:
        csv.writer(file).writerows([headings] + rows)

    database = sqlite3.connect(":memory:")
    database.execute("create table people (city, age, member)")
    database.executemany("insert into people values (?, ?, ?)", [row[1:4] for row in rows])

    def count(where):
        return f"{database.execute(f'select count(*) from people where {where}').fetchone()[0]:,} "

    def preview(old, new):
        return (
            "Gained: " + count(f"({new}) is 1 and ({old}) is not 1"),
            "Lost: " + count(f"({old}) is 1 and ({new}) is not 1"),
            "Undecided: " + count(f"({new}) is null"),
        )

    leeds, retired, member = "city = 'Leeds'", "age >= 65", "member = 'yes'"
    both, either = f"{leeds} and {retired}", f"{leeds} and ({retired} or {member})"
    name = f"{record_count}.json"
    selected, undecided = f"{record_count} selected.csv", f"{record_count} undecided.csv"
    program = Program("people.csv", name, "--selected", selected, "--undecided", undecided)
    program.press("", count("1") + "selected")
    program.press(hold_test(headings, "city", "is", "Leeds"), *preview("1", leeds))
    program.press(SPACE + hold_test(headings, "age", "is at least", "65"), *preview(leeds, both))
    program.press(SPACE + "g" + hold_test(headings, "member", "is", "yes"), *preview(both, either))
    program.press(DOWN, *preview(both, f"{both} and {member}"))
    program.press(f"{UP}{SPACE}k", *preview(either, f"{leeds} and not ({retired} or {member})"))
    program.press(f"kk{SPACE}t", count(either) + "selected", "Records")
    program.press("w", "lists up to date")
    program.press(f"k{SPACE}", "lists out of date")
    program.press("u", "lists up to date")
    program.quit("sq")

    def records(where):
        found = database.execute(f"select rowid from people where {where} order by rowid")
        return [["" if cell is None else str(cell) for cell in rows[n - 1]] for (n,) in found]

    def reasons(record):
        blanks = [column for column in (1, 2, 3) if not record[column]]
        is_settled = record[3] == "yes" or int(record[2] or 0) >= 65
        return ", ".join(f"no {headings[at]}" for at in blanks if at == 1 or not is_settled)

    with open(selected, newline="") as file:
        assert list(csv.reader(file)) == [headings] + records(either)
    with open(undecided, newline="") as file:
        assert list(csv.reader(file)) == [headings + ["why undecided"]] + [
            record + [reasons(record)] for record in records(f"({either}) is null")
        ]
    with open(name) as file:
        assert json.load(file)["sentence"] == (
            'Select the records where city is "Leeds", '
            'and either age is at least 65 or member is "yes". '
            "A blank, or a cell that can't be put in order, counts as unknown, "
            "and undecided records are not selected."
        )


check_table(record_count=100_000, extra_columns=6)
check_table(record_count=200, extra_columns=1_000)
