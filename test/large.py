#!/usr/bin/env python3
"""Types into the built program, $PROGRAM, with a long table and then a wide one, and checks its
counts and lists against SQLite, which also treats a blank (NULL) as unknown."""
import csv
import fcntl
import json
import os
import pty
import random
import select
import shutil
import sqlite3
import stat
import struct
import subprocess
import termios
import time

UP, DOWN = "\x1b[A", "\x1b[B"
REDRAW = "\x0c"


class Program:
    def __init__(self, *arguments):
        self.keyboard, terminal = pty.openpty()
        fcntl.ioctl(terminal, termios.TIOCSWINSZ, struct.pack("4H", 30, 120, 0, 0))
        command = [os.environ["PROGRAM"], *arguments]
        self.process = subprocess.Popen(command, stdin=terminal, stdout=terminal)
        os.close(terminal)

    def press(self, keys, *expected):
        """Types the keys, and waits until all of the texts have been drawn."""
        start, output = time.monotonic(), b""
        os.write(self.keyboard, (keys + REDRAW if keys else "").encode())
        while not all(text.encode() in output for text in expected):
            if not select.select([self.keyboard], [], [], 30)[0]:
                self.process.kill()
                raise SystemExit(f"it didn't show {expected}, but {output[-4000:].decode(errors='replace')!r}")
            output += os.read(self.keyboard, 1 << 16)
        print(f"{time.monotonic() - start:.2f} s: {expected}")

    def quit(self, keys):
        os.write(self.keyboard, keys.encode())
        try:
            while os.read(self.keyboard, 1 << 16):
                pass
        except OSError:
            pass  # On Linux, this is how a read says that the program has closed the terminal.
        assert self.process.wait() == 0


def check(record_count, extra_columns):
    rng = random.Random(1)
    rows = [
        [f"Person {n}", rng.choice(["Leeds", "York", None]), rng.choice([None, *range(18, 90)])]
        + [rng.choice(["yes", "no", None])]
        + [rng.randrange(10_000) for _ in range(extra_columns)]
        for n in range(record_count)
    ]
    headings = ["name", "city", "age", "member"] + [f"extra {n}" for n in range(extra_columns)]
    with open("people.csv", "w", newline="") as file:
        csv.writer(file).writerows([headings] + rows)

    database = sqlite3.connect(":memory:")
    database.execute("create table people (city, age, member)")
    database.executemany("insert into people values (?, ?, ?)", [row[1:4] for row in rows])

    def count(where):
        return f"{database.execute(f'select count(*) from people where {where}').fetchone()[0]:,} "

    def preview(old, new):
        return (
            "Gained: " + count(f"({new}) is 1 and ({old}) is not 1"),
            "Lost: " + count(f"({old}) is 1 and ({new}) is not 1"),
            "Undecided: " + count(f"({new}) is null"),
        )

    leeds, retired, member = "city = 'Leeds'", "age >= 65", "member = 'yes'"
    both, either = f"{leeds} and {retired}", f"{leeds} and ({retired} or {member})"
    name = f"{record_count}.json"
    selected, undecided = f"{record_count} selected.csv", f"{record_count} undecided.csv"
    program = Program("people.csv", name, "--selected", selected, "--undecided", undecided)
    program.press("", count("1") + "selected")
    program.press(f"n{DOWN}\r\rLeeds\r", *preview("1", leeds))
    program.press(f" n{DOWN * 2}\r{DOWN * 7}\r65\r", *preview(leeds, both))
    program.press(f" gn{DOWN * 3}\r\ryes\r", *preview(both, either))
    program.press(DOWN, *preview(both, f"{both} and {member}"))
    program.press(f"{UP} k", *preview(either, f"{leeds} and not ({retired} or {member})"))
    program.press("kk t", count(either) + "selected", "Records")
    program.press("w", "lists up to date")
    program.press("k ", "lists out of date")
    program.press("u", "lists up to date")
    program.quit("sq")

    def records(where):
        found = database.execute(f"select rowid from people where {where} order by rowid")
        return [["" if cell is None else str(cell) for cell in rows[n - 1]] for (n,) in found]

    def reasons(record):
        blanks = [column for column in (1, 2, 3) if not record[column]]
        is_settled = record[3] == "yes" or int(record[2] or 0) >= 65
        return ", ".join(f"no {headings[at]}" for at in blanks if at == 1 or not is_settled)

    with open(selected, newline="") as file:
        assert list(csv.reader(file)) == [headings] + records(either)
    with open(undecided, newline="") as file:
        assert list(csv.reader(file)) == [headings + ["why undecided"]] + [
            record + [reasons(record)] for record in records(f"({either}) is null")
        ]
    with open(name) as file:
        assert json.load(file)["sentence"] == (
            'Select the records where city is "Leeds", '
            'and either age is at least 65 or member is "yes". '
            "A blank, or a cell that can't be put in order, counts as unknown, "
            "and undecided records are not selected."
        )


def check_links():
    """The limits in package.stet only apply on a real disk, and they have rules about links."""
    table = "name\nAnn\n"
    with open("small.csv", "w") as file:
        file.write(table)
    os.mkdir("out")
    os.mkdir("chase")
    os.symlink("out/yes.csv", "yes.csv")
    for name, other in [("small.csv", "b.csv"), ("small.json", "b.csv"), ("yes.csv", "out/yes.csv")]:
        options = ["--selected", name, "--undecided", other]
        command = [os.environ["PROGRAM"], "small.csv", "small.json", *options]
        assert b"leads to" in subprocess.run(command, capture_output=True).stderr

    program = Program("--selected", "yes.csv", "--undecided=chase/maybe.csv", "small.csv", "small.json")
    program.press("", "1 selected")
    program.press("w", "lists up to date")
    assert os.path.islink("yes.csv") and os.stat("out/yes.csv").st_mode & 0o777 == 0o600
    shutil.rmtree("chase")
    program.press("w", "lists out of date")
    os.mkdir("chase")
    program.press("w", "lists up to date")
    os.remove("yes.csv")
    os.symlink("small.csv", "yes.csv")
    program.press("wow", "lists out of date")
    os.remove("yes.csv")
    program.press("w", "lists up to date")
    program.quit("sq")
    with open("small.csv") as file:
        assert file.read() == table


def check_table_identity():
    """A real disk gives a removed file's inode to the next new file, which could be a list."""
    for name in ["gone.csv", "moved.csv"]:
        with open(name, "w") as file:
            file.write("name\nAnn\n")

    program = Program("gone.csv", "gone.json", "--selected", "after.csv")
    program.press("", "1 selected")
    os.remove("gone.csv")
    program.press("w", "lists up to date")
    program.press("n\r\rBob\r ", "lists out of date")
    program.press("w", "lists up to date")
    program.quit("sq")

    program = Program("moved.csv", "moved.json", "--selected", "only.csv")
    program.press("", "1 selected")
    with open("moved.csv", "a") as file:
        file.write("Zed\n")
    os.rename("moved.csv", "only.csv")
    program.press("w", "lists out of date")
    time.sleep(1.2)
    program.press("o", "lists out of date")
    program.quit("qn")
    with open("only.csv") as file:
        assert file.read() == "name\nAnn\nZed\n"


def check_pipes():
    """Only a real pipe makes its reader wait."""
    with open("piped.csv", "w") as file:
        file.write("name\nAnn\n")
    program = Program("piped.csv", "piped.json", "--selected", "piped list.csv")
    program.press("", "1 selected")
    os.mkfifo("piped.json")
    os.mkfifo("piped list.csv")
    program.press("s", "(not", "saved)")
    program.press("w", "lists out of date")
    os.remove("piped list.csv")
    program.press("w", "lists up to date")
    assert stat.S_ISFIFO(os.stat("piped.json").st_mode)

    command = [os.environ["PROGRAM"], "piped.csv", "piped.json"]
    refused = subprocess.run(command, capture_output=True, timeout=30)
    assert refused.returncode == 1 and b"pipe or a device" in refused.stderr

    os.remove("piped.json")
    program.quit("sq")
    assert os.path.isfile("piped.json")


def check_tidying(test_count):
    """Tidying compares every two tests of a group, so it's slowest when most of them stay."""
    with open("towns.csv", "w") as file:
        file.write("city\nTown 1\nLeeds\n")

    def towns(word):
        values = [f"{word} {n}" for n in range(test_count)]
        return [{"compare": {"column": "city", "comparison": "equals", "value": v}} for v in values]

    with open("towns.json", "w") as file:
        condition = {"any_of": towns("Town") + [{"any_of": towns("TOWN")}]}
        json.dump({"sentence": "", "condition": condition}, file)
    program = Program("towns.csv", "towns.json")
    program.press("", "1 selected")
    program.press("t", "1 selected", "(not", "saved)")  # The space may be a cursor move.
    program.quit("sq")
    with open("towns.json") as file:
        assert json.load(file)["condition"] == {"any_of": towns("Town")}


check_links()
check_table_identity()
check_pipes()
check_tidying(test_count=1_000)
check(record_count=100_000, extra_columns=6)
check(record_count=200, extra_columns=1_000)
