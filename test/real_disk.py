#!/usr/bin/env python3
"""Checks the built program against what only a real disk shows: links, inodes and pipes."""
import os
import pathlib
import shutil
import stat
import subprocess
import threading
import time

from program import SPACE, Program, hold_test


def check_links():
    """The limits in package.stet only apply on a real disk, and they have rules about links."""
    table = "name\nAnn\n"
    with open("small.csv", "w") as file:
        file.write(table)
    os.mkdir("out")
    os.mkdir("chase")
    os.symlink("out/yes.csv", "yes.csv")
    for name, other in [("small.csv", "b.csv"), ("small.json", "b.csv"), ("yes.csv", "out/yes.csv")]:
        options = ["--selected", name, "--undecided", other]
        command = [os.environ["PROGRAM"], "small.csv", "small.json", *options]
        assert b"leads to" in subprocess.run(command, capture_output=True).stderr

    program = Program("--selected", "yes.csv", "--undecided=chase/maybe.csv", "small.csv", "small.json")
    program.press("", "1 selected")
    program.press("w", "lists up to date")
    assert os.path.islink("yes.csv") and os.stat("out/yes.csv").st_mode & 0o777 == 0o600
    shutil.rmtree("chase")
    program.press("w", "lists out of date")
    os.mkdir("chase")
    program.press("w", "lists up to date")
    os.remove("yes.csv")
    os.symlink("small.csv", "yes.csv")
    program.press("wow", "lists out of date")
    os.remove("yes.csv")
    program.press("w", "lists up to date")
    program.quit("sq")
    with open("small.csv") as file:
        assert file.read() == table


def check_table_identity():
    """A real disk gives a removed file's inode to the next new file, which could be a list."""
    for name in ["gone.csv", "moved.csv"]:
        with open(name, "w") as file:
            file.write("name\nAnn\n")

    program = Program("gone.csv", "gone.json", "--selected", "after.csv")
    program.press("", "1 selected")
    os.remove("gone.csv")
    program.press("w", "lists up to date")
    program.press(hold_test(["name"], "name", "is", "Bob") + SPACE, "lists out of date")
    program.press("w", "lists up to date")
    program.quit("sq")

    program = Program("moved.csv", "moved.json", "--selected", "only.csv")
    program.press("", "1 selected")
    with open("moved.csv", "a") as file:
        file.write("Zed\n")
    os.rename("moved.csv", "only.csv")
    program.press("w", "lists out of date")
    time.sleep(1.2)
    program.press("o", "lists out of date")
    program.quit("qn")
    with open("only.csv") as file:
        assert file.read() == "name\nAnn\nZed\n"


def check_pipes():
    """Only a real pipe makes its reader wait."""
    with open("piped.csv", "w") as file:
        file.write("name\nAnn\n")
    program = Program("piped.csv", "piped.json", "--selected", "piped list.csv")
    program.press("", "1 selected")
    os.mkfifo("piped.json")
    os.mkfifo("piped list.csv")
    program.press("s", "(not", "saved)")
    program.press("w", "lists out of date")
    os.remove("piped list.csv")
    program.press("w", "lists up to date")
    assert stat.S_ISFIFO(os.stat("piped.json").st_mode)

    command = [os.environ["PROGRAM"], "piped.csv", "piped.json"]
    refused = subprocess.run(command, capture_output=True, timeout=30)
    assert refused.returncode == 1 and b"pipe or a device" in refused.stderr

    os.remove("piped.json")
    program.quit("sq")
    assert os.path.isfile("piped.json")


def check_piped_table():
    """The table alone may be a pipe, which is read just once."""
    sample = (pathlib.Path(__file__).parent / "../sample/customers.csv").read_bytes()
    os.mkfifo("pipe.csv")
    threading.Thread(target=pathlib.Path("pipe.csv").write_bytes, args=[sample], daemon=True).start()
    program = Program("pipe.csv", "pipe.json", "--selected", "s.csv", "--undecided", "u.csv")
    program.press("", "16 records")
    program.press(
        hold_test(["name", "city"], "city", "is", "Leeds") + SPACE + "w", "lists up to date"
    )
    program.quit("sq")
    headings, *rows = sample.splitlines()
    in_leeds = [row for row in rows if b",Leeds," in row]
    assert len(in_leeds) == 6
    assert pathlib.Path("s.csv").read_bytes().splitlines() == [headings] + in_leeds
    assert pathlib.Path("u.csv").read_bytes().splitlines()[1:] == [rows[6] + b",no city"]


check_links()
check_table_identity()
check_pipes()
check_piped_table()
