#!/usr/bin/env python3
"""Has the built program tidy a group of 2,000 tests, of which half repeat the others."""
import json

from program import Program


def check_tidying(test_count):
    """Tidying compares every two tests of a group, so it's slowest when most of them stay."""
    with open("towns.csv", "w") as file:
        file.write("city\nTown 1\nLeeds\n")

    def towns(word):
        values = [f"{word} {n}" for n in range(test_count)]
        return [{"compare": {"column": "city", "comparison": "equals", "value": v}} for v in values]

    with open("towns.json", "w") as file:
        condition = {"any_of": towns("Town") + [{"any_of": towns("TOWN")}]}
        json.dump({"sentence": "", "condition": condition}, file)
    program = Program("towns.csv", "towns.json")
    program.press("", "1 selected")
    program.press("t", "1 selected", "(not", "saved)")  # The space may be a cursor move.
    program.quit("sq")
    with open("towns.json") as file:
        assert json.load(file)["condition"] == {"any_of": towns("Town")}


check_tidying(test_count=1_000)
