"""Runs the built program, which saves its files in race/."""
import csv
import io
import os
import subprocess

ORDERS = ["shuffled", "sorted", "reversed"]
METHODS = ["insertion", "selection", "merge", "heap", "quick"]


def attempt(*arguments, input=""):
    """Returns the finished process, whatever its exit code."""
    command = [os.environ["PROGRAM"], *arguments]
    return subprocess.run(command, input=input, capture_output=True, encoding="utf-8", timeout=60)


def run(*arguments, input=""):
    """Returns the report of a run that has to succeed."""
    finished = attempt(*arguments, input=input)
    assert finished.returncode == 0, (finished.returncode, finished.stderr)
    return finished.stdout


def lanes(methods):
    return [f"--method={method}" for method in methods]


def race(suitcases, methods=(), luck=False):
    """Races suitcases that each begin with an owner and a weight, and returns the report.

    Only a name in a file may hold a colon, and only one in an argument may hold a semicolon.
    """
    options = lanes(methods) + ["--luck"] * luck
    rows = [suitcase[:2] for suitcase in suitcases]
    if not any(":" in owner for owner, _ in rows):
        return run(*options, "--", *(f"{owner}:{weight}" for owner, weight in rows))
    file = io.StringIO()
    csv.writer(file).writerows(rows)
    return run(*options, "--file=-", input=file.getvalue())


def grow(largest, order=None, seed=1, methods=METHODS):
    """Returns the table, and the file's comparisons and moves by order, size and method."""
    table = run(f"--growth={largest}", f"--seed={seed}", *[f"--order={order}"] * bool(order), *lanes(methods))
    with open("race/growth.csv") as file:
        lines = list(csv.reader(file))[1:]
    return table, {(o, int(size), m): (int(comparisons), int(moves)) for o, size, m, comparisons, moves in lines}
