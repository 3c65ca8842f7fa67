#!/usr/bin/env python3
"""Measures pictures in Chromium, and checks that they fit its window."""
import collections
import os
import subprocess
import sys

sys.dont_write_bytecode = True
import browser

PROJECTOR = (1280, 720)

Box = collections.namedtuple("Box", "left top right bottom")


def race(suitcases, methods=()):
    options = [f"--method={method}" for method in methods]
    subprocess.check_output([os.environ["PROGRAM"], *options, "--", *suitcases])


def scrambled(count):
    return [f"P{at}:{at * 7 % 13 + 1}" for at in range(count)]


def boxes(tab, selector):
    """Where each of these elements is in the window."""
    found = tab.run(f"""
        [...document.querySelectorAll('{selector}')]
            .map((element) => element.getBoundingClientRect())
            .map((box) => [box.left, box.top, box.right, box.bottom])""")
    return [Box(*box) for box in found]


def check_long_race_opens_in_view(tab):
    race(scrambled(100))
    tab.open("race/race.svg", *PROJECTOR)
    first = boxes(tab, ".suitcase")[0]
    assert 0 <= first.left and first.right <= PROJECTOR[0], first


def main():
    with browser.open_tab(browser.chromium_or_skip()) as tab:
        check_long_race_opens_in_view(tab)


if __name__ == "__main__":
    main()
