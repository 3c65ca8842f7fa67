#!/usr/bin/env python3
"""Measures pictures in Chromium, and checks that they fit its window, and words their places."""
import itertools
import random
import string
import sys

sys.dont_write_bytecode = True
import browser
from program import race
from window import MOST_THAT_FIT_A_WINDOW, PROJECTOR, WINDOWS, boxes, check_framing, is_inside

# Wide and narrow letters from many alphabets, and symbols. Some take several code points.
OTHER_LETTERS = [
    *"æŒǄễШщюгΩωԺաლთשיشاﷺᐊᙱ山あ한ณகஊ—‱★①⟹😀",
    *["e\u0301", "क्षि", "❤️", "✈️", "🇬🇧", "👩‍👩‍👧‍👦"],
]
LETTERS = [*string.ascii_letters, *string.digits, *string.punctuation, *OTHER_LETTERS]


def scrambled(count):
    return [(f"P{at}", at * 7 % 13 + 1) for at in range(count)]


def check_windows(tab):
    counts = [1, MOST_THAT_FIT_A_WINDOW, MOST_THAT_FIT_A_WINDOW + 1, 60]
    for count, methods in itertools.product(counts, [[], ["heap"]]):
        race(scrambled(count), methods)
        for window in WINDOWS:
            check_framing(tab, "race/race.svg", count, window)

    # An example is short, however long its race was.
    for window in WINDOWS:
        check_framing(tab, "race/heap-example.svg", 2, window)


def check_long_race_opens_in_view(tab):
    race(scrambled(100))
    tab.open("race/race.svg", *PROJECTOR)
    first = boxes(tab, ".suitcase")[0]
    assert 0 <= first.left and first.right <= PROJECTOR[0], first


def check_tags(tab, names):
    """Each name is inside its tag, on the smallest of suitcases."""
    race([*((name, 1) for name in names), ("Heavy", 2)], ["insertion"])
    tab.open("race/race.svg", *PROJECTOR)
    shown = zip([*names, "Heavy"], boxes(tab, ".owner"), boxes(tab, ".tag"), strict=True)
    spilled = [name for name, words, tag in shown if not is_inside(words, tag)]
    assert not spilled, f"{len(spilled)} names run off their tags, such as {spilled[:5]}"


def check_captions(tab, name):
    """An example names its pair in a note, and in the verdict that's beside the belt."""
    race([(name, 1)] * 2, ["heap"])
    tab.open("race/heap-example.svg", *PROJECTOR)
    (card,), (belt,), (verdict,) = (boxes(tab, each) for each in [".card", ".belt", ".detail"])
    assert is_inside(verdict, card._replace(left=belt.right)), (name, verdict, card)
    assert all(is_inside(note, card) for note in boxes(tab, ".note")), name


def check_names(tab):
    generator = random.Random(1)
    mixed = ["".join(generator.choices(LETTERS, k=generator.randint(2, 12))) for _ in range(300)]
    names = [letter * count for letter in LETTERS for count in range(1, 13)] + mixed
    check_tags(tab, [name for name in names if ";" not in name])
    check_tags(tab, [name for name in names if ";" in name and ":" not in name])
    for letter, count in itertools.product(["O", "W", "n", "%", "Ш", "ლ", "—", "❤️"], range(4, 12)):
        check_captions(tab, letter * count)


def main():
    with browser.open_tab(browser.chromium_or_skip()) as tab:
        check_windows(tab)
        check_long_race_opens_in_view(tab)
        check_names(tab)
        check_tags(tab, ["ლილული"])


if __name__ == "__main__":
    main()
