#!/usr/bin/env python3
"""Looks at growth charts in Chromium, and checks that every label and every line can be seen."""
import itertools
import pathlib
import sys

sys.dont_write_bytecode = True
import browser
from program import METHODS, ORDERS, grow
from window import PROJECTOR, WINDOWS, Box, boxes, check_framing, is_inside

# On a projector of 1280 by 720 pixels.
SMALLEST_TYPE = 16

# For each line, how much of it and of its last dot shows in its label's color.
COLORS_SEEN = """
    all(picture, '.label').map((label) => {
      const [panel, method] = [label.closest('.panel'), label.classList[1]];
      const color = getComputedStyle(label.querySelector('text')).fill.match(/\\d+/g);
      const hasColor = (at) => color.every((part, i) => Math.abs(shots.whole.data[at + i] - part) < 24);
      const line = panel.querySelector('.line.' + method);
      const length = Math.floor(line.getTotalLength());
      const shown = Array.from({ length }, (_, along) => line.getPointAtLength(along))
        .map((point) => point.matrixTransform(line.getScreenCTM()))
        .filter(({ x, y }) => countPixels(new DOMRect(x - 1, y - 1, 2, 2), hasColor)).length;
      const dot = countPixels(boxOf(all(panel, '.dot.' + method).at(-1)), hasColor);
      return { method, color: color.join(), length, shown, dot };
    })"""


def overlap(one, other):
    return one.left < other.right and other.left < one.right and one.top < other.bottom and other.top < one.bottom


def contains(outer, box):
    return is_inside(box, outer) and outer.top <= box.top and box.bottom <= outer.bottom


def check_labels(tab):
    texts = boxes(tab, "text")
    assert all(contains(Box(0, 0, *PROJECTOR), text) for text in texts)
    for one, other in [*itertools.combinations(texts, 2), *itertools.product(texts, boxes(tab, ".dot"))]:
        assert not overlap(one, other), (one, other)
    for number, card in enumerate(boxes(tab, ".card"), 1):
        assert all(contains(card, text) for text in boxes(tab, f".panel:nth-of-type({number}) text"))

    heights = "all(picture, 'text').map((text) => parseFloat(getComputedStyle(text).fontSize) * text.getScreenCTM().d)"
    assert min(tab.run(heights)) >= SMALLEST_TYPE


def check_lines(tab, methods):
    tab.run(f"keep('whole', '{tab.screenshot()}')")
    lines = tab.run(COLORS_SEEN)
    assert len({line["color"] for line in lines}) == len(methods)
    for line in lines:
        assert line["shown"] >= line["length"] / 10 and line["dot"] >= 10, line


def check(tab, largest, order=None, seed=1, methods=METHODS):
    print("looking at", largest, order, seed, methods)
    grow(largest, order, seed, methods)
    tab.open("race/growth.svg", *PROJECTOR)
    tab.run(pathlib.Path(__file__).with_name("look.js").read_text())
    check_labels(tab)
    check_lines(tab, methods)


def main():
    with browser.open_tab(browser.chromium_or_skip()) as tab:
        for largest in [1, 2, 4, 5, 9, 33, 100, 499, 513, 999, 1000, 1024]:
            check(tab, largest)
        check(tab, 1024, seed=2147483646, methods=METHODS[::-1])
        for order in ORDERS:
            check(tab, 1000, order)

        # Selection and quick sort coincide here, wherever they come among the others.
        for methods in itertools.permutations(["selection", "quick", "merge"]):
            check(tab, 64, "sorted", methods=methods)

        for window in WINDOWS:
            check_framing(tab, "race/growth.svg", 1, window)


if __name__ == "__main__":
    main()
