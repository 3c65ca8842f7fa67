#!/usr/bin/env python3
"""Reads the growth table, file and chart back, and checks them against each other and real races."""
import re
import sys
import xml.etree.ElementTree as ElementTree

sys.dont_write_bytecode = True
from program import METHODS, ORDERS, grow, lanes, run
from svg import SVG, find, find_all, numbers, sizes


def check_race(counts, order, size, seed, methods):
    report = run(f"--make={size}", f"--order={order}", f"--seed={seed}", *lanes(methods))
    raced = re.findall(r"sort +(\d+) +(\d+) +none", report)
    assert [tuple(map(int, lane)) for lane in raced] == [counts[order, size, each] for each in methods]


def check_table(table, counts, rows, methods):
    for line, (order, size) in zip(table.split("\n\n")[0].splitlines()[2:], rows, strict=True):
        work = {method: sum(counts[order, size, method]) for method in methods}
        least = ", ".join(method for method in methods if work[method] == min(work.values()))
        assert " ".join(line.split()) == " ".join(map(str, [order, size, *work.values(), least]))


def read_axis(panel, name, coordinate):
    """Returns how far along the axis one unit is, going by its ticks."""
    ticks = [
        (int(find(tick, "tick").text), numbers(tick.get("transform"))[coordinate])
        for tick in find_all(panel, name)
    ]
    assert ticks[0] == (0, 0)
    unit = ticks[-1][1] / ticks[-1][0]
    assert all(abs(value * unit - place) < 0.02 for value, place in ticks), ticks
    return unit


def check_line(panel, method, points, scale):
    """The method's dots, line and leader are where the axes put its counts."""
    parts = find_all(panel, method)
    dots = [sizes(part, "cx cy") for part in parts if find_all(part, "dot")]
    _, top, _, right = numbers(find(panel, "axes").get("d"))
    for (x, y), (size, work) in zip(dots, points, strict=True):
        assert abs(x - size * scale[0]) < 0.02 and abs(y - work * scale[1]) < 0.02, (method, size)
        assert 0 <= x <= right and top <= y <= 0

    (line,) = [part for part in parts if find_all(part, "line")]
    assert numbers(line.get("d")) == sum((a + b for a, b in zip(dots, dots[1:])), ())
    (label,) = [part for part in parts if find_all(part, "label")]
    words = label.find(SVG + "text")
    assert "".join(words.itertext()) == f"{method.title()} {points[-1][1]}"
    leader = numbers(find(label, "leader").get("d"))
    assert leader[:2] == dots[-1] and all(abs(a - b) < 8 for a, b in zip(leader[2:], sizes(words, "x y")))


def check_chart(counts, orders, row_sizes, methods):
    root = ElementTree.parse("race/growth.svg").getroot()
    assert not any(each.get("dur") for each in root.iter()), "it should be still"
    panels = find_all(root, "panel")
    (scale,) = {(read_axis(panel, "along", 0), read_axis(panel, "up", 1)) for panel in panels}
    assert scale[0] > 0 > scale[1]
    for panel, order in zip(panels, orders, strict=True):
        assert find(panel, "order").text.startswith(order.title())
        assert [title.text for title in find_all(panel, "axis-title")] == ["Suitcases", "Work"]
        assert len(find_all(panel, "line")) == len(find_all(panel, "label")) == len(methods)
        for method in methods:
            check_line(panel, method, [(size, sum(counts[order, size, method])) for size in row_sizes], scale)


def check(largest, order=None, seed=1, methods=METHODS):
    print("growing", largest, order, seed, methods)
    table, counts = grow(largest, order, seed, methods)
    orders = [order] if order else ORDERS
    row_sizes = [2**power for power in range(2, 11) if 2**power < largest] + [largest]
    rows = [(order, size) for order in orders for size in row_sizes]
    assert list(counts) == [(*row, method) for row in rows for method in methods]
    check_table(table, counts, rows, methods)
    check_chart(counts, orders, row_sizes, methods)
    for order, size in rows:
        check_race(counts, order, size, seed, methods)


def main():
    for largest in [1, 2, 3, 4, 5, 33, 100]:
        check(largest, seed=largest)
    check(40, "shuffled", 2147483646, ["quick", "insertion"])
    check(64, "sorted", methods=["insertion"])
    check(1024)


if __name__ == "__main__":
    main()
