#!/usr/bin/env python3
"""Plays the built program's pictures as a viewer would, and checks the rules on what's seen.

It knows only the SVG and the printed report, and none of the program's own workings.
"""
import bisect
import itertools
import os
import random
import re
import subprocess
import xml.etree.ElementTree as ElementTree

SVG = "{http://www.w3.org/2000/svg}"
REEL_HEIGHT = 34
# No part of a suitcase reaches outside a box of this size.
BOX_WIDTH, BOX_HEIGHT = 75.9, 59.9


def numbers(text):
    return tuple(float(number) for number in re.findall(r"-?[\d.]+", text))


def find_all(element, class_name):
    return [each for each in element.iter() if class_name in each.get("class", "").split()]


def find(element, class_name):
    (found,) = find_all(element, class_name)
    return found


class Animation:
    """An animate or animateTransform element. Times are shares of the playback."""

    def __init__(self, element):
        self.times = [float(time) for time in element.get("keyTimes").split(";")]
        self.values = [numbers(value) for value in element.get("values").split(";")]
        self.is_discrete = element.get("calcMode") == "discrete"
        # A browser ignores an animation that breaks one of these.
        assert len(self.times) == len(self.values)
        assert self.times[0] == 0 and self.times[-1] == 1
        assert all(a < b for a, b in zip(self.times, self.times[1:]))

    def at(self, time):
        key = bisect.bisect_right(self.times, time) - 1
        if self.is_discrete or time == 1:
            return self.values[key]
        share = (time - self.times[key]) / (self.times[key + 1] - self.times[key])
        return tuple(a + share * (b - a) for a, b in zip(self.values[key], self.values[key + 1]))


def motion(element):
    (animation,) = element.findall(SVG + "animateTransform")
    return Animation(animation)


def visibility(element):
    (animation,) = element.findall(SVG + "animate")
    assert animation.get("attributeName") == "opacity"
    return Animation(animation)


class Reel:
    """A window onto a strip of symbols."""

    def __init__(self, element):
        self.strip = element.find(SVG + "g")
        self.motion = motion(self.strip)

    def at(self, time):
        _, shift = self.motion.at(time)
        (shown,) = [
            symbol.text
            for symbol in self.strip.findall(SVG + "text")
            if 0 < float(symbol.get("y")) + shift < REEL_HEIGHT
        ]
        return shown


class Lane:
    def __init__(self, element):
        self.element = element
        self.method = find(element, "method").text
        groups = find_all(element, "suitcase")
        self.labels = [group.find(SVG + "title").text for group in groups]
        self.weights = [float(re.search(r"\(([\d.]+) kg\)$", label)[1]) for label in self.labels]
        self.motions = [motion(group) for group in groups]
        # Nothing else is animated, so nothing can fade a suitcase out.
        assert not any(list(group.iter(SVG + "animate")) for group in groups)

    def positions(self, time):
        return [each.at(time) for each in self.motions]

    def order(self, time):
        positions = self.positions(time)
        assert len({y for _, y in positions}) == 1, "they should all be on the belt"
        return sorted(range(len(positions)), key=positions.__getitem__)

    def moments(self):
        """Each moment at which something changes course, and a few between each two of them."""
        keys = sorted({time for each in self.motions for time in each.times})
        return [a + (b - a) * part / 4 for a, b in zip(keys, keys[1:]) for part in range(4)] + [1]


def read_lanes(path):
    root = ElementTree.parse(path).getroot()
    # Everything has to run on one clock, and a browser gives each <svg> its own.
    assert list(root.iter(SVG + "svg")) == [root]
    assert float(root.find(f"{SVG}clipPath/{SVG}rect").get("height")) == REEL_HEIGHT
    assert len({each.get("dur") for each in root.iter() if each.get("dur")}) == 1
    return [Lane(element) for element in find_all(root, "lane")]


def check_suitcases(lane, labels):
    assert lane.labels == labels
    assert not any(each.is_discrete for each in lane.motions)
    assert lane.order(0) == list(range(len(labels)))
    assert [lane.weights[suitcase] for suitcase in lane.order(1)] == sorted(lane.weights)

    card = find(lane.element, "card")
    left, top = numbers(find(lane.element, "floor").get("transform"))
    for time in lane.moments():
        positions = lane.positions(time)
        for x, y in positions:
            assert 0 <= left + x <= float(card.get("width")) - BOX_WIDTH
            assert 0 <= top + y <= float(card.get("height")) - BOX_HEIGHT
        for (x, y), (other_x, other_y) in itertools.combinations(positions, 2):
            assert abs(x - other_x) >= BOX_WIDTH or abs(y - other_y) >= BOX_HEIGHT, time


def move_starts(lane):
    """The moments at which a suitcase sets off, after standing still on a spot."""
    _, belt = lane.positions(0)[0]
    spot_rows = {belt} | {float(bay.get("y")) for bay in find_all(lane.element, "bay")}
    return sorted(
        time
        for each in lane.motions
        for time, here, there in zip(each.times, each.values, each.values[1:])
        if here != there and here[1] in spot_rows
    )


def comparison_starts(lane):
    """The moments at which the lights come on. Each has to light two suitcases, with a true sign."""
    if not find_all(lane.element, "comparison"):
        return []
    comparison = find(lane.element, "comparison")
    lit = visibility(comparison)
    lights = [motion(light) for light in find_all(comparison, "light")]
    sign = Reel(find(comparison, "reel"))
    starts = [time for time, was, now in zip(lit.times[1:], lit.values, lit.values[1:]) if now > was]
    for time in starts:
        positions = lane.positions(time)
        first, second = sorted(light.at(time) for light in lights)
        assert first != second
        one, other = (lane.weights[positions.index(spot)] for spot in (first, second))
        less, greater = "∧∨" if first[0] == second[0] else "<>"
        assert sign.at(time) == (less if one < other else greater if one > other else "=")
    return starts


def check_counter(lane, name, starts):
    """The counter goes up at the very moment that each operation is seen to start, and at no other."""
    reels = [Reel(reel) for reel in find_all(find(lane.element, name), "reel")]
    for time in {*starts, *(time for reel in reels for time in reel.motion.times)}:
        reading = int("".join(reel.at(time) for reel in reels))
        assert reading == bisect.bisect_right(starts, time), (name, time)


def check_verdict(lane):
    """Returns whether the lane accuses its method, which it must just if equal weights traded."""
    order = lane.order(1)
    has_traded = order != sorted(range(len(order)), key=lane.weights.__getitem__)
    has_ties = len(set(lane.weights)) < len(lane.weights)
    assert bool(find_all(lane.element, "reordered")) == has_traded
    assert bool(find_all(lane.element, "kept")) == (has_ties and not has_traded)

    last_step = max(move_starts(lane) + comparison_starts(lane), default=0)
    result = visibility(find(lane.element, "result"))
    assert result.at(last_step) == (0,) and result.at(1) == (1,)
    if has_traded:
        columns = sorted(float(light.get("x")) for light in find_all(lane.element, "traded"))
        left, right = ([x for x, _ in lane.positions(1)].index(column) for column in columns)
        assert lane.weights[left] == lane.weights[right] and left > right
        passed = " passed ".join(lane.labels[suitcase].split()[0] for suitcase in (left, right))
        assert find(lane.element, "detail").text == passed
    return has_traded


def check_focus(lane):
    """Whatever is compared is inside the band, which is gone before the start and at the finish."""
    band = Animation(find(lane.element, "focus").find(SVG + "animate"))
    assert all(band.at(time)[0] == band.at(time)[2] for time in (0, 1))
    lights = [motion(light) for light in find_all(lane.element, "light")]
    # Insertion sort's one bay stays in the middle of the lane, wherever the band is.
    bay = find(lane.element, "bay") if len(find_all(lane.element, "bay")) == 1 else None
    for time in comparison_starts(lane):
        left, _, right, *_ = band.at(time)
        for x, y in (light.at(time) for light in lights):
            assert left <= x < right or (bay is not None and y == float(bay.get("y")))


def check_lane(lane, labels):
    """Returns the lane's final counts, and whether it accuses its method."""
    check_suitcases(lane, labels)
    check_focus(lane)
    comparisons, moves = comparison_starts(lane), move_starts(lane)
    check_counter(lane, "comparisons", comparisons)
    check_counter(lane, "moves", moves)
    return len(comparisons), len(moves), check_verdict(lane)


def check_example(path, accused):
    (lane,) = read_lanes(path)
    assert lane.method == accused.method and len(lane.labels) <= 3
    _, _, has_traded = check_lane(lane, [label for label in accused.labels if label in lane.labels])
    assert has_traded
    assert find(lane.element, "detail").text == find(accused.element, "detail").text


def watch(weights):
    """Every race goes in the same folder, so an example that's left from the last one is noticed."""
    print("watching", weights)
    arguments = [f"P{index}:{weight}" for index, weight in enumerate(weights)]
    labels = [f"P{index} ({weight} kg)" for index, weight in enumerate(weights)]
    report = subprocess.check_output([os.environ["PROGRAM"], *arguments], text=True)
    lanes = read_lanes("race/race.svg")
    assert len(lanes) == 5
    for lane in lanes:
        comparisons, moves, has_traded = check_lane(lane, labels)
        assert re.search(f"{lane.method} +{comparisons} +{moves} ", report)
        example = f"race/{lane.method.split()[0].lower()}-example.svg"
        assert has_traded == (f"{lane.method} put " in report) == os.path.exists(example)
        if has_traded:
            check_example(example, lane)


def main():
    for weights in [[5], [1, 2], [2, 1], [4, 4], [7.5, 7.5, 0.25], [3] * 6, [1, 2, 3, 4, 5, 6]]:
        watch(weights)
    watch(list(range(16, 0, -1)))
    generator = random.Random(1)
    for count in range(3, 15):
        watch([generator.randint(1, count) for _ in range(count)])


if __name__ == "__main__":
    main()
