"""Plays a race's markup, to tell where everything is at any moment.

It asserts what it relies on, so a picture that it can't follow fails the test that reads it.
"""
import bisect
import collections
import re
import xml.etree.ElementTree as ElementTree

from svg import SVG, find, find_all, numbers, sizes

REEL_HEIGHT = 34
# No part of a suitcase reaches outside a box of this size.
BOX_WIDTH, BOX_HEIGHT = 75.9, 59.9
# The style sheet may only paint and set type. This module can't follow one that hides or moves.
PLAIN_STYLE = r"background|fill(-rule)?|stroke(-\w+)?|font-\w+|letter-spacing|text-anchor"

# What a suitcase shows. `badge` is None if no other suitcase weighs the same.
Suitcase = collections.namedtuple("Suitcase", "owner weight badge")


def luggage(weights):
    """Suitcases of these weights, as a picture should show them."""
    return [
        Suitcase(
            owner=f"P{index}",
            weight=str(weight),
            badge=str(weights[: index + 1].count(weight)) if weights.count(weight) > 1 else None,
        )
        for index, weight in enumerate(weights)
    ]


class Animation:
    """An animate or animateTransform element. Times are shares of the playback."""

    def __init__(self, element):
        self.times = [float(time) for time in element.get("keyTimes").split(";")]
        self.values = [numbers(value) for value in element.get("values").split(";")]
        self.is_discrete = element.get("calcMode") == "discrete"
        # A browser ignores an animation that breaks one of these.
        assert len(self.times) == len(self.values)
        assert self.times[0] == 0 and self.times[-1] == 1
        assert all(a < b for a, b in zip(self.times, self.times[1:]))

    def at(self, time):
        key = bisect.bisect_right(self.times, time) - 1
        if self.is_discrete or time == 1:
            return self.values[key]
        share = (time - self.times[key]) / (self.times[key + 1] - self.times[key])
        return tuple(a + share * (b - a) for a, b in zip(self.values[key], self.values[key + 1]))


def motion(element):
    (animation,) = element.findall(SVG + "animateTransform")
    assert (animation.get("attributeName"), animation.get("type")) == ("transform", "translate")
    return Animation(animation)


def visibility(element):
    (animation,) = element.findall(SVG + "animate")
    assert animation.get("attributeName") == "opacity"
    return Animation(animation)


class Reel:
    """A window onto a strip of symbols."""

    def __init__(self, element):
        self.strip = element.find(SVG + "g")
        self.motion = motion(self.strip)

    def at(self, time):
        _, shift = self.motion.at(time)
        (shown,) = [
            symbol.text
            for symbol in self.strip.findall(SVG + "text")
            if 0 < float(symbol.get("y")) + shift < REEL_HEIGHT
        ]
        return shown


def read_suitcase(group):
    owner, weight = find(group, "owner").text, find(group, "weight").text
    assert group.find(SVG + "title").text == f"{owner} ({weight} kg)"
    badge = find(group, "turn").text if find_all(group, "turn") else None
    return Suitcase(owner, weight, badge)


class Lane:
    def __init__(self, element):
        self.element = element
        self.method = find(element, "method").text
        groups = find_all(element, "suitcase")
        self.suitcases = [read_suitcase(group) for group in groups]
        self.weights = [float(suitcase.weight) for suitcase in self.suitcases]
        self.motions = [motion(group) for group in groups]
        # Nothing else is animated, so nothing can fade a suitcase out.
        assert not any(list(group.iter(SVG + "animate")) for group in groups)

    def positions(self, time):
        return [each.at(time) for each in self.motions]

    def order(self, time):
        positions = self.positions(time)
        assert len({y for _, y in positions}) == 1, "they should all be on the belt"
        return sorted(range(len(positions)), key=positions.__getitem__)

    def moments(self):
        """Each moment at which something changes course, and a few between each two of them."""
        keys = sorted({time for each in self.motions for time in each.times})
        return [a + (b - a) * part / 4 for a, b in zip(keys, keys[1:]) for part in range(4)] + [1]


def check_page(root):
    """Each lane has a strip of the page to itself."""
    for name in re.findall(r"([\w-]+)\s*:", root.find(SVG + "style").text):
        assert re.fullmatch(PLAIN_STYLE, name), name

    _, _, page_width, page_height = numbers(root.get("viewBox"))
    bottom = max(float(note.get("y")) for note in find_all(root, "note"))
    for lane in find_all(root, "lane"):
        left, top = numbers(lane.get("transform"))
        width, height = sizes(find(lane, "card"), "width height")
        assert 0 <= left <= page_width - width and bottom <= top <= page_height - height
        bottom = top + height


def read_picture(path):
    """Returns its heading, its notes and its lanes."""
    root = ElementTree.parse(path).getroot()
    # Everything has to run on one clock, and a browser gives each <svg> its own.
    assert list(root.iter(SVG + "svg")) == [root]
    assert float(root.find(f"{SVG}clipPath/{SVG}rect").get("height")) == REEL_HEIGHT
    assert len({each.get("dur") for each in root.iter() if each.get("dur")}) == 1
    check_page(root)
    notes = [note.text for note in find_all(root, "note")]
    return find(root, "heading").text, notes, [Lane(element) for element in find_all(root, "lane")]


def move_starts(lane):
    """The moments at which a suitcase sets off, after standing still on a spot."""
    _, belt = lane.positions(0)[0]
    spot_rows = {belt} | {float(bay.get("y")) for bay in find_all(lane.element, "bay")}
    return sorted(
        time
        for each in lane.motions
        for time, here, there in zip(each.times, each.values, each.values[1:])
        if here != there and here[1] in spot_rows
    )


def comparison_starts(lane):
    """The moments at which the lights come on. Each has to light two suitcases, with a true sign."""
    if not find_all(lane.element, "comparison"):
        return []
    comparison = find(lane.element, "comparison")
    lit = visibility(comparison)
    lights = [motion(light) for light in find_all(comparison, "light")]
    sign = Reel(find(comparison, "reel"))
    starts = [time for time, was, now in zip(lit.times[1:], lit.values, lit.values[1:]) if now > was]
    for time in starts:
        positions = lane.positions(time)
        first, second = sorted(light.at(time) for light in lights)
        assert first != second
        one, other = (lane.weights[positions.index(spot)] for spot in (first, second))
        less, greater = "∧∨" if first[0] == second[0] else "<>"
        assert sign.at(time) == (less if one < other else greater if one > other else "=")
    return starts
