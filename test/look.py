#!/usr/bin/env python3
"""Looks at the pixels that Chromium draws, and checks that they show what watch.py takes them to.

watch.py reasons from the markup, so it can't tell that something is covered, cut off or illegible.
"""
import pathlib
import sys
import xml.etree.ElementTree as ElementTree

sys.dont_write_bytecode = True
import browser
import playback
from playback import BOX_HEIGHT, BOX_WIDTH, Suitcase, luggage
from program import race
from svg import SVG, find, find_all

# What each screenshot leaves out.
SHOTS = {
    "whole": "",
    "wordless": "text { visibility: hidden }",
    "unlit": ".light, .traded { visibility: hidden }",
    "suitcases": "svg { background: none; visibility: hidden } .suitcase { visibility: visible }",
}


def look(tab, time):
    tab.run(f"seek({time})")
    for name, style in SHOTS.items():
        tab.run(f"leftOut.textContent = '{style}'")
        tab.run(f"keep('{name}', '{tab.screenshot()}')")
    tab.run("leftOut.textContent = ''")
    return tab.run("look()")


def check_suitcase(seen, suitcase, position):
    assert all(abs(a - b) < 0.1 for a, b in zip(seen["position"], position)), (seen, position)
    left, top, right, bottom = seen["extent"]
    assert 0 <= left and right <= BOX_WIDTH and 0 <= top and bottom <= BOX_HEIGHT, seen
    assert seen["solid"] > BOX_WIDTH * BOX_HEIGHT / 3 and seen["covered"] == 0, seen
    assert sorted(seen["words"]) == sorted(filter(None, suitcase)), seen


def check_lane(seen, lane, time):
    positions = lane.positions(time)
    for each, suitcase, position in zip(seen["suitcases"], lane.suitcases, positions, strict=True):
        check_suitcase(each, suitcase, position)
    assert int(seen["comparisons"]) == sum(start <= time for start in playback.comparison_starts(lane))
    assert int(seen["moves"]) == sum(start <= time for start in playback.move_starts(lane))

    lit, result = [], []
    comparison = find(lane.element, "comparison")
    if playback.visibility(comparison).at(time) == (1,):
        lit = [playback.motion(light).at(time) for light in find_all(comparison, "light")]
        assert seen["sign"] == playback.Reel(find(comparison, "reel")).at(time)
    if playback.visibility(find(lane.element, "result")).at(time) == (1,):
        lit = [(float(light.get("x")), positions[0][1]) for light in find_all(lane.element, "traded")]
        result = [text.text for text in find(lane.element, "result").iter(SVG + "text")]
    assert [each["is_lit"] for each in seen["suitcases"]] == [spot in lit for spot in positions]
    assert seen["result"] == result


def check_picture(tab, path, stride=1, lap=0):
    """Looks at the start, the finish, and partway through every `stride`th step."""
    _, _, lanes = playback.read_picture(path)
    root = ElementTree.parse(path).getroot()
    _, _, width, height = map(int, root.get("viewBox").split())
    tab.open(path, width, height)
    tab.run(pathlib.Path(__file__).with_name("look.js").read_text())

    beat = playback.visibility(find(lanes[0].element, "comparison")).times[1] / 3
    starts = {time for lane in lanes for time in playback.move_starts(lane) + playback.comparison_starts(lane)}
    for time in [beat, *(start + 0.45 * beat for start in sorted(starts)[::stride]), 1 - beat]:
        print("looking at", path, time)
        seen = look(tab, lap + time)
        assert not seen["illegible"] and not seen["stray_ink"], (seen["illegible"], seen["stray_ink"])
        for each, lane in zip(seen["lanes"], lanes, strict=True):
            check_lane(each, lane, time)


def check_colors(tab, lucky, untested):
    """In the picture that's open, only the lucky verdicts are amber and only the untested are gray.

    They all stay off the belt.
    """
    verdicts = tab.run("""
        all(picture, ".lane").map((lane) => {
          const verdict = boxOf(lane.querySelector(".verdict"));
          const count = (is) => countPixels(verdict, (at) => is(...shots.whole.data.slice(at, at + 3)));
          return {
            words: lane.querySelector(".verdict").textContent,
            amber: count((red, green, blue) => red > 230 && 150 < green && green < 195 && blue < 60),
            gray: count((...rgb) => Math.min(...rgb) > 160 && Math.max(...rgb) < 185),
            fits: boxOf(lane.querySelector(".belt")).right < verdict.left
              && verdict.right < boxOf(lane.querySelector(".card")).right,
          };
        })""")
    assert all(each["fits"] for each in verdicts), verdicts
    for words, color, count in [("luck", "amber", lucky), ("not tested", "gray", untested)]:
        assert sum(words in each["words"] for each in verdicts) == count, verdicts
        for each in verdicts:
            assert each[color] > 100 if words in each["words"] else each[color] == 0, each


def main():
    with browser.open_tab(browser.chromium_or_skip()) as tab:
        # The smallest suitcase has the widest words, and the largest has a badge.
        race(
            [
                Suitcase("Ana", "2000", "1"),
                Suitcase("Bartholomew", "2000", "2"),
                Suitcase("<Zoë & Jo>", "1500", None),
                Suitcase("WWWWWWWWWWW", "1234.567", None),
            ]
        )
        check_picture(tab, "race/race.svg")
        check_picture(tab, "race/selection-example.svg", lap=1)

        race(luggage([7, 12, 20, 12]), luck=True)
        check_picture(tab, "race/race.svg", stride=100)
        check_colors(tab, lucky=3, untested=0)

        race(luggage([5, 5, 9, 12]), luck=True)
        check_picture(tab, "race/race.svg", stride=100)
        check_colors(tab, lucky=1, untested=2)

        # This race is too long to fit itself to the window, and its counters have three digits.
        race(luggage([at * 7 % 13 + 1 for at in range(25)]))
        check_picture(tab, "race/race.svg", stride=100)


if __name__ == "__main__":
    main()
