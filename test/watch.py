#!/usr/bin/env python3
"""Plays the built program's pictures as a viewer would, and checks the rules on what's seen.

It knows only the SVG and the printed report, and none of the program's own workings.
"""
import bisect
import itertools
import os
import random
import re
import sys
import xml.etree.ElementTree as ElementTree

sys.dont_write_bytecode = True
from playback import BOX_HEIGHT, BOX_WIDTH, Animation, Reel, comparison_starts, luggage, motion
from playback import move_starts, read_picture, visibility
from program import race
from svg import SVG, find, find_all, numbers, sizes

# The class that colors each verdict. A lane with no equal weights shows no verdict.
VERDICT_CLASSES = {
    "reordered": "reordered",
    "kept in order": "kept",
    "kept by luck": "lucky",
    "not tested": "untested",
}


def check_drawings(lane):
    """The suitcases' bodies and badges fit their boxes, and the floor paints nothing over them."""
    groups = find_all(lane.element, "suitcase")
    assert list(find(lane.element, "floor"))[-len(groups) :] == groups
    for group in groups:
        (body,) = group.findall(SVG + "rect")
        x, y, width, height = sizes(body, "x y width height")
        assert width > BOX_WIDTH / 2 and height > BOX_HEIGHT / 2
        assert 0 <= x <= BOX_WIDTH - width and 0 <= y <= BOX_HEIGHT - height
        for badge in find_all(group, "badge"):
            x, y, radius = sizes(badge, "cx cy r")
            assert radius <= x <= BOX_WIDTH - radius and radius <= y <= BOX_HEIGHT - radius


def check_suitcases(lane, suitcases):
    assert lane.suitcases == suitcases
    assert not any(each.is_discrete for each in lane.motions)
    assert lane.order(0) == list(range(len(suitcases)))
    assert [lane.weights[suitcase] for suitcase in lane.order(1)] == sorted(lane.weights)

    card = find(lane.element, "card")
    left, top = numbers(find(lane.element, "floor").get("transform"))
    for time in lane.moments():
        positions = lane.positions(time)
        for x, y in positions:
            assert 0 <= left + x <= float(card.get("width")) - BOX_WIDTH
            assert 0 <= top + y <= float(card.get("height")) - BOX_HEIGHT
        for (x, y), (other_x, other_y) in itertools.combinations(positions, 2):
            assert abs(x - other_x) >= BOX_WIDTH or abs(y - other_y) >= BOX_HEIGHT, time


def check_counter(lane, name, starts):
    """The counter goes up at the very moment that each operation is seen to start, and at no other."""
    counter = find(lane.element, name)
    assert find(counter, "unit").text == name
    reels = [Reel(reel) for reel in find_all(counter, "reel")]
    for time in {*starts, *(time for reel in reels for time in reel.motion.times)}:
        reading = int("".join(reel.at(time) for reel in reels))
        assert reading == bisect.bisect_right(starts, time), (name, time)


def lucky_example(lane):
    """The suitcases that --luck shows the lane up with, if it kept equal weights in order."""
    shared = [weight for weight in lane.weights if lane.weights.count(weight) > 1]
    if not shared or lane.method in ["Insertion sort", "Merge sort"]:
        return None
    pair = [each for each in lane.suitcases if float(each.weight) == max(shared)][:2]
    if lane.method == "Heap sort":
        return pair
    lightest = lane.suitcases[lane.weights.index(min(lane.weights))]
    return [*pair, lightest] if min(lane.weights) < max(shared) else None


def is_untested(lane):
    """Whether --luck has to say that this luggage couldn't show the lane up."""
    shared = {weight for weight in lane.weights if lane.weights.count(weight) > 1}
    return lane.method in ["Selection sort", "Quick sort"] and shared == {min(lane.weights)}


def expected_verdict(lane, luck):
    """What the report has to say of equal weights, going by how the lane is seen to end."""
    if lane.order(1) != sorted(range(len(lane.weights)), key=lane.weights.__getitem__):
        assert not is_untested(lane), "its method shouldn't be able to reorder this luggage"
        return "reordered"
    if len(set(lane.weights)) == len(lane.weights):
        return "none"
    if luck and lucky_example(lane):
        return "kept by luck"
    if luck and is_untested(lane):
        return "not tested"
    return "kept in order"


def check_verdict(lane, luck):
    """Returns the pair that the lane accuses its method over, in the order that they arrived.

    It has to accuse it just if equal weights traded, and over the leftmost neighbors that did.
    """
    verdict = expected_verdict(lane, luck)
    shown = [each.text for each in find_all(lane.element, "verdict")]
    assert shown == ([] if verdict == "none" else [f"Equal weights {verdict}"])
    for words, class_name in VERDICT_CLASSES.items():
        assert bool(find_all(lane.element, class_name)) == (words == verdict)

    last_step = max(move_starts(lane) + comparison_starts(lane), default=0)
    result = visibility(find(lane.element, "result"))
    assert result.at(last_step) == (0,) and result.at(1) == (1,)
    if verdict != "reordered":
        assert not find_all(lane.element, "traded")
        return None

    order = lane.order(1)
    second, first = next(
        (left, right)
        for left, right in zip(order, order[1:])
        if lane.weights[left] == lane.weights[right] and left > right
    )
    (lights,) = lane.element.findall(".//*[@class='traded']/..")
    assert vars(visibility(lights)) == vars(result)
    columns = sorted(float(light.get("x")) for light in find_all(lights, "traded"))
    assert columns == [lane.positions(1)[suitcase][0] for suitcase in (second, first)]
    pair = lane.suitcases[first], lane.suitcases[second]
    assert find(lane.element, "detail").text == f"{pair[1].owner} passed {pair[0].owner}"
    return pair


def check_focus(lane):
    """Whatever is compared is inside the band, which is gone before the start and at the finish."""
    band = Animation(find(lane.element, "focus").find(SVG + "animate"))
    assert all(band.at(time)[0] == band.at(time)[2] for time in (0, 1))
    lights = [motion(light) for light in find_all(lane.element, "light")]
    # Insertion sort's one bay stays in the middle of the lane, wherever the band is.
    bay = find(lane.element, "bay") if len(find_all(lane.element, "bay")) == 1 else None
    for time in comparison_starts(lane):
        left, _, right, *_ = band.at(time)
        for x, y in (light.at(time) for light in lights):
            assert left <= x < right or (bay is not None and y == float(bay.get("y")))


def check_lane(lane, suitcases, luck=False):
    """Returns the lane's final counts, and any pair that it accuses its method over."""
    check_drawings(lane)
    check_suitcases(lane, suitcases)
    check_focus(lane)
    comparisons, moves = comparison_starts(lane), move_starts(lane)
    check_counter(lane, "comparisons", comparisons)
    check_counter(lane, "moves", moves)
    return len(comparisons), len(moves), check_verdict(lane, luck)


def check_medal(lane, place):
    assert find(lane.element, "place").text == place
    assert find(lane.element, "medal").get("class") == f"medal medal-{place}"


def check_example(path, accused, pair, lucky=None):
    """Returns what the report has to say about this example."""
    heading, notes, (lane,) = read_picture(path)
    assert lane.method == accused.method and len(lane.suitcases) <= 3
    kept = lucky or [suitcase for suitcase in accused.suitcases if suitcase in lane.suitcases]
    _, _, traded = check_lane(lane, kept)
    assert traded == pair
    check_medal(lane, "Done")

    first, second = pair
    assert heading == f"{lane.method} reorders equal weights"
    assert notes[0] == (
        f"Both cases weigh {first.weight} kg, and {first.owner} arrives before {second.owner}."
    )

    def numbered(suitcase):
        return f"#{accused.suitcases.index(suitcase) + 1} {suitcase.owner} ({suitcase.weight} kg)"

    before, after = (", ".join(numbered(kept[at]) for at in lane.order(time)) for time in (0, 1))
    passing = f"{numbered(second)} ahead of {numbered(first)}"
    words = f"was lucky. It puts {passing}, given" if lucky else f"put {passing}. It does so with just"
    return f"{lane.method} {words} these {len(kept)}:\n  before  {before}\n  after   {after}\n"


def watch_race(weights, luck):
    """Returns the lanes' markup, without their verdicts.

    Every race goes in the same folder, so an example that's left from the last one is noticed.
    """
    print("watching", weights, "--luck" * luck)
    suitcases = luggage(weights)
    report = race(suitcases, luck=luck)
    _, _, lanes = read_picture("race/race.svg")
    assert len(lanes) == 5
    outcomes = [check_lane(lane, suitcases, luck) for lane in lanes]
    ranking = sorted(comparisons + moves for comparisons, moves, _ in outcomes)
    for lane, (comparisons, moves, pair) in zip(lanes, outcomes):
        place = ["1st", "2nd", "3rd", "4th", "5th"][ranking.index(comparisons + moves)]
        check_medal(lane, place)
        verdict = expected_verdict(lane, luck)
        lucky = lucky_example(lane) if verdict == "kept by luck" else None
        assert re.search(f"^{place} +{lane.method} +{comparisons} +{moves} +{verdict}$", report, re.M)

        example = f"race/{lane.method.split()[0].lower()}-example.svg"
        assert bool(pair) == (f"{lane.method} put " in report)
        assert bool(lucky) == (f"{lane.method} was lucky" in report)
        why = f"no suitcase is lighter than the tie at {min(weights)} kg"
        assert (verdict == "not tested") == (f"\n\n{lane.method} was not tested: {why}.\n\n" in report)
        assert bool(pair or lucky) == os.path.exists(example)
        if pair:
            assert check_example(example, lane, pair) in report
        if lucky:
            assert check_example(example, lane, tuple(lucky[:2]), lucky) in report

    for lane in lanes:
        for element in find_all(lane.element, "verdict"):
            element.clear()
    return [ElementTree.tostring(lane.element) for lane in lanes]


def watch(weights):
    """Nothing in the race but a verdict changes with --luck."""
    assert watch_race(weights, luck=True) == watch_race(weights, luck=False)


def main():
    for weights in [[5], [1, 2], [2, 1], [4, 4], [7.5, 7.5, 0.25], [3] * 6, [1, 2, 3, 4, 5, 6]]:
        watch(weights)
    for weights in [[7, 12, 20, 12], [9, 5, 5], [1, 1, 4, 4, 4, 6]]:
        watch(weights)
    watch(list(range(16, 0, -1)))
    generator = random.Random(1)
    for count in range(3, 15):
        watch([generator.randint(1, count) for _ in range(count)])


if __name__ == "__main__":
    main()
