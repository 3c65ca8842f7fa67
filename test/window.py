"""Measures where a picture and its parts are in the browser's window."""
import collections

PROJECTOR = (1280, 720)
WINDOWS = [PROJECTOR, (400, 800), (3840, 400), (3840, 2160)]
# This comes from NOTES.md.
MOST_THAT_FIT_A_WINDOW = 24

Box = collections.namedtuple("Box", "left top right bottom")


def boxes(tab, selector):
    """Where each of these elements is in the window."""
    found = tab.run(f"""
        [...document.querySelectorAll('{selector}')]
            .map((element) => element.getBoundingClientRect())
            .map((box) => [box.left, box.top, box.right, box.bottom])""")
    return [Box(*box) for box in found]


def is_inside(words, place):
    """Only widths are compared, since a line of text has blank space above and below it."""
    return place.left <= words.left and words.right <= place.right


def check_framing(tab, path, count, window):
    """A short race is as large as the window allows. A long one keeps its size, and scrolls."""
    print("framing", path, count, window)
    tab.open(path, *window)
    (page,) = boxes(tab, ".page")
    width, height = map(int, tab.run("document.documentElement.getAttribute('viewBox')").split()[2:])
    if count <= MOST_THAT_FIT_A_WINDOW:
        scale = min(window[0] / width, window[1] / height)
        left, top = (window[0] - scale * width) / 2, (window[1] - scale * height) / 2
        expected = Box(left, top, left + scale * width, top + scale * height)
        travel = [0, 0]
    else:
        expected = Box(0, 0, width, height)
        travel = [max(0, width - window[0]), max(0, height - window[1])]
    assert all(abs(a - b) < 0.1 for a, b in zip(page, expected)), (page, expected)
    assert tab.run("scrollTo(1e6, 1e6); [scrollX, scrollY]") == travel
