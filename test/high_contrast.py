#!/usr/bin/env -S python3 -B
"""With forced colors, dark or light, the screen still shows what's won, what's chosen and how full."""
import json
import time
from collections import Counter

from chromium import open_game, wait_until

# The least contrast that WCAG asks of a mark, and of text.
PLAIN, READABLE = 3.0, 4.5


def luminance(color):
    linear = [it / 3294.6 if it <= 10 else ((it / 255 + 0.055) / 1.055) ** 2.4 for it in color]
    return 0.2126 * linear[0] + 0.7152 * linear[1] + 0.0722 * linear[2]


def contrast(one, other):
    darker, lighter = sorted([luminance(one), luminance(other)])
    return (lighter + 0.05) / (darker + 0.05)


class Screen:
    """The window as it is now. Everything is judged by its pixels."""

    def __init__(self, tab):
        # The stars are awarded one by one, and colors fade.
        tab.run("document.getAnimations().forEach(it => it.finish())")
        self.tab, self.crop = tab, tab.screenshot().crop
        self.paper = self.colors({"left": 0, "top": 0, "right": 4, "bottom": 4})[0]

    def colors(self, box):
        """The colors in a box, beginning with its background."""
        return [color for color, _ in Counter(pixel for row in self.crop(box) for pixel in row).most_common()]

    def stars(self, selector):
        """Each star there, as * if its middle is filled in, and o if it's an outline."""
        found = ""
        for box in self.tab.boxes(f"{selector} .star:not(.broken *)"):
            rows, ground = self.crop(box), self.colors(box)[0]
            ink = [(x, y) for y, row in enumerate(rows) for x, it in enumerate(row) if contrast(it, ground) >= PLAIN]
            assert ink, f"the star at {box} can't be seen"
            found += "*" if tuple(round(sum(axis) / len(ink)) for axis in zip(*ink)) in ink else "o"
        return found

    def marked(self, selector):
        return [contrast(self.colors(box)[0], self.paper) >= PLAIN for box in self.tab.boxes(selector)]

    def is_readable(self, box):
        ground, *others = self.colors(box)
        return any(contrast(color, ground) >= READABLE for color in others)

    def expect_bars(self, selector, shares):
        boxes = self.tab.boxes(f"{selector} .bar")
        assert len(boxes) == len(shares)
        for box, share in zip(boxes, shares):
            inked = [[contrast(it, self.paper) >= PLAIN for it in row] for row in self.crop(box)]
            middle = inked[len(inked) // 2]
            assert abs(sum(middle) / len(middle) - share) < 0.03, f"a bar in {selector} doesn't show {share:.0%}"
            assert any(row[-10] for row in inked), f"a bar in {selector} doesn't show where it ends"


# Each run of text that's in view under `root`, with its box. Stars are judged by their shape.
TEXTS = """root => {
    const found = [], walker = document.createTreeWalker(root, NodeFilter.SHOW_TEXT)
    for (let node; node = walker.nextNode();) {
        const range = new Range()
        range.selectNode(node)
        const box = range.getClientRects()[0]
        if (!box || !/\\w/.test(node.data)) continue
        const top = document.elementFromPoint(box.x + 1, box.bottom - 1)
        if (node.parentElement.closest('label, tr, h3, p, button, li, div, dialog').contains(top))
            found.push([node.data, box.toJSON()])
    }
    return found
}"""


def expect_readable(screen, root):
    texts = screen.tab.run(f"({TEXTS})(document.querySelector({json.dumps(root)}))")
    assert len(texts) >= 15
    unreadable = [text for text, box in texts if not screen.is_readable(box)]
    assert not unreadable, f"these can't be read: {unreadable}"


def look(tab):
    """Checks that every text, star, choice and bar on the page looks as its markup means it to."""
    def each(selector, answer):
        return tab.run(f"[...document.querySelectorAll({json.dumps(selector)})].map(it => {answer})")

    screen = Screen(tab)
    expect_readable(screen, "body")
    assert screen.stars("body") == "".join(each(".star:not(.broken *)", "it.matches('.lit') ? '*' : 'o'"))
    choices = "label:has([type=radio]), [aria-current], nav button"
    assert screen.marked(choices) == each(choices, "it.matches(':has(:checked), [aria-current=true]')")
    screen.expect_bars("body", each(".bar > div", "parseFloat(it.style.width) / 100"))
    return screen


def point_at(tab, selector):
    box = tab.boxes(selector)[0]
    tab.send("Input.dispatchMouseEvent", type="mouseMoved", x=box["x"] + 5, y=box["y"] + 5)


def hold_still(tab):
    """Stops the page's frames, so that a flush stays as it is until it's skipped."""
    tab.run("window.requestAnimationFrame = () => 0")
    time.sleep(0.6)


def play(tab):
    tab.click("The Grand Collector")
    for plan in ["Bulldog A 55", "Bulldog C 30", "Duchess A 100", "Bulldog C 40"]:
        tab.open_gate(plan)
        tab.click("Skip")
    assert tab.texts(".tally strong") == ["550", "75", "225"]
    screen = look(tab)
    assert [screen.stars(place) for place in [".report", ".best", "nav"]] == ["*oo", "*oo", "ooo" * 5 + "*oo"]
    assert screen.marked("nav button") == [False] * 5 + [True]
    screen.expect_bars(".tally", [1, 1, 1])

    # A plan that has been tried, and the foreman's advice, with the pointer on each kind of control.
    for label in ["Undo", "Ask the foreman"]:
        tab.click(label)
    wait_until(lambda: "“" in tab.texts(".foreman p")[0], "the foreman didn't answer")
    for selector in ["nav [aria-current=true]", "nav button", ".choice:has(:checked)", ".tries tbody tr"]:
        point_at(tab, selector)
        look(tab)

    tab.click("Rules")
    expect_readable(Screen(tab), ".help")
    tab.click("Back to the sewer")

    for label in ["Bath Street", "Bulldog", "Gate B"]:
        tab.click(label)
    tab.run("document.querySelector('.water input').focus({ focusVisible: true })")
    screen = look(tab)
    assert screen.marked(".balls .choice") == screen.marked(".gates .choice") == [False, True, False]
    assert screen.stars(".tally") == "ooo"

    # A flush, with the notice that it couldn't be saved.
    tab.run("Storage.prototype.setItem = () => { throw new DOMException('', 'QuotaExceededError') }")
    tab.open_gate("Terrier A 55")
    time.sleep(1)
    hold_still(tab)
    assert tab.texts(".notice")
    look(tab).expect_bars(".forces", [min(int(force) / 320, 1) for force in tab.texts(".forces .number")])


for theme in ["dark", "light"]:
    with open_game() as tab:
        tab.send("Emulation.setDeviceMetricsOverride", width=1280, height=1200, deviceScaleFactor=1, mobile=False)
        tab.send("Emulation.setEmulatedMedia", features=[
            {"name": "forced-colors", "value": "active"}, {"name": "prefers-color-scheme", "value": theme}])
        play(tab)
