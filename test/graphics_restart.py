#!/usr/bin/env -S python3 -B
"""The whole picture comes back by itself after the browser's graphics restart."""
import random
import time

from chromium import open_game, wait_until

# These have a GPU process draw the canvas, even on a machine with no GPU, and let it crash often.
GPU = ("--enable-gpu --use-gl=angle --use-angle=swiftshader --enable-unsafe-swiftshader "
       "--ignore-gpu-blocklist --enable-gpu-rasterization --disable-gpu-process-crash-limit").split()

# The share of the picture that may differ from an earlier one. Water trickles even at rest, and a
# flush moves the ball, the water and the silt. Without its scenery, over half of it differs.
AT_REST, IN_A_FLUSH = 0.01, 0.1


def picture(tab):
    return [pixel for row in tab.screenshot().crop(tab.boxes("canvas")[0], every=5) for pixel in row]


def expect_picture(tab, wanted, tolerance, when):
    def is_back():
        changed = sum(max(abs(a - b) for a, b in zip(*pair)) > 12 for pair in zip(picture(tab), wanted))
        return changed <= tolerance * len(wanted)

    wait_until(is_back, f"the picture didn't come back {when}")


def restart_graphics(tab):
    tab.run("""window.isRestored = false
        document.querySelector('canvas').addEventListener('contextrestored', () => isRestored = true)""")
    tab.send("Browser.crashGpuProcess")
    wait_until(lambda: tab.run("isRestored"), "the canvas wasn't lost and restored")


def slow_down(tab):
    """Runs the page's animation at `window.pace`, so that a flush outlasts a slow machine's restart."""
    tab.run("""{
        const ask = requestAnimationFrame
        let last, clock
        window.pace = 0.05
        window.requestAnimationFrame = paint => ask(now => {
            clock = last ? clock + (now - last) * pace : now
            last = now
            paint(clock)
        })
    }""")


# Ways for a restart to come. Each leaves the tab in the district that it was in.
def once(tab, district):
    restart_graphics(tab)


def again_before_it_is_over(tab, district):
    tab.send("Browser.crashGpuProcess")
    time.sleep(draw.uniform(0.3, 0.7))
    tab.send("Browser.crashGpuProcess")
    time.sleep(1)


def behind_another_tab(tab, district):
    other = tab.send("Target.createTarget", url="about:blank")["targetId"]
    wait_until(lambda: tab.run("document.hidden"), "the tab wasn't hidden")
    tab.send("Browser.crashGpuProcess")
    time.sleep(2)
    tab.send("Target.closeTarget", targetId=other)
    tab.send("Target.activateTarget", targetId=tab.target)


def as_the_district_opens(tab, district):
    tab.click("Bath Street")
    tab.send("Browser.crashGpuProcess")
    time.sleep(draw.uniform(0, 0.3))
    tab.click(district)
    time.sleep(1)


draw = random.Random(1)

with open_game(*GPU) as tab:
    tab.click("Follow the ball")
    mudlark_lane = picture(tab)
    restart_graphics(tab)
    expect_picture(tab, mudlark_lane, AT_REST, "with no move made")

    tab.open_gate("Duchess A 65")
    time.sleep(2)
    slow_down(tab)
    restart_graphics(tab)
    expect_picture(tab, mudlark_lane, IN_A_FLUSH, "in mid-flush")
    assert tab.texts(".gauges"), "the flush was over before the picture came back"
    tab.run("pace = 2")
    wait_until(lambda: tab.texts(".report"), "the flush didn't end")
    assert tab.texts(".tally strong") == ["334", "12", "65"]

    # However it comes, a finished job and one that's being planned look and stand as they did.
    for district in ["Mudlark Lane", "The Grand Collector"]:
        for name in ["Bath Street", district]:
            tab.click(name)
        wanted, page = picture(tab), tab.texts("main")
        for restart in draw.sample([once, again_before_it_is_over, behind_another_tab, as_the_district_opens], 4):
            restart(tab, district)
            expect_picture(tab, wanted, AT_REST, f"in {district}, after a restart {restart.__name__}")
            assert tab.texts("main") == page
