#!/usr/bin/env -S python3 -B
"""Back from another address returns to the tab's district and plan, as a reload does."""
from chromium import open_game, wait_until

# The browser either kept the page alive while the tab was away, or has to load it again.
for flags in [[], ["--disable-features=BackForwardCache"]]:
    with open_game(*flags) as tab:
        tab.choose("Terrier A 35")
        tab.click("Bath Street")
        tab.run("window.is_same_page = true")
        tab.send("Page.navigate", url=tab.run("location.origin") + "/icon.svg")
        wait_until(lambda: not tab.texts("canvas"), "the tab didn't leave the game")

        history = tab.send("Page.getNavigationHistory")
        tab.send("Page.navigateToHistoryEntry", entryId=history["entries"][history["currentIndex"] - 1]["id"])
        wait_until(lambda: tab.texts("canvas"), "the game didn't come back")
        if flags:
            assert not tab.run("window.is_same_page"), "the page wasn't loaded again"
        assert tab.texts("h2") == ["Bath Street"]
        assert tab.texts(".choice:has(:checked), .water output") == ["Terrier32 in", "Gate A", "35 barrels"]
