#!/usr/bin/env python3
"""After a link and Back, a reload has the tab's own day, whether or not the page was cached."""
import sys

sys.dont_write_bytecode = True
from chromium import fresh_browser

# Road 7, at Nan's, with Nora, Theo and Pip for the last leg.
LINK = (
    "/#iFUSdxIHP8RAF49y6OnsPfaDBlWabjr-wOaIwCsNwPCOwKydHgAECD6haAamAwZVmm46_sArDcDmiM"
    "DwjsArDcDmiMDwjsArDcDmiMDwjsArDcDmiMDwjsArDcDmiMDwjsDmiMArDcDwjsD6z-AHeDDg4ODg4O"
    "Dg4ODg4ODg4ODg4ODg4ODg4ODg4ODg4ODg4ODg4ODg4ODg4ODg4ODg4OAz"
)


def go_back(is_cached=True, is_older_browser=False, has_old_bookmarks=False):
    with fresh_browser(*[] if is_cached else ["--disable-back-forward-cache"]) as browser:
        if is_older_browser:
            browser.send("Page.addScriptToEvaluateOnNewDocument", source="delete window.navigation")
        browser.visit("/?seed=7")
        first_bookmarks = browser.value("JSON.stringify({ ...sessionStorage })")
        browser.click("Ferry!")
        browser.pause_at("9:30")
        browser.click("Drive faster")
        browser.until_paused()

        # Chromium may drop a page from its cache if it's left in the middle of a write.
        browser.until_saved()
        browser.value("window.wasHere = true")
        browser.visit(LINK)
        assert browser.clock() == "8:45 pm"
        if has_old_bookmarks:
            browser.value(f"Object.assign(sessionStorage, {first_bookmarks})")

        browser.leave_by("history.back()")
        assert bool(browser.value("window.wasHere")) == is_cached
        assert browser.clock() == "9:30 am", f"Back shows {browser.clock()}"
        browser.leave_by("location.reload()")
        browser.click("Pause")
        assert browser.clock() == "9:30 am", f"the reload shows {browser.clock()}"
        assert "a fairy" in browser.story("9:15 am: Pip")
        assert browser.glovebox() == ["Road 7, 9:30 am", "Road 7, 8:45 pm, at Nan's"]


go_back()
go_back(is_older_browser=True)
go_back(is_cached=False)

# This is how a browser restores its tabs after a crash.
go_back(is_cached=False, has_old_bookmarks=True)
