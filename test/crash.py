#!/usr/bin/env python3
"""A day comes back as far on as it was kept, after the browser has been killed outright."""
import sys
import time

sys.dont_write_bytecode = True
from chromium import fresh_browser

with fresh_browser() as killed:
    killed.visit("/?seed=7")
    killed.click("Drive faster")
    killed.pause_at("11:30")
    killed.until("!!document.querySelector('.roadside')")
    killed.click("Ferry!")
    killed.click("Drive on")
    killed.until_paused()
    time.sleep(10)
    killed.kill()

    for address in ("/", "/?seed=7"):
        with fresh_browser(copy_of=killed) as browser:
            browser.visit(address)

            # The car would soon drive on from either the right time or a wrong one.
            first = browser.clock()
            if first != "11:30 am":
                browser.until(f"!document.querySelector('header').textContent.includes('{first}')")
            browser.click("Pause")
            assert browser.clock() == "11:30 am", f"{address} came back at {first}"
            assert "a fairy" in browser.story("11:00 am: Pip")
            assert browser.glovebox() == ["Road 7, 11:30 am"]
