#!/usr/bin/env python3
"""Kills the browser in the middle of a game, and checks that the game is as it was left.

A page test can't do this, so it drives Chromium itself.
"""
import sys
import tempfile
import time

from chromium import becomes_true, doomed_browser, served_site
from game_page import press, shown, use


def survives_a_crash(site, seconds_before_playing, tools):
    with tempfile.TemporaryDirectory(ignore_cleanup_errors=True) as profile:
        with doomed_browser(profile, site) as browser:
            time.sleep(seconds_before_playing)
            press(browser, "ArrowUp")
            for tool in tools:
                use(browser, tool)
            left = shown(browser)
            time.sleep(3)

        with doomed_browser(profile, site) as browser:
            is_kept = becomes_true(lambda: shown(browser) == left)
            print(f"{' and '.join(tools)}: left {left}, and came back to {shown(browser)}")
            return is_kept


# Chromium first writes localStorage to disk after five seconds, and less often from then on. So
# the first game has nothing there when it's killed, and the second has its field but not its digs.
with served_site() as site:
    results = [
        survives_a_crash(site, 0, ["Probe"]),
        survives_a_crash(site, 8, ["Shovel", "Trowel"]),
    ]

sys.exit(0 if all(results) else 1)
