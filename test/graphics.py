#!/usr/bin/env python3
"""Crashes Chromium's graphics process, and checks that the window then looks as it did.

A page test can't do this, so it drives Chromium itself, on a software GPU.
"""
import sys
import tempfile

from chromium import KEEP_RESTARTING, at_rest, becomes_true, doomed_browser, served_site
from game_page import click, open_game, press, shown, use

FLAGS = [
    "--enable-gpu",
    "--use-angle=swiftshader",
    "--enable-unsafe-swiftshader",
    "--ignore-gpu-blocklist",
    "--enable-gpu-rasterization",
    "--window-size=1366,900",
    # A part of the window that's painted again alone can differ by a shade from the whole.
    "--disable-partial-raster",
    KEEP_RESTARTING,
]

failures = []


def dig(layer, technique):
    """A dig in E2."""
    return {"dig": [{"square": {"column": 4, "row": 1}, "layer": layer}, technique]}


def picture(browser):
    # Reading a canvas itself could move it off the GPU, and out of a crash's reach.
    return browser.call("Page.captureScreenshot", optimizeForSpeed=True)["data"]


def expect_picture(browser, name, expected):
    is_kept = becomes_true(lambda: picture(browser) == expected, seconds=40)
    print(f"{name}: {'looks as it did' if is_kept else 'has changed'}")
    if not is_kept:
        failures.append(name)


def expect_to_outlast_a_crash(browser, name):
    before = at_rest(lambda: picture(browser))
    browser.crash_graphics()
    expect_picture(browser, name, before)


def check_the_field(browser):
    open_game(browser, ["end_season"])
    for key in ["ArrowUp", "ArrowUp"]:
        press(browser, key)
    use(browser, "Shovel")
    before = at_rest(lambda: picture(browser))
    for count in ["first", "second"]:
        browser.crash_graphics()
        expect_picture(browser, f"The field, after a {count} crash", before)
    assert shown(browser)[:3] == ["Field 1", "£74", "9"]


def check_the_report(browser):
    open_game(browser, [dig("ruin", "shovel"), dig("villa", "trowel")] + ["end_season"] * 10)
    totals = "[...document.querySelectorAll('.ending dd')].map(it => it.innerText)"
    assert browser.evaluate(totals) == ["0", "17", "23"]
    expect_to_outlast_a_crash(browser, "The villa")
    click(browser, "See the dug field")
    expect_to_outlast_a_crash(browser, "The dug field")


with served_site() as site, tempfile.TemporaryDirectory(ignore_cleanup_errors=True) as profile:
    with doomed_browser(profile, site, FLAGS) as browser:
        check_the_field(browser)
        check_the_report(browser)

sys.exit(1 if failures else 0)
