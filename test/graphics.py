#!/usr/bin/env python3
"""Crashes Chromium's graphics process, and checks that the window then looks as it did.

A page test can't do this, so it drives Chromium itself, on a software GPU.
"""
import json
import sys
import tempfile
import time

from chromium import becomes_true, doomed_browser

# Chromium would otherwise give up the GPU at the third crash, and quit at the sixth.
KEEP_RESTARTING = "--disable-gpu-process-crash-limit"

FLAGS = [
    "--enable-gpu",
    "--use-angle=swiftshader",
    "--enable-unsafe-swiftshader",
    "--ignore-gpu-blocklist",
    "--enable-gpu-rasterization",
    "--window-size=1366,900",
    # A part of the window that's painted again alone can differ by a shade from the whole.
    "--disable-partial-raster",
    KEEP_RESTARTING,
]

failures = []


def dig(layer, technique):
    """A dig in E2."""
    return {"dig": [{"square": {"column": 4, "row": 1}, "layer": layer}, technique]}


def open_game(browser, moves, field=1):
    """Loads a game with threats, and with these moves already made."""
    key = "Object.keys(localStorage).find(key => key.endsWith('unsent/diary'))"
    assert becomes_true(lambda: browser.evaluate(key))
    save = json.dumps({"field": field, "moves": moves, "has_threats": True})
    browser.evaluate(f"localStorage[{key}] = {json.dumps(save)}; window.isOld = true")
    browser.call("Page.reload")
    assert becomes_true(lambda: not browser.evaluate("window.isOld") and browser.shown())
    browser.evaluate("addEventListener('contextlost', () => window.wasLost = true, true)")


def press(browser, key):
    browser.evaluate(
        f"""document.querySelector('.field').dispatchEvent(
            new KeyboardEvent('keydown', {{ key: '{key}', bubbles: true, cancelable: true }}))"""
    )


def click(browser, label):
    button = f"[...document.querySelectorAll('button')].find(it => it.innerText == '{label}')"
    assert becomes_true(lambda: browser.evaluate(f"!!{button}")), f"there's no {label}"
    browser.evaluate(f"{button}.click()")


def picture(browser):
    # Reading a canvas itself could move it off the GPU, and out of a crash's reach.
    return browser.call("Page.captureScreenshot", optimizeForSpeed=True)["data"]


def at_rest(look):
    """What `look` gives, once the page's animations have ended."""
    pictures = []

    def is_still():
        time.sleep(0.2)
        pictures.append(look())
        return pictures[-3:].count(pictures[-1]) == 3

    # A software GPU takes about ten seconds over its first picture.
    assert becomes_true(is_still, seconds=90), "the page never came to rest"
    return pictures[-1]


def crash(browser):
    browser.evaluate("window.wasLost = false")
    browser.call("Browser.crashGpuProcess")
    assert becomes_true(lambda: browser.evaluate("wasLost")), "no canvas was lost"


def expect_picture(browser, name, expected):
    is_kept = becomes_true(lambda: picture(browser) == expected, seconds=40)
    print(f"{name}: {'looks as it did' if is_kept else 'has changed'}")
    if not is_kept:
        failures.append(name)


def expect_to_outlast_a_crash(browser, name):
    before = at_rest(lambda: picture(browser))
    crash(browser)
    expect_picture(browser, name, before)


def check_the_field(browser):
    open_game(browser, ["end_season"])
    for key in ["ArrowUp", "ArrowUp"]:
        press(browser, key)
    browser.use("Shovel")
    before = at_rest(lambda: picture(browser))
    for count in ["first", "second"]:
        crash(browser)
        expect_picture(browser, f"The field, after a {count} crash", before)
    assert browser.shown()[:3] == ["Field 1", "£74", "9"]


def check_the_report(browser):
    open_game(browser, [dig("ruin", "shovel"), dig("villa", "trowel")] + ["end_season"] * 10)
    totals = "[...document.querySelectorAll('.ending dd')].map(it => it.innerText)"
    assert browser.evaluate(totals) == ["0", "17", "23"]
    expect_to_outlast_a_crash(browser, "The villa")
    click(browser, "See the dug field")
    expect_to_outlast_a_crash(browser, "The dug field")


if __name__ == "__main__":
    with tempfile.TemporaryDirectory(ignore_cleanup_errors=True) as profile:
        with doomed_browser(profile, FLAGS) as browser:
            check_the_field(browser)
            check_the_report(browser)

    sys.exit(1 if failures else 0)
