#!/usr/bin/env python3
"""Crashes Chromium's graphics process, and checks that the window then looks as it did.

A page test can't do this, so it drives Chromium itself, on a software GPU.
"""
import json
import sys
import tempfile
import time

from chromium import becomes_true, doomed_browser

FLAGS = [
    "--enable-gpu",
    "--use-angle=swiftshader",
    "--enable-unsafe-swiftshader",
    "--ignore-gpu-blocklist",
    "--enable-gpu-rasterization",
    # Chromium would otherwise give up the GPU at the third crash, and quit at the sixth.
    "--disable-gpu-process-crash-limit",
    "--window-size=1366,900",
]

failures = []


def dig(layer, technique):
    """A dig in E2."""
    return {"dig": [{"square": {"column": 4, "row": 1}, "layer": layer}, technique]}


def open_game(browser, moves):
    """Loads field 1, with threats, and with these moves already made."""
    key = "Object.keys(localStorage).find(key => key.endsWith('unsent/diary'))"
    assert becomes_true(lambda: browser.evaluate(key))
    save = json.dumps({"field": 1, "moves": moves, "has_threats": True})
    browser.evaluate(f"localStorage[{key}] = {json.dumps(save)}; window.isOld = true")
    browser.call("Page.reload")
    assert becomes_true(lambda: not browser.evaluate("window.isOld") and browser.shown())
    browser.evaluate("addEventListener('contextrestored', () => window.wasRestored = true, true)")


def press(browser, key):
    browser.evaluate(
        f"""document.querySelector('.field').dispatchEvent(
            new KeyboardEvent('keydown', {{ key: '{key}', bubbles: true, cancelable: true }}))"""
    )


def click(browser, label):
    button = f"[...document.querySelectorAll('button')].find(it => it.innerText == '{label}')"
    assert becomes_true(lambda: browser.evaluate(f"!!{button}")), f"there's no {label}"
    browser.evaluate(f"{button}.click()")


def picture(browser):
    # Reading a canvas itself could move it off the GPU, and out of a crash's reach.
    return browser.call("Page.captureScreenshot", optimizeForSpeed=True)["data"]


def still_picture(browser):
    """The window, once its animations have ended."""
    pictures = []

    def is_still():
        time.sleep(0.2)
        pictures.append(picture(browser))
        return pictures[-3:].count(pictures[-1]) == 3

    assert becomes_true(is_still), "the page never came to rest"
    return pictures[-1]


def crash(browser):
    browser.evaluate("window.wasRestored = false")
    browser.call("Browser.crashGpuProcess")
    assert becomes_true(lambda: browser.evaluate("wasRestored")), "no canvas was lost"


def expect_picture(browser, name, expected):
    is_kept = becomes_true(lambda: picture(browser) == expected)
    print(f"{name}: {'looks as it did' if is_kept else 'has changed'}")
    if not is_kept:
        failures.append(name)


def expect_to_outlast_a_crash(browser, name):
    before = still_picture(browser)
    crash(browser)
    expect_picture(browser, name, before)


def check_the_field(browser):
    open_game(browser, ["end_season"])
    for key in ["ArrowUp", "ArrowUp"]:
        press(browser, key)
    browser.use("Shovel")
    before = still_picture(browser)
    for count in ["first", "second"]:
        crash(browser)
        expect_picture(browser, f"The field, after a {count} crash", before)
    assert browser.shown()[:3] == ["Field 1", "£74", "9"]


def check_the_report(browser):
    open_game(browser, [dig("ruin", "shovel"), dig("villa", "trowel")] + ["end_season"] * 10)
    totals = "[...document.querySelectorAll('.ending dd')].map(it => it.innerText)"
    assert browser.evaluate(totals) == ["0", "17", "23"]
    expect_to_outlast_a_crash(browser, "The villa")
    click(browser, "See the dug field")
    expect_to_outlast_a_crash(browser, "The dug field")


with tempfile.TemporaryDirectory(ignore_cleanup_errors=True) as profile:
    with doomed_browser(profile, FLAGS) as browser:
        check_the_field(browser)
        check_the_report(browser)

sys.exit(1 if failures else 0)
