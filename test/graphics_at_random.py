#!/usr/bin/env python3
"""Checks that a crash of the graphics process, at any moment of play, changes no picture.

On each screen it takes some random steps, and then takes them again with crashes among them. Every
canvas on the page must end up the same both times. A number after its name draws other steps.
"""
import json
import pathlib
import random
import sys
import tempfile

from chromium import KEEP_RESTARTING, at_rest, becomes_true, doomed_browser, served_site
from game_page import button_for, click, open_game, press

SAVE = pathlib.Path(__file__).parent.parent / "site/src/rules/saves/field-7.json"
century = json.loads(SAVE.read_text())["moves"]
rng = random.Random(int(sys.argv[1]) if sys.argv[1:] else 1)


def canvases(browser):
    return browser.evaluate(
        """[...document.querySelectorAll('canvas')].map(canvas =>
            new Int32Array(
                canvas.getContext('2d').getImageData(0, 0, canvas.width, canvas.height).data.buffer
            ).reduce((hash, pixel) => hash * 31 + pixel | 0, 0))"""
    )


def take(browser, step):
    if step == "crash":
        browser.crash_graphics()
    elif step == "See the dug field":
        click(browser, step)
    elif step.startswith("Arrow"):
        press(browser, step)
    else:
        browser.evaluate(f"{button_for(step)}?.click()")


def play(browser, moves, steps):
    open_game(browser, moves, field=7)
    for step in steps:
        take(browser, step)
    return at_rest(lambda: canvases(browser))


def is_unchanged_by_crashes(browser, screen, width):
    size = {"width": width, "height": 800, "deviceScaleFactor": 1, "mobile": False}
    browser.call("Emulation.setDeviceMetricsOverride", **size)
    choices = ["ArrowUp", "ArrowDown", "ArrowLeft", "ArrowRight", "Shovel", "Trowel", "Probe"]
    steps = ["ArrowUp"] + rng.choices(choices, k=6)
    moves, steps = {
        "dig": (century[: rng.randrange(len(century))], steps),
        "report": (century, []),
        "look back": (century, ["See the dug field"] + steps),
    }[screen]
    expected = play(browser, moves, steps)
    assert any(expected), "nothing was painted"

    # The steps after a crash are taken while the graphics are still down.
    steps.insert(rng.randint(0, len(steps)), "crash")
    play(browser, moves, steps)
    is_kept = becomes_true(lambda: canvases(browser) == expected)
    browser.crash_graphics()
    is_kept = is_kept and becomes_true(lambda: canvases(browser) == expected)
    verdict = "the same" if is_kept else "changed"
    print(f"{screen}, {width} wide, after {len(moves)} moves and {steps}: {verdict}")
    return is_kept


# Without a GPU, a crash loses the canvases just the same, and they're far quicker to paint.
with served_site() as site, tempfile.TemporaryDirectory(ignore_cleanup_errors=True) as profile:
    with doomed_browser(profile, site, [KEEP_RESTARTING]) as browser:
        screens = [("dig", 1366), ("dig", 390), ("report", 1366), ("look back", 390)]
        results = [is_unchanged_by_crashes(browser, *screen) for screen in screens]

sys.exit(0 if all(results) else 1)
