"""Plays the game in a Browser, and reads what it shows. The scripts share it."""
import json

from chromium import becomes_true


def shown(browser):
    """The field's number, the funds, the weeks that are left and the free shelves."""
    return browser.evaluate(
        "[...document.querySelectorAll('.byline span, .accounts dd')].map(it => it.innerText)"
    )


def open_game(browser, moves, field=1):
    """Loads a game with threats, and with these moves already made."""
    key = "Object.keys(localStorage).find(key => key.endsWith('unsent/diary'))"
    assert becomes_true(lambda: browser.evaluate(key))
    save = json.dumps({"field": field, "moves": moves, "has_threats": True})
    browser.evaluate(f"localStorage[{key}] = {json.dumps(save)}; window.isOld = true")
    browser.call("Page.reload")
    assert becomes_true(lambda: not browser.evaluate("window.isOld") and shown(browser))


def wait_for(browser, element, name):
    assert becomes_true(lambda: browser.evaluate(f"!!{element}")), f"there's no {name}"


def press(browser, key):
    """Presses a key on the field. The first arrow chooses the middle square."""
    field = "document.querySelector('.field')"
    wait_for(browser, field, "field")
    browser.evaluate(
        f"""{field}.dispatchEvent(
            new KeyboardEvent('keydown', {{ key: '{key}', bubbles: true, cancelable: true }}))"""
    )


def click(browser, label):
    button = f"[...document.querySelectorAll('button')].find(it => it.innerText == '{label}')"
    wait_for(browser, button, label)
    browser.evaluate(f"{button}.click()")


def button_for(tool):
    return f"document.querySelector('[aria-label={tool}]')"


def use(browser, tool):
    """Surveys or digs the chosen square, and waits until that has been paid for."""
    wait_for(browser, button_for(tool), tool)
    before = shown(browser)
    browser.evaluate(f"{button_for(tool)}.click()")
    assert becomes_true(lambda: shown(browser) != before), f"{tool} did nothing"
