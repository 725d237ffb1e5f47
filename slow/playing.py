"""The steps that the scripts share. It serves the built page, whose folder is a script's argument."""
import json
import sys
import tempfile
import time

from chromium import Browser, serve

site = serve(sys.argv[1])


def run_cases(*cases):
    """Gives each case a new browser profile."""
    for case in cases:
        with tempfile.TemporaryDirectory(ignore_cleanup_errors=True) as profile:
            case(profile)
        print("ok:", case.__name__.replace("_", " "), flush=True)


def open_page(browser):
    """Returns his first words."""
    browser.visit(site)
    browser.until(lambda: browser.texts(".lines p"))
    return browser.texts(".lines p")[0]


def hover(browser):
    open_page(browser)
    browser.click("Hover")


def set_off(browser):
    """Throws away a book that has entries, for a new country."""
    browser.click("New country")
    browser.until(lambda: browser.texts("dialog[open]"))
    browser.click("Set off")


def tally(browser):
    return int(browser.texts(".tally")[0].split()[0].replace(",", ""))


def saved_book(browser):
    return json.loads(browser.run("localStorage.travelogue") or '{"entries": []}')


def leave_text(profile, text):
    """Leaves the browser as a page with no spare copies did."""
    # Chromium doesn't always write a large text to disk, even as it quits.
    for _ in range(5):
        with Browser(profile) as browser:
            browser.visit(f"{site}/licenses.txt")
            if browser.run("localStorage.travelogue") == text:
                return
            browser.run(f"void (localStorage.travelogue = {json.dumps(text)})")
            time.sleep(1)
            browser.quit()

    raise AssertionError("the text never reached the disk")
