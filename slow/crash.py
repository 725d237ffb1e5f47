#!/usr/bin/env python3
"""Kills a real browser, which the page tests can only pretend to do.

    stet build && python3 -B slow/crash.py site/tmp/site
"""
import time

from books import area_round, book_of, made_up_peak
from chromium import Browser
from playing import leave_text, open_page, run_cases, saved_book, set_off, site, tally


def far_off_peaks(seed, count):
    """A book of made-up peaks, each as long to write as a real entry that's far from the start."""
    def entry(number):
        x, y = 100_000 + 15 * number, -20_000
        place = {**made_up_peak(x, y, 400 + number % 900), "facing": {"x": 0, "y": 0}}
        return {"place": place, "name": f"Tor No. {number}", "view": area_round(x, y, 22, 22), "is_glimpse": True}

    return book_of([entry(number) for number in range(count)], seed)


def fly_and_crash(profile, more):
    with Browser(profile) as browser:
        open_page(browser)
        goal = tally(browser) + more
        browser.hold_key("ArrowRight")
        browser.until(lambda: tally(browser) >= goal)
        noted = saved_book(browser)["entries"]
        assert len(noted) >= goal and not browser.texts("[role=alert]")
        time.sleep(2)

    with Browser(profile) as browser:
        greeting = open_page(browser)
        entries = saved_book(browser)["entries"]
        assert entries[:len(noted)] == noted, f"{len(entries)} entries are left of {len(noted)}"
        assert greeting.startswith(f"I have named {len(entries):,} places"), greeting


def a_first_flight(profile):
    fly_and_crash(profile, 50)


def a_book_that_is_nearly_full(profile):
    leave_text(profile, far_off_peaks(2018, 17_000))
    fly_and_crash(profile, 10)


def a_given_name_in_a_book_that_is_nearly_full(profile):
    leave_text(profile, far_off_peaks(2018, 17_000))
    with Browser(profile) as browser:
        open_page(browser)
        browser.click("Name one")
        for name, answer in [("tor no. 16999", ".refusal"), ("Mount Zoë", ".waiting-name")]:
            browser.until(lambda: browser.texts("dialog[open]"))
            browser.run("document.querySelector('#given-name').select()")
            browser.call("Input.insertText", text=name)
            start = time.monotonic()
            browser.click("Give it to him")
            browser.until(lambda: browser.texts(answer))
            print(f"  {name}: answered in {time.monotonic() - start:.2f} s", flush=True)
            assert time.monotonic() - start < 1

        browser.until(lambda: browser.texts(".lines h2") == ["Mount Zoë"], seconds=240)
        time.sleep(2)

    with Browser(profile) as browser:
        open_page(browser)
        assert [entry["name"] for entry in saved_book(browser)["entries"]].count("Mount Zoë") == 1


def a_new_country(profile):
    leave_text(profile, far_off_peaks(7, 3))
    with Browser(profile) as browser:
        open_page(browser)
        assert browser.texts(".entry h3") == ["Tor No. 2", "Tor No. 1", "Tor No. 0"]
        set_off(browser)
        time.sleep(2)
        new_book = saved_book(browser)

    with Browser(profile) as browser:
        open_page(browser)
        assert saved_book(browser) == new_book and new_book["seed"] != 7 and not browser.texts("[role=alert]")


def a_damaged_book_that_fills_the_storage(profile):
    leave_text(profile, far_off_peaks(7, 17_000)[:-9])
    with Browser(profile) as browser:
        open_page(browser)
        browser.until(lambda: browser.texts(".entry h3") == ["Pebbleley Tor"])
        assert "travelogue.unread" not in browser.run("Object.keys(localStorage)") and saved_book(browser)["entries"]
        time.sleep(2)

    for notices in [1, 0]:
        with Browser(profile) as browser:
            open_page(browser)
            assert len(browser.texts("[role=alert]")) == notices and "Pebbleley Tor" in browser.texts(".entry h3")
            if notices:
                browser.click("Dismiss")
                time.sleep(2)


def a_reload_straight_after_a_dismissal(profile):
    with Browser(profile) as browser:
        for number in range(10):
            browser.visit(f"{site}/licenses.txt")
            browser.run(f"localStorage.travelogue = 'damage {number}'")
            open_page(browser)
            browser.click("Dismiss")
            open_page(browser)
            assert not browser.texts("[role=alert]")


def data_that_is_erased_while_the_page_is_open(profile):
    leave_text(profile, far_off_peaks(7, 3))
    with Browser(profile) as browser:
        open_page(browser)
        time.sleep(1)
        browser.call("Storage.clearDataForOrigin", origin=site, storageTypes="all")
        browser.until(lambda: browser.texts(".entry h3") == ["Pebbleley Tor"])
        time.sleep(2)
        assert not browser.texts("[role=alert]")

    with Browser(profile) as browser:
        open_page(browser)
        assert browser.texts(".entry h3") == ["Pebbleley Tor"] and not browser.texts("[role=alert]")


if __name__ == "__main__":
    run_cases(a_first_flight, a_book_that_is_nearly_full, a_given_name_in_a_book_that_is_nearly_full,
              a_new_country, a_damaged_book_that_fills_the_storage, a_reload_straight_after_a_dismissal,
              data_that_is_erased_while_the_page_is_open)
