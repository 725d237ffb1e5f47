#!/usr/bin/env python3
"""Flicks the land in a real browser whose processor is slowed, which the page tests can't do.

    stet build && python3 -B slow/flicks.py site/tmp/site
"""
import time

from books import survey
from chromium import Browser
from playing import hover, run_cases, saved_book


def flick(browser, times, seconds, pause):
    """A hand doesn't wait for the page, so these don't wait for their replies."""
    sky = browser.run("document.querySelector('.sky').getBoundingClientRect().toJSON()")
    mouse = lambda kind, share: browser.send("Input.dispatchMouseEvent", type=kind, button="left", buttons=1,
                                             x=sky["width"] * share, y=sky["y"] + 20, timestamp=time.time())
    for _ in range(times):
        mouse("mousePressed", 0.85)
        for step in range(1, 11):
            time.sleep(seconds / 10)
            mouse("mouseMoved", 0.85 - 0.07 * step)
        mouse("mouseReleased", 0.15)
        time.sleep(pause)


def flick_and_check(profile, width, height, slowdown, seconds, pause):
    """Returns each entry's kind, figure and spot."""
    with Browser(profile) as browser:
        browser.resize(width, height)
        hover(browser)
        browser.call("Emulation.setCPUThrottlingRate", rate=slowdown)
        flick(browser, 12, seconds, pause)
        stopped, entries, took = time.monotonic(), [], 0
        while time.monotonic() < stopped + 60:
            before, entries = entries, saved_book(browser)["entries"]
            if sum(entry["is_glimpse"] for entry in entries) > sum(entry["is_glimpse"] for entry in before):
                took = time.monotonic() - stopped
            time.sleep(1)

    # The flight was level, so what has gone by is one strip, which ends where he then spoke.
    last = entries[-1]["view"]
    assert not entries[-1]["is_glimpse"]
    seen = survey({**last, "left": min(entry["view"]["left"] for entry in entries)})
    written = [entry["place"] for entry in entries]
    missed = [place for place in seen if place["spot"]["x"] < last["left"] and place not in written]
    print(f"  {len(written)} places, the last noted {took:.0f} s after the flicks, and {len(missed)} missed", flush=True)
    assert len(written) > 80 and not missed and all(place in seen for place in written)
    return [(place["kind"], place["size"], place["spot"]["x"], place["spot"]["y"]) for place in written]


def a_slow_phone(profile):
    places = flick_and_check(profile, 844, 390, 4, 0.2, 0.3)
    for place in [("crater", 145, 154, -9), ("pass", 457, 157, -9), ("peak", 1000, 161, -12), ("gorge", 549, 164, -7)]:
        assert place in places
    assert ("peak", 1439, 674, -23) not in places


def a_large_window(profile, slowdown=1):
    places = flick_and_check(profile, 1920, 1080, slowdown, 0.15, 0.15)
    assert ("nested_pond", 17, 951, -18) in places and ("peak", 1439, 674, -23) in places


def a_slow_large_window(profile):
    a_large_window(profile, 4)


if __name__ == "__main__":
    run_cases(a_slow_phone, a_large_window, a_slow_large_window)
