#!/usr/bin/env python3
"""Downloads the longest books in a real browser, and opens each file.

    stet build && python3 -B slow/download.py site/tmp/site
"""
import pathlib
import time

from books import book_of, made_up_peak, survey
from chromium import Browser
from playing import hover, leave_text, run_cases, saved_book

real_places = survey({"left": -1650, "top": -1650, "right": 1650, "bottom": 1650})


def journey_past(places):
    """The book that he might write of these places."""
    def entry(number, place):
        x, y = place["spot"]["x"], place["spot"]["y"]
        view = {"left": x - 32, "top": y - 30, "right": x + 33, "bottom": y + 30}
        return {"place": place, "name": f"Place {number}", "view": view, "is_glimpse": number % 4 > 0}

    return book_of([entry(*pair) for pair in enumerate(places)])


def postscripts(entries):
    """How each entry's postscript begins."""
    sizes, records = {}, []
    for entry in entries:
        size, earlier = entry["place"]["size"], sizes.setdefault(entry["place"]["kind"], [])
        records.append((size > max(earlier, default=size), size < min(earlier, default=size)))
        earlier.append(size)

    for entry, (was_greatest, was_least) in zip(entries, records):
        size, kind = entry["place"]["size"], sizes[entry["place"]["kind"]]
        is_alone = kind.count(size) == 1
        if is_alone and size == max(kind):
            yield "★"
        else:
            yield "P" if was_greatest or (was_least and not (is_alone and size == min(kind))) else ""


def download_and_open(profile, book):
    leave_text(profile, book)
    folder = pathlib.Path(profile, "downloads")
    with Browser(profile) as browser:
        browser.call("Browser.setDownloadBehavior", behavior="allow", downloadPath=str(folder))
        hover(browser)
        entries = saved_book(browser)["entries"]
        start = time.monotonic()
        browser.click("Download the travelogue")
        has_failed = lambda: browser.run("document.body.textContent.includes('Something went wrong')")
        browser.until(lambda: time.sleep(1) or any(folder.glob("*.html")) or has_failed(), seconds=600)
        assert not has_failed()
        [file] = folder.iterdir()
        print(f"  {len(entries)} entries: {file.stat().st_size / 1e6:.0f} MB in {time.monotonic() - start:.0f} s", flush=True)
        assert file.stat().st_size < 100e6

        browser.visit(file.as_uri())
        browser.until(lambda: browser.run("location.protocol == 'file:' && document.readyState == 'complete'"))
        assert browser.run("document.querySelector('.chart .coast').getBBox().width") > 0
        assert browser.run("document.querySelectorAll('article svg').length") == 500
        names, captions, words, notes = (browser.texts(f"article {tag}") for tag in ["h2", "small", "p", "em"])
        assert names == [entry["name"] for entry in entries]
        for number, entry in enumerate(entries):
            figure = f"{entry['place']['size']:,}\xa0"
            assert captions[number].startswith(f"No. {number + 1} · ") and figure in captions[number]
            assert f"At {figure}" in words[number]
        assert [note[:1] for note in notes] == list(postscripts(entries))


def eleven_thousand_places(profile):
    download_and_open(profile, journey_past(real_places[:11_000]))


def a_full_book(profile):
    count = len(real_places)
    while len(book := journey_past(real_places[:count])) > 5_240_000:
        count -= (len(book) - 5_240_000) // 250 + 1
    download_and_open(profile, book)


def a_full_book_from_far_and_wide(profile):
    """Made-up peaks, whose views are dotted all over the chart, so that it's as busy as can be."""
    def peak(number):
        return made_up_peak(number % 112 * 140 - 8000, number // 112 * 140 - 9999, 400 + number * 37 % 900)

    download_and_open(profile, journey_past([peak(number) for number in range(18_000)]))


if __name__ == "__main__":
    run_cases(eleven_thousand_places, a_full_book, a_full_book_from_far_and_wide)
