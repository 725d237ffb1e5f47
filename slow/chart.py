#!/usr/bin/env python3
"""Looks at the chart's pixels after killing a real browser, and times it with a full book.

    stet build && python3 -B slow/chart.py site/tmp/site
"""
import json
import time
import zlib

from books import area_round, book_of, made_up_peak
from chromium import Browser
from playing import hover, leave_text, run_cases, set_off, tally

# Pixels to a cell on the map, at 1280 by 800.
cell_pixels = 13


def fly(browser, code, seconds):
    browser.hold_key(code)
    time.sleep(seconds)
    browser.call("Input.dispatchKeyEvent", type="keyUp", code=code, key=code)


def grounds(browser, cells):
    """Opens the chart, and says how the picture of it looks at each cell."""
    geese = browser.run(f"""{{
        const [sky, land] = [".sky", ".country"].map(it => document.querySelector(it).getBoundingClientRect());
        [(sky.x + sky.width / 2 - land.x) / {cell_pixels}, (sky.y + sky.height / 2 - land.y) / {cell_pixels}] }}""")
    browser.click("Chart")
    browser.until(lambda: browser.texts(".chart"))
    browser.click("Zoom out")
    time.sleep(3)
    browser.run("document.querySelectorAll('.chart-pin, .place-name, .grid, .route').forEach(it => it.style.opacity = 0)")
    picture = browser.call("Page.captureScreenshot")["data"]
    colors = browser.run(f"""(async () => {{
        const bytes = Uint8Array.from(atob("{picture}"), it => it.charCodeAt(0));
        const pen = new OffscreenCanvas(1280, 800).getContext("2d");
        pen.drawImage(await createImageBitmap(new Blob([bytes])), 0, 0);
        const perch = document.querySelector(".perch").getBoundingClientRect();
        const scale = document.querySelector(".patch").transform.baseVal[1].matrix.a;
        return {json.dumps(cells)}.map(([x, y]) => [...pen.getImageData(
            perch.x + 1 + (x + 0.5 - {geese[0]}) * scale, perch.y + 1 + (y + 0.5 - {geese[1]}) * scale, 1, 1).data]);
    }})()""")
    return ["blank" if color[:3] == [0xF6, 0xEC, 0xD2] else "charted" for color in colors]


def a_flight_and_a_crash(profile):
    with Browser(profile) as browser:
        hover(browser)
        fly(browser, "ArrowRight", 10)
        time.sleep(5)

    with Browser(profile) as browser:
        hover(browser)
        assert grounds(browser, [(120, 10), (120, 60)]) == ["charted", "blank"]
        assert browser.run("document.querySelector('.route').getTotalLength()") > 200


def two_windows_and_a_new_country(profile):
    with Browser(profile) as browser:
        for code in ["ArrowRight", "ArrowLeft"]:
            browser.open_window()
            hover(browser)
            if code == "ArrowRight":
                first = browser.session
        second, browser.session = browser.session, first
        fly(browser, "ArrowRight", 10)
        browser.session = second
        fly(browser, "ArrowLeft", 10)
        hover(browser)
        assert grounds(browser, [(120, 0), (-120, 0)]) == ["charted", "charted"]
        set_off(browser)
        time.sleep(2)

    with Browser(profile) as browser:
        hover(browser)
        assert grounds(browser, [(0, 20), (45, 0), (-45, 0)]) == ["charted", "blank", "blank"]
        assert browser.run("document.querySelector('.route').getBBox().width") < 200


def long_journey(row_length):
    """18,000 entries, and the 40,000 km of flying that they'd take, to and fro in rows."""
    def position(distance):
        row, along = divmod(distance, row_length)
        return (row_length - along if row % 2 else along), 50 * row + along % 200 // 40

    def entry(number):
        x, y = position(22 * number)
        place = made_up_peak(x, y + number * 7 % 29 - 14, 400 + number * 37 % 900)
        return {"place": place, "name": f"Tor No. {number}", "view": area_round(x, y, 33, 22)}

    def leg(start):
        points = [position(distance) for distance in range(start, start + 801, 4)]
        body = json.dumps({"views": [area_round(x, y, 33, 22) for x, y in points],
                           "strokes": [{"is_flight_back": False, "points": [[100 * x, 100 * y] for x, y in points]}]})
        return f"{zlib.crc32(body.encode())} {body}"

    book = book_of([entry(number) for number in range(18_000)])
    return book, [leg(start) for start in range(0, 22 * 18_000, 800)]


def timed(browser, label, script):
    """Runs the script, and checks how long it takes to draw, and the longest freeze that follows."""
    drawn, freeze = browser.run(f"""(async () => {{
        const frame = () => new Promise(done => requestAnimationFrame(() => setTimeout(done)));
        const start = performance.now();
        {script};
        await frame();
        let last = performance.now(), freeze = 0;
        const drawn = last - start;
        while (last - start < 4000) {{
            await frame();
            freeze = Math.max(freeze, performance.now() - last);
            last = performance.now();
        }}
        return [drawn, freeze];
    }})()""")
    print(f"  {label}: {drawn:.0f} ms, and then no frame over {freeze:.0f} ms", flush=True)
    assert drawn < 1000 and freeze < 500


def a_full_book(profile, row_length):
    book, legs = long_journey(row_length)
    leave_text(profile, book)
    with Browser(profile) as browser:
        hover(browser)
        browser.run(f"""new Promise(done => indexedDB.open("stet-files/").onsuccess = event => {{
            const change = event.target.result.transaction("files", "readwrite");
            {json.dumps(legs)}.forEach((text, number) => change.objectStore("files").put(
                {{key: "chart/2018/made-up-" + number, name: "leg.txt", type: "", lastModified: 0, body: new Blob([text])}}));
            change.oncomplete = () => done(true);
        }})""")
        hover(browser)
        press = lambda label: f"document.querySelector('{label}').click()"
        search = lambda text: f"""const box = document.querySelector("#search"); box.value = "{text}";
            box.dispatchEvent(new Event("input", {{bubbles: true}}))"""
        total = lambda: sum(int(text) if text.isdigit() else 1 for text in browser.texts(".chart-pin"))
        timed(browser, "hover", "")
        timed(browser, "open", press("#chart-button"))
        assert total() == tally(browser) >= 18_000
        assert not any("chart" in alert for alert in browser.texts("[role=alert]"))
        timed(browser, "search", search("tor no. 17"))
        assert total() == 1111 and browser.texts(".found")[0].startswith("1,111 of 18,0")
        timed(browser, "clear", search(""))
        timed(browser, "pan", """document.querySelector(".chart").dispatchEvent(
            new KeyboardEvent("keydown", {key: "ArrowLeft", bubbles: true}))""")
        for _ in range(3):
            timed(browser, "zoom", press('[aria-label="Zoom in"]'))


def a_full_book_in_one_line(profile):
    a_full_book(profile, 400_000)


def a_full_book_that_covers_the_sheet(profile):
    a_full_book(profile, 5_500)


if __name__ == "__main__":
    run_cases(a_flight_and_a_crash, two_windows_and_a_new_country, a_full_book_in_one_line,
              a_full_book_that_covers_the_sheet)
