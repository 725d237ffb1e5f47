# Reviews

## 2027-01-08, at 970d290

I drove the built page in a real Chromium. I tried 20 odd names (markup, Hebrew, Arabic, emoji, 40 Ws) in his speech, on the map, in the entries, on the chart, in the download and after a reload. I also tried the name box by keyboard and on a phone, two windows, random play with the browser killed between rounds, books of up to 15,900 real places, and fast flights checked against a survey of every view that the chart recorded. Giving a name worked each time, and the crashes lost nothing.

### Bugs, worst first

**1. Quick flicks make him forget places that went by in full view, without a word.**
- Input: on a first visit, press Hover. Flick the land from right to left 12 times, across 70% of the map's width, and wait ten seconds.
- Right: every place that was wholly in view and has been left behind is in the book. SPEC.md says that he "remembers everything that you have already passed", and README.md's only exception is a flight back.
- Seen: some are never written down, though the chart has their ground as seen. The number varies from run to run.

  | Window | Each flick, and the pause after it | Places missed in each run |
  |-|-|-|
  | 844 by 390 | 0.2 s, 0.2 s | 8, 21 and 30, of about 104 |
  | 1920 by 1080 | 0.15 s, 0.15 s | 0, 0, 3, 4, 9 and 20, of about 95 |
  | 1280 by 800, with Chromium's CPU slowed 4 times | 0.2 s, 0.4 s | 18, 20 and 21, of about 37 |

  At 1920 by 1080, three of those runs missed the nested pond at (951, -18), so he went on longing to see one. Three missed the journey's highest peak, of 1,439 m at (674, -23). Holding an arrow key missed nothing, and nor did slower flicks at full CPU speed.

**2. A long book can't be downloaded.**
- Input: a book of 11,000 real places of the first country, put in localStorage with short names. Press "Download the travelogue". A flight with an arrow key held adds over two places a second at 1920 by 1080, so that's about 80 minutes of it.
- Right: the file. README.md lets a book grow to about 18,000 entries, and the download is the only way to keep one before "New country".
- Seen: it counts up for four minutes, then shows "Something went wrong" and gives no file. The console has `RangeError: Invalid string length`. 15,900 places gave no file either. 9,000 did, of 465 MB.

**3. A download all but stops while its tab is hidden.**
- Input: hold the right arrow for 45 seconds at 1920 by 1080, which makes 104 entries. Press "Download the travelogue", and switch to another tab.
- Right: the file in seconds. With the tab in front it takes 4.
- Seen: after six minutes it was at 37% and gaining one entry a minute, so it had over an hour to go. It finished within five seconds of coming back to the tab.

**4. A search misses some given names that aren't ASCII.** This one is small.
- Input: give `İpek Zoë Straße` to a peak, with its ë pasted as e and U+0308. Search for `zoë` with the usual ë, then for `STRASSE`, then for `ipek`.
- Right: that entry, since a search "matches any part of a name, ignoring case". The name box does refuse `İPEK ZOË STRASSE` as the same name. `ipek` is arguable, since it's İpek's lower case only by Turkish rules.
- Seen: "Nothing matches", all three times.

### For the owner to decide

- **Two windows can rename a place.** With Mount Alice waiting in one and Mount Bea in the other, I clicked the peak at (21, 6) in both at the same instant. In four tries of four, one window announced its own name and then changed to the other's, and its name went back to waiting. README.md allows this, but SPEC.md says that a place keeps its name. It didn't happen when the two were just left to hover.
- **Damage that leaves the book readable isn't noticed, and can cost its spare.** I changed the saved seed from 2018 to 2019 by hand. The page opened the old entry over the wrong country with no notice, and threw away the sound spare.
- **The first place of a kind loses its star without a postscript.** Click the peaks at (-1, 10), (5, -8) and (21, 6). Lanternwick Fell gets "★ The highest peak in the book", and then just loses it. It still reads "the only peak I have met", with no "No longer!". The claim requires that.
- **The download is large for something to send to a friend,** at about 55 KB an entry. 104 entries make 6 MB, and 2,000 make 110 MB.
