# Reviews

## 2027-01-08, at 970d290

I drove the built page in a real Chromium. I tried 20 odd names (markup, Hebrew, Arabic, emoji, 40 Ws) in his speech, on the map, in the entries, on the chart, in the download and after a reload. I also tried the name box by keyboard and on a phone, two windows, random play with the browser killed between rounds, books of up to 15,900 real places, and fast flights checked against a survey of every view that the chart recorded. Giving a name worked each time, and the crashes lost nothing.

### Bugs, worst first

**1. Quick flicks make him forget places that went by in full view, without a word.**
- Input: on a first visit, press Hover. Flick the land from right to left 12 times, across 70% of the map's width, and wait ten seconds.
- Right: every place that was wholly in view and has been left behind is in the book. SPEC.md says that he "remembers everything that you have already passed", and README.md's only exception is a flight back.
- Seen: some are never written down, though the chart has their ground as seen. The number varies from run to run.

  | Window | Each flick, and the pause after it | Places missed in each run |
  |-|-|-|
  | 844 by 390 | 0.2 s, 0.2 s | 8, 21 and 30, of about 104 |
  | 1920 by 1080 | 0.15 s, 0.15 s | 0, 0, 3, 4, 9 and 20, of about 95 |
  | 1280 by 800, with Chromium's CPU slowed 4 times | 0.2 s, 0.4 s | 18, 20 and 21, of about 37 |

  At 1920 by 1080, three of those runs missed the nested pond at (951, -18), so he went on longing to see one. Three missed the journey's highest peak, of 1,439 m at (674, -23). Holding an arrow key missed nothing, and nor did slower flicks at full CPU speed.

**2. A long book can't be downloaded.**
- Input: a book of 11,000 real places of the first country, put in localStorage with short names. Press "Download the travelogue". A flight with an arrow key held adds over two places a second at 1920 by 1080, so that's about 80 minutes of it.
- Right: the file. README.md lets a book grow to about 18,000 entries, and the download is the only way to keep one before "New country".
- Seen: it counts up for four minutes, then shows "Something went wrong" and gives no file. The console has `RangeError: Invalid string length`. 15,900 places gave no file either. 9,000 did, of 465 MB.

**3. A download all but stops while its tab is hidden.**
- Input: hold the right arrow for 45 seconds at 1920 by 1080, which makes 104 entries. Press "Download the travelogue", and switch to another tab.
- Right: the file in seconds. With the tab in front it takes 4.
- Seen: after six minutes it was at 37% and gaining one entry a minute, so it had over an hour to go. It finished within five seconds of coming back to the tab.

**4. A search misses some given names that aren't ASCII.** This one is small.
- Input: give `İpek Zoë Straße` to a peak, with its ë pasted as e and U+0308. Search for `zoë` with the usual ë, then for `STRASSE`, then for `ipek`.
- Right: that entry, since a search "matches any part of a name, ignoring case". The name box does refuse `İPEK ZOË STRASSE` as the same name. `ipek` is arguable, since it's İpek's lower case only by Turkish rules.
- Seen: "Nothing matches", all three times.

### For the owner to decide

- **Two windows can rename a place.** With Mount Alice waiting in one and Mount Bea in the other, I clicked the peak at (21, 6) in both at the same instant. In four tries of four, one window announced its own name and then changed to the other's, and its name went back to waiting. README.md allows this, but SPEC.md says that a place keeps its name. It didn't happen when the two were just left to hover.
- **Damage that leaves the book readable isn't noticed, and can cost its spare.** I changed the saved seed from 2018 to 2019 by hand. The page opened the old entry over the wrong country with no notice, and threw away the sound spare.
- **The first place of a kind loses its star without a postscript.** Click the peaks at (-1, 10), (5, -8) and (21, 6). Lanternwick Fell gets "★ The highest peak in the book", and then just loses it. It still reads "the only peak I have met", with no "No longer!". The claim requires that.
- **The download is large for something to send to a friend,** at about 55 KB an entry. 104 entries make 6 MB, and 2,000 make 110 MB.

## 2027-01-08, at 4b67bde

The code is the same as in the review above, so I looked elsewhere, and didn't try its four bugs again. I found two small bugs, and none in what he says. These all held up:
- **The land.** I drew the small map and red line of 86,604 places in 44 countries, and of 683 that the first version measured differently or that are no longer found. None panicked. I looked at the greatest and least of each kind among 38,878 places of the first country.
- **Long books,** in a real Chromium. With an arrow key held, no place was missed with 15,000 entries, or with 5,000 and the CPU slowed 4 times. Two windows that flew opposite ways at once, with up to 10,000 entries, lost and renumbered nothing.
- **Storage.** I blocked it, cleared it during a flight and then killed the browser, reloaded one window 60 times while another saved, and began a new country while a window was frozen or in the back-forward cache.
- **Touch.** About 2,000 random taps, pinches, rotations, searches and flights back, with a second window writing, brought no error and changed no entry. I also scrolled through 153 entries on four phone sizes.

### Bugs, worst first

**1. The geese race on after the key is let go, even while hovering.**
- Input: on a first visit, press Hover. Hold the right arrow, click "Every kind" to open its list, and let go of the arrow. Then choose a kind, or press Escape.
- Right: they stop, as they do if the key is let go over the "New country" dialog. README.md says that Hover stops the geese.
- Seen: with no key down, and the button reading "Fly on", they flew 24 km in ten seconds. The book went from 1 place to 26, and entries can't be taken out. Pressing the right arrow again stops them. This was in headless Chromium, with keys sent through its debugging pipe.

**2. A gorge's red line often comes in separate pieces.** This only affects the drawing.
- Input: on a first visit at 1280 by 800, press Hover and click the ? at (5, 1), which is Mossford Ravine.
- Right: one outline. README.md says that a gorge is "one unbroken stretch of water", and the river is drawn unbroken there.
- Seen: two closed loops with a gap between them, on the map, in the entry and in the download, so it looks like two gorges. Of the 100 gorges nearest the start, 40 are in pieces. The one at (-97, -10) is in three.

### For the owner to decide

- **One changed digit can stop the download for good.** README.md says only that such damage isn't noticed. I let him name Lake Copperstow, left the page, and changed its saved anchor by hand from `"y":-24` to `"y":-26`. From then on its small map and the download gave "Something went wrong", with the panic `a place that passed its test can be traced`, and a reload didn't help. The sound spare's entry was added as a second lake, Tumbleley Water, which is "an exact match for Lake Copperstow".
- **Once the book is full, two windows erase each other's entries.** With 18,884 entries, one window added 29, and then the other added 10. After a reload the book had 18,894, so the 29 were gone. Both windows did say that they couldn't save.
- **On a phone that's on its side, the end of his speech can be below the screen.** Of the 37 words on Pebbleley Tor, that's 16 at 800 by 300, 11 at 915 by 340 and 4 at 667 by 331. Those are about the sizes that a browser's bars leave. It all fits at 844 by 340.
- **The highest places have the emptiest maps.** All ground above 1,145 m is one flat white, and that takes in the summits of 27% of the peaks. The highest that I found, of 2,175 m, is a red ring on a nearly blank square, and the highest passes show no saddle.
