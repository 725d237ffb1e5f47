import json
import test_tabs { BrowserTab, css, open_blank_tab, role, wait }
import ./flight/viewport { Viewport }
import ./playing {
  Texts, book_a, headline, hover_at_start, hover_in, hover_with_book, kill_browser, saved_book,
  set_off,
}
import ./story/samples { log_of }
import ./story/travelogue { Saved }

with test_tabs

const cut_short = `{"seed": 7, "entries": [{"name": "Pebb`
const begun_anew = "A saved travelogue couldn’t be read, so a new one has been begun."
const recovered = "One copy of the travelogue couldn’t be read, so the other has been opened."

fn notices(tab: BrowserTab) -> List<Text> { tab.texts(css("[role=alert] p")) }

fn offered(tab: BrowserTab) -> List<u8> {
  tab.click("Download its text")
  wait(200ms)
  (tab.downloads().last() else panic("nothing was downloaded")).body
}

test "a book that was cut short brings a notice, which stays until it's dismissed" {
  set_time_limit(2m)
  tab = hover_with_book(cut_short)
  expect notices(tab) == [begun_anew] and offered(tab) == cut_short.bytes
  wait(6s)
  expect headline(tab) == "Pebbleley Tor"

  tab.reload()
  expect notices(tab) == [begun_anew] and offered(tab) == cut_short.bytes
  tab.click("Dismiss")
  expect notices(tab) == []

  tab.reload()
  expect notices(tab) == [] and tab.texts(css(".entry h3")) == ["Pebbleley Tor"]
}

test "a book in which two places share a name brings the same notice" {
  entries = log_of([("Pebbleley Tor", :peak, 1253), ("Pebbleley Tor", :peak, 1200)])
  text = json.encode(Saved { seed: 2018, entries })
  tab = hover_with_book(text)
  expect notices(tab) == [begun_anew] and offered(tab) == text.bytes
}

fn sound_book() -> Text {
  entries = log_of([("Cousin Horace’s Stile", :pass, 265), ("Pebbleley Tor", :peak, 1253)])
  json.encode(Saved { seed: 7, entries })
}

test "whatever is wrong with a book, it's offered just as it was found" {
  set_time_limit(4m)
  sound = sound_book()
  text = each(
    "",
    "null",
    `{"seed": 5, "entries": [{"name": 3}]}`,
    sound.first_bytes(sound.size - 1),
    "{Char(0xFEFF)} \r\n{sound.first_bytes(200)}\n",
    sound.replace(`"pass"`, `"volcano"`),
    sound.replace(`"pass"`, `"peak"`).replace(`"x":10`, `"x":0`),
    sound.replace(`"right":1000`, `"right":5`),
  )
  tab = hover_with_book(text)
  expect notices(tab) == [begun_anew] and offered(tab) == text.bytes
  expect headline(tab) == "We’re off!" and tab.texts(css(".tally")) == ["0 places"]
}

type Mishap = only_text | set_aside_by_older_page | text | spare | text_while_open | unheard

// Returns a tab in which the page is open.
fn suffer(mishap: Mishap) -> BrowserTab {
  if mishap == :only_text { return hover_with_book(cut_short) }
  if mishap == :set_aside_by_older_page {
    blank = open_blank_tab()
    blank.store(:local, "travelogue.unread", cut_short)
    return hover_in(blank)
  }

  tab = hover_with_book(sound_book())
  if mishap == :spare {
    tab.store_file("book/spare/7", cut_short.bytes)
  } else {
    tab.store(:local, "travelogue", cut_short, is_heard: mishap == :text_while_open)
  }

  if mishap is :text | :spare { return hover_in(tab) }

  // He finds the damage when he next saves, at the latest.
  wait(6s)
  tab
}

test "wherever the damage is, it's told of until it's dismissed, through any reload or crash" {
  set_time_limit(8m)
  mishap = each(Mishap.all)
  var tab = suffer(mishap)
  is_recovered = mishap is not :only_text | :set_aside_by_older_page
  expected = if is_recovered { recovered } else { begun_anew }
  kept = if is_recovered { json.decode<Saved>(sound_book()).entries } else { [] }

  // The damage may still be on the disk, or else nothing at all.
  damaged_key = if mishap == :set_aside_by_older_page { "travelogue.unread" } else { "travelogue" }
  disks = [Texts.of([damaged_key], key => (Text(key), some(Text(cut_short)))), Texts()]
  for on_disk in disks {
    expect notices(tab) == [expected] and offered(tab) == cut_short.bytes
    wait(2s)
    tab = hover_in(kill_browser(tab, on_disk))
  }

  tab.click("Dismiss")
  for on_disk in disks {
    wait(2s)
    tab = hover_in(kill_browser(tab, on_disk))
    expect notices(tab) == []
  }

  wait(6s)
  expect saved_book(tab).entries.starts_with(kept)
}

test "a second damaged book has its own notice, even if nothing tells it from the first" {
  tab = hover_with_book(cut_short)
  tab.click("Dismiss")
  tab.store_file("book/spare/2018", none)
  tab.store(:local, "travelogue", cut_short, is_heard: false)
  tab.reload()
  expect notices(tab) == [begun_anew]
}

test "if both copies are damaged, each is offered in turn" {
  tab = hover_with_book(sound_book())
  tab.store_file("book/spare/7", [0xFF, 0x00])
  tab.store(:local, "travelogue", cut_short, is_heard: false)
  tab.reload()
  var texts = List<List<u8>>()
  for _ in 0..2 {
    expect notices(tab) == [begun_anew]
    texts.push(offered(tab))
    tab.click("Dismiss")
  }

  expect notices(tab) == [] and texts.has([0xFF, 0x00]) and texts.has(cut_short.bytes)
}

test "if the book and the chart are both damaged, the book's notice comes first" {
  set_time_limit(2m)
  earlier = hover_with_book(book_a())

  // A test can reach the browser's files only through an open page, which doesn't hear of this one.
  earlier.store_file("chart/2018/torn", "not a leg".bytes)
  expect notices(earlier) == []
  earlier.close()

  tab = hover_with_book(book_a().first_bytes(200))
  expect notices(tab) == [recovered]
  tab.click("Dismiss")
  expect notices(tab)
    == ["The saved chart couldn’t be read, so some of it may be missing. The book is unharmed."]
  tab.click("Dismiss")
  expect tab.count(role(:alert)) == 0
}

test "a damaged book is offered, and stays where it is, while nothing can be stored" {
  blank = open_blank_tab()
  blank.store(:local, "travelogue", cut_short)
  blank.set_storage_full(true)
  tab = hover_in(blank)
  expect offered(tab) == cut_short.bytes
  tab.set_storage_full(false)
  tab.reload()
  expect notices(tab) == [begun_anew] and offered(tab) == cut_short.bytes
}

test "a notice that's dismissed in one window goes from the other" {
  set_time_limit(2m)
  (first, second) = (hover_with_book(cut_short), hover_at_start())
  expect notices(second) == [begun_anew]
  first.click("Dismiss")
  wait(1s)
  expect notices(second) == []
}

test "a first visit, a sound book, a new country and an erased book bring no notice" {
  set_time_limit(2m)
  tab = hover_at_start()
  always(
    () => tab.count(role(:alert)) == 0,
    () => {
      wait(6s)
      tab.reload()
      set_off(tab)
      tab.reload()
      tab.store(:local, "travelogue", none)
      wait(1s)
      tab.reload()
    },
  )
}

test "on each screen, the notice is in sight, and covers and moves nothing but the map's edge" {
  set_time_limit(2m)
  (width, height) = each((320, 480), (390, 800), (540, 720), (667, 375), (844, 390), (1280, 800))
  tab = hover_with_book(cut_short)
  tab.resize(width, height)
  (notice, sky) = (tab.bounding_box(css(".notice")), tab.bounding_box(css(".sky")))
  expected = Viewport((width, height), has_notice: true)
  expect sky.height == F64(expected.height) and notice.y + notice.height == sky.y
  for part in tab.bounding_boxes(css(".notice > *")) {
    expect notice.y <= part.y and part.y + part.height <= sky.y
    expect part.x + part.width <= F64(expected.width)
  }

  others = css(".speech, .title-bar button, .notebook header button")
  before = tab.bounding_boxes(others)
  expect not before.any(other => other.overlaps(notice))
  tab.click("Dismiss")
  expect tab.bounding_boxes(others) == before
}
