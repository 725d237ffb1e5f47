import json
import test_tabs { BrowserTab, css, open_blank_tab, wait }
import ./playing { Texts, headline, hover_in, hover_with_book, kill_browser, saved_log }
import ./story/samples { log_of }
import ./story/travelogue { Saved }

with test_tabs

const cut_short = `{"seed": 7, "entries": [{"name": "Pebb`
const begun_anew = "A saved travelogue couldn’t be read, so a new one has been begun."
const recovered = "One copy of the travelogue couldn’t be read, so the other has been opened."

fn notices(tab: BrowserTab) -> List<Text> { tab.texts(css("[role=alert] p")) }

fn offered(tab: BrowserTab) -> List<u8> {
  tab.click("Download its text")
  wait(200ms)
  (tab.downloads().last() else panic("nothing was downloaded")).body
}

test "a book that was cut short brings a notice, which stays until it's dismissed" {
  set_time_limit(2m)
  tab = hover_with_book(cut_short)
  expect notices(tab) == [begun_anew] and offered(tab) == cut_short.bytes
  wait(6s)
  expect headline(tab) == "Pebbleley Tor"

  tab.reload()
  expect notices(tab) == [begun_anew] and offered(tab) == cut_short.bytes
  tab.click("Dismiss")
  expect notices(tab) == []

  tab.reload()
  expect notices(tab) == [] and tab.texts(css(".entry h3")) == ["Pebbleley Tor"]
}

test "a book in which two places share a name brings the same notice" {
  entries = log_of([("Pebbleley Tor", :peak, 1253), ("Pebbleley Tor", :peak, 1200)])
  text = json.encode(Saved { seed: 2018, entries })
  tab = hover_with_book(text)
  expect notices(tab) == [begun_anew] and offered(tab) == text.bytes
}

fn sound_book() -> Text {
  entries = log_of([("Cousin Horace’s Eggcup", :crater, 265), ("Pebbleley Tor", :peak, 1253)])
  json.encode(Saved { seed: 7, entries })
}

test "whatever is wrong with a book, it's offered just as it was found" {
  set_time_limit(4m)
  sound = sound_book()
  text = each(
    "",
    "null",
    sound.first_bytes(sound.size - 1),
    "{Char(0xFEFF)} \r\n{sound.first_bytes(200)}\n",
    sound.replace(`"crater"`, `"volcano"`),
    sound.replace(`"crater"`, `"peak"`).replace(`"x":10`, `"x":0`),
    sound.replace(`"right":1000`, `"right":5`),
  )
  tab = hover_with_book(text)
  expect notices(tab) == [begun_anew] and offered(tab) == text.bytes
  expect headline(tab) == "We’re off!"
}

type Mishap = only_text | set_aside_by_older_page | text | spare | text_while_open | unheard

// Returns a tab in which the page is open.
fn suffer(mishap: Mishap) -> BrowserTab {
  if mishap == :only_text { return hover_with_book(cut_short) }
  if mishap == :set_aside_by_older_page {
    blank = open_blank_tab()
    blank.store(:local, "travelogue.unread", cut_short)
    return hover_in(blank)
  }

  tab = hover_with_book(sound_book())
  if mishap == :spare {
    tab.store_file("book/spare/7", cut_short.bytes)
  } else {
    tab.store(:local, "travelogue", cut_short, is_heard: mishap == :text_while_open)
  }

  if mishap is :text | :spare { return hover_in(tab) }

  // He finds the damage when he next saves, at the latest.
  wait(6s)
  tab
}

test "wherever the damage is, it's told of until it's dismissed, through any reload or crash" {
  set_time_limit(8m)
  mishap = each(Mishap.all)
  var tab = suffer(mishap)
  is_recovered = mishap is not :only_text | :set_aside_by_older_page
  expected = if is_recovered { recovered } else { begun_anew }
  kept = if is_recovered { json.decode<Saved>(sound_book()).entries } else { [] }

  // The damage may still be on the disk, or else nothing at all.
  damaged_key = if mishap == :set_aside_by_older_page { "travelogue.unread" } else { "travelogue" }
  disks = [Texts.of([damaged_key], key => (Text(key), some(Text(cut_short)))), Texts()]
  for on_disk in disks {
    expect notices(tab) == [expected] and offered(tab) == cut_short.bytes
    wait(2s)
    tab = hover_in(kill_browser(tab, on_disk))
  }

  tab.click("Dismiss")
  for on_disk in disks {
    wait(2s)
    tab = hover_in(kill_browser(tab, on_disk))
    expect notices(tab) == []
  }

  wait(6s)
  expect saved_log(tab).entries.starts_with(kept)
}
