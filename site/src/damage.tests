import json
import test_tabs { BrowserTab, css, role, wait }
import ./playing { headline, hover_with_book, saved_log }
import ./story/samples { log_of }
import ./story/travelogue { Saved }

with test_tabs

const cut_short = `{"seed": 7, "entries": [{"name": "Pebb`
const begun_anew = "A saved travelogue couldn’t be read, so a new one has been begun."

fn notices(tab: BrowserTab) -> List<Text> { tab.texts(css("[role=alert] p")) }

fn offered(tab: BrowserTab) -> List<u8> {
  tab.click("Download its text")
  wait(200ms)
  (tab.downloads().last() else panic("nothing was downloaded")).body
}

test "a book that was cut short brings a notice, which stays until it's dismissed" {
  set_time_limit(2m)
  tab = hover_with_book(cut_short)
  expect notices(tab) == [begun_anew] and offered(tab) == cut_short.bytes
  wait(6s)
  expect headline(tab) == "Pebbleley Tor"

  tab.reload()
  expect notices(tab) == [begun_anew] and offered(tab) == cut_short.bytes
  tab.click("Dismiss")
  expect notices(tab) == []

  tab.reload()
  expect notices(tab) == [] and tab.texts(css(".entry h3")) == ["Pebbleley Tor"]
}

test "a book in which two places share a name brings the same notice" {
  entries = log_of([("Pebbleley Tor", :peak, 1253), ("Pebbleley Tor", :peak, 1200)])
  text = json.encode(Saved { seed: 2018, entries })
  tab = hover_with_book(text)
  expect notices(tab) == [begun_anew] and offered(tab) == text.bytes
}
