import test_tabs { wait }
import ../playing { as_read, book_a, hold_key, hover_at_start, hover_with_book, saved_book, spoken }

with test_tabs

test "the download has every entry, oldest first, each with a map" {
  tab = hover_at_start()
  expect tab.is_disabled("Download the travelogue")
  wait(14s)
  tab.click("Download the travelogue")
  wait(1s)
  [file] = tab.downloads()[..] else panic("there should be one download")
  articles = file.text().split_text("<article>").list()
  expect articles.size == 3 and articles[0].contains("a true account of 2 places")
  expect articles[1].contains("<h2>Pebbleley Tor</h2>")
    and as_read(articles[2]).contains(spoken(tab))
  expect articles[1..].all(article => article.starts_with("<svg"))
}

test "the download begins with the whole chart, and has every entry, whatever the search" {
  tab = hover_with_book(book_a())
  hold_key(tab, "down", 200ms)
  wait(1s)
  tab.type("Kind", "Peaks")
  tab.type("Order", "Greatest first")
  tab.type("Search by name", "fell")
  tab.click("Download the travelogue")
  wait(1s)
  parts = tab.downloads()[0].text().split_text("<article>").list()
  expect parts.size == 7 and parts[0].split_text("class='pin'").list().size == 7
  for index, entry in saved_book(tab).entries {
    expect parts[0].contains("<title>{entry.name}</title>")
    expect parts[index + 1].contains("<h2>{entry.name}</h2>")
  }

  for drawn in [`class="coast" d="M`, `class="route" d="M`, `class="geese"`, ">N<", "km<", "★"] {
    expect parts[0].contains(drawn)
  }
}
