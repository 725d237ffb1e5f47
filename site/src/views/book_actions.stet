import icons { Icon }
import widgets/dialog
import ../book
import ../download/download

action leave_country() {
  skip if running

  detail = "This travelogue and its chart will be thrown away, and there’s no flying back. Download it first if you want to keep it."
  if book.travelogue.entries.is_empty()
      or await dialog.confirm(
        "Set off for a new country?",
        detail: detail,
        accept: "Set off",
        decline: "Stay",
        is_destructive: true,
      ) {
    book.begin_another()
  }
}

pub view BookActions() {
  <button
    class="ghost icon"
    aria-label="Download the travelogue"
    data-tip="Download the travelogue"
    disabled={book.travelogue.entries.is_empty() or download.is_running}
    on.click={download.start()}
  >
    if download.is_running { "{download.percent_done}%" } else { <Icon name={icons.download}/> }
  </button>
  <button
    class="ghost icon"
    aria-label="New country"
    data-tip="Set off for a new country"
    on.click={leave_country()}
  >
    <Icon name={icons.compass}/>
  </button>
}
