// Tells of a book or a chart that couldn't be read. It has its own room above the map, and so
// covers nothing.
import browser
import ../layout
import ../legs
import ../unread { Notice }

pub view UnreadNotice(notice: Notice) {
  <Strip>
    <p>
      if notice.is_recovered {
        "One copy of the travelogue couldn’t be read, so the other has been opened."
      } else {
        "A saved travelogue couldn’t be read, so a new one has been begun."
      }
    </p>
    <button class="small" on.click={Files.download(File([notice.file], "unread-travelogue.txt"))}>
      "Download its text"
    </button>
    <button class="small" on.click={unread.dismiss(notice.key)}>"Dismiss"</button>
  </Strip>
}

pub view ChartNotice() {
  <Strip>
    <p>"The saved chart couldn’t be read, so some of it may be missing. The book is unharmed."</p>
    <button class="small" on.click={legs.dismiss_damage()}>"Dismiss"</button>
  </Strip>
}

view Strip(children: view()) {
  <div
    class="notice"
    class.stacked={layout.screen.is_narrow}
    role="alert"
    style.height="{layout.screen.notice_height}px"
  >
    children()
  </div>
}
