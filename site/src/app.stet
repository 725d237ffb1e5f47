import icons { Icon }
import widgets/dialog
import widgets/tooltips
import ./book
import ./charting
import ./flight/viewport { title_height }
import ./journey
import ./keys
import ./layout
import ./legs
import ./naming
import ./unread
import ./views/chart { Chart }
import ./views/name_box { NameBox }
import ./views/notebook { Notebook }
import ./views/sky { Sky }
import ./views/speech { Speech }
import ./views/unread_notice { ChartNotice, UnreadNotice }
import ./views/waiting_name { WaitingName }

view Page() {
  <main
    class="light"
    class.spread={layout.screen.is_beside_book}
    on.keydown={if charting.is_open { charting.press_key(event) } else { keys.press(event) }}
    on.keyup={keys.lift(event)}
  >
    <div id="stage" class="stage" style.width="{layout.screen.width}px">
      <TitleBar/>
      if unread.notice is some(notice) {
        <UnreadNotice notice={notice}/>
      } else if legs.is_damaged {
        <ChartNotice/>
      }
      if charting.is_open { <Chart/> } else { <Sky/> }
      if book.is_open { <Speech/> }
    </div>
    <Notebook/>
    if naming.is_box_open { <NameBox/> }
    <dialog.ConfirmDialog/>
    <tooltips.Tooltips/>
  </main>
}

view TitleBar() {
  <header class="title-bar" style.height="{title_height}px">
    <h1>"The Turtle Who Narrates"</h1>
    if layout.screen.is_on_its_side() { <WaitingName/> }
    if charting.is_open {
      <p class="hint">
        "Drag the chart, and scroll to zoom."<br/>"Click a mark to read its entry."
      </p>
    } else {
      <p class="hint">"Drag the land, or use the arrow keys."<br/>"Click a ? to ask about it."</p>
    }
    <button
      id="name-button"
      aria-haspopup="dialog"
      disabled={not book.is_open}
      on.click={naming.open_box()}
    >
      <Icon name={icons.feather}/>"Name one"
    </button>
    <button
      id="chart-button"
      aria-pressed={charting.is_open}
      disabled={not book.is_open}
      on.click={if charting.is_open { charting.close() } else { charting.open() }}
    >
      <Icon name={icons.map}/>"Chart"
    </button>
    <button on.click={journey.toggle_hovering()}>
      if journey.is_hovering {
        <Icon name={icons.play}/>"Fly on"
      } else {
        <Icon name={icons.pause}/>"Hover"
      }
    </button>
  </header>
}
