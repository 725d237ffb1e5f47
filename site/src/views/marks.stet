// What's written on the map. Everything here is placed in pixels from the cell `origin`.
import ../land/grid { Cell }
import ../land/terrain
import ../landforms/place { Place }
import ../layout
import ../maps/contours { units_per_cell }
import ../maps/figures
import ../maps/labels
import ../narration
import ../pointer
import ../surveying
import ./symbols { Symbol }

live scale = layout.screen.scale
live seed = surveying.country.seed
live subject = narration.turtle.topic.subject()

pub view RedLine(origin: Cell) {
  if @subject is some(place) { <Highlight key={place} place={place} origin={origin}/> }
}

pub view Marks(origin: Cell) {
  for entry in surveying.named key entry.name {
    <Pin place={entry.place} origin={origin}><Symbol kind={entry.place.kind}/></Pin>
  }
  for label in labels.arrange(surveying.named, surveying.unnamed.map(place => place.spot), @scale) {
    <Pin place={label.place} origin={origin}>
      <span class="name {label.side.name}">{label.name}</span>
    </Pin>
  }

  // These go on top, since on a crowded map a name may have no clear side.
  for place in surveying.unnamed key (place.kind, place.anchor) {
    <Pin place={place} origin={origin}><span class="unnamed">"?"</span></Pin>
  }
}

view Pin(place: Place, origin: Cell, children: view()) {
  <div
    class="pin"
    style.left="{(place.spot.x - origin.x) * @scale + @scale / 2}px"
    style.top="{(place.spot.y - origin.y) * @scale + @scale / 2}px"
    on.pointerdown={pointer.press_mark(event, place)}
  >
    children()
  </div>
}

view Highlight(place: Place, origin: Cell) {
  live frame = place.bounds
  live path = figures.figure(terrain.generate(@seed, @frame.grown(figures.margin)), place, @frame)

  <svg
    class="highlight"
    viewBox="0 0 {@frame.width() * units_per_cell} {@frame.height() * units_per_cell}"
    width={@frame.width() * @scale}
    height={@frame.height() * @scale}
    style.left="{(@frame.left - origin.x) * @scale}px"
    style.top="{(@frame.top - origin.y) * @scale}px"
  >
    <path class="halo" d={@path} pathLength="1"/>
    <path class="pen" d={@path} pathLength="1"/>
  </svg>
}
