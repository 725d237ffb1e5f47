import ../landforms/place { Kind }
import ../maps/signs { strokes }

// The sign for a kind of place, on the map and in the book.
pub view Symbol(kind: Kind) {
  <svg class="symbol" viewBox="-10 -10 20 20" width="20" height="20" aria-hidden="true">
    <g fill="none" stroke-linecap="round" stroke-linejoin="round">
      <path d={strokes(kind)} stroke="#fbf5e6" stroke-width="4"/>
      <path d={strokes(kind)} stroke="currentColor" stroke-width="1.7"/>
    </g>
  </svg>
}
