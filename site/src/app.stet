import ./land/grid { Area }
import ./land/terrain
import ./maps/scenery
import ./views/relief { Relief }

const frame = Area { left: 0, top: 0, right: 99, bottom: 59 }

view Page() {
  <svg
    viewBox="0 0 2000 1200"
    role="img"
    aria-label="The country"
    style.background-color={scenery.sea_color}
  >
    <Relief layers={scenery.paint(terrain.generate(1, frame.grown(scenery.margin)), frame)}/>
  </svg>
}
