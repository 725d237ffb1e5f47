import ../land/terrain { Seed }
import ../maps/insets { Inset }
import ../maps/scenery
import ../story/travelogue { Entry }
import ./relief { Relief }

pub view SmallMap(seed: Seed, entry: Entry) {
  var inset: Inset? = none

  // Several maps often appear together, and drawing them all in one frame would jolt the flight.
  task draw {
    restart on seed, entry.place

    await sleep(Duration.from_ms(Random.below(250)))
    @inset = Inset(seed, entry.place)
  }

  <div class="small-map">
    if @inset is some(inset) {
      <svg
        viewBox="0 0 {inset.size} {inset.size}"
        role="img"
        aria-label="Map of {entry.name}"
        style.background-color={scenery.sea_color}
      >
        <Relief layers={inset.layers}/>
        <path class="line halo" d={inset.figure}/>
        <path class="line figure" d={inset.figure}/>
        <path class="line scale-bar" d={inset.scale_bar}/>
        <text x="36" y={inset.size - 34} font-size={inset.size / 12}>"1 km"</text>
      </svg>
    }
  </div>
}
