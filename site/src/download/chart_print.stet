// The whole chart as one SVG picture, for the download.
import markup
import ../chart/frame { Frame, whole_journey }
import ../chart/furniture { Furniture }
import ../chart/ink { Ink, paper, sepia, xy }
import ../chart/leg { Leg }
import ../chart/patches { Patch }
import ../chart/pins { Pin, gather, name_size, names_for, starred }
import ../chart/route
import ../flight/flight { Vector }
import ../maps/signs
import ../story/travelogue { Travelogue }
import ./budget

const width = 960

// The sheet is taller for a journey that runs north and south.
pub fn frame_for(book: Travelogue, legs: Map<Text, Leg>, geese: Vector) -> Frame {
  whole = whole_journey(book.entries, legs, geese)
  Frame.fitted(whole, width, (width * whole.height() / whole.width()).clamp(600, 1300))
}

pub fn picture(
  book: Travelogue,
  legs: Map<Text, Leg>,
  geese: Vector,
  frame: Frame,
  land: [Patch],
) -> Html {
  furniture = Furniture(frame, book.entries.size.with_noun("place", "places"))
  edges = land.map(patch => edge(patch, frame))
  has_contours = budget.has_room_for_contours(land)
  washes = land.map(patch => wash(patch, frame, has_contours))
  lines = drawn(
    [furniture.grid] + route.draw(legs, frame) + [birds(frame.pixel_of(geese))] + furniture.inks
  )
  lettering: List<Html> = furniture.lettering.map(line => {
    "<text class='{line.role}' x='{line.at.x}' y='{line.at.y}' font-size='{line.size}'>{line.text}</text>"
  })

  """
    <svg class="chart" viewBox="0 0 {frame.width} {frame.height}" role="img" aria-label="The chart">
    <rect width="100%" height="100%" fill="{paper}"/>{edges}{washes}{lines}{lettering}
    {marks(book, frame, furniture)}</svg>
    """
}

fn drawn(inks: [Ink]) -> List<Html> {
  inks.map(ink => {
    """
      <path class="{ink.role}" d="{ink.path}" fill="{ink.fill}" stroke="{ink.stroke}" stroke-width="{ink.width}" stroke-dasharray="{ink.dashes}" vector-effect="non-scaling-stroke"/>
      """
  })
}

fn edge(patch: Patch, frame: Frame) -> Html {
  "<g transform='{patch.square.placement(frame)}'>{drawn([patch.edge()])}</g>"
}

fn wash(patch: Patch, frame: Frame, has_contours: Bool) -> Html {
  inks = patch.inks.filter(ink => has_contours or not ink.is_contour)
  (x, y) = (patch.square.position.x, patch.square.position.y)
  """
    <g transform="{patch.square.placement(frame)}"><clipPath id="mask_{x}_{y}"><path d="{patch.mask}"/></clipPath>
    <g clip-path="url(#mask_{x}_{y})"><g class="wash" transform="scale({patch.square.ink_scale()})">{drawn(inks)}</g></g></g>
    """
}

fn birds(at: Vector) -> Ink {
  wings = "q7 -9 12 1q5 -10 12 -1q-7 -3 -12 6q-5 -9 -12 -6z"
  Ink { role: "geese", path: "M{xy(at)}m-22 2{wings}m20 -7{wings}", fill: "#fffdf6", stroke: sepia }
}

fn marks(book: Travelogue, frame: Frame, furniture: Furniture) -> List<Html> {
  all = gather(book.entries, List.filled_by(book.entries.size, index => index), frame.scale)
  stars = starred(book)
  names: List<Html> = names_for(all, book.entries, frame, furniture.taken).map(name => {
    """
      <text class="place-name" x="{name.box.left}" y="{name.baseline()}" font-size="{name_size}" textLength="{name.box.width() - 1}" lengthAdjust="spacingAndGlyphs">{name.text}</text>
      """
  })

  names + all.map(
    pin => mark(pin, book, frame, has_star: stars.has(book.entries[pin.members[0]].place))
  )
}

// Nothing can be chosen here, so each pin names its places when it's pointed at.
fn mark(pin: Pin, book: Travelogue, frame: Frame, has_star: Bool) -> Html {
  star: Html = if has_star { "<text class='star' x='8' y='-3'>★</text>" } else { "" }
  face: Html = if pin.members is [member] {
    "<circle r='11'/><path d='{signs.strokes(book.entries[member].place.kind)}'/>{star}"
  } else {
    "<circle class='count' r='12'/><text dy='.34em' font-size='{pin.digit_size()}'>{pin.members.size}</text>"
  }

  names = pin.members.map(member => book.entries[member].name).join(", ")
  "<g class='pin' transform='translate({xy(pin.at(book.entries, frame))})'><title>{names}</title>{face}</g>"
}
