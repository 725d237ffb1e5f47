// Records the geese's route, and the views along it, for the chart.
import ./chart/leg { Slack, point_of }
import ./journey
import ./legs

const usual_slack = 3
const exactly = 0

// The geese have just moved. A flight back is charted right up to where it ends.
pub fn record_move(is_flight_back: Bool) {
  has_arrived = is_flight_back and not journey.geese.is_flying_back()
  slack: Slack = if has_arrived { exactly } else { usual_slack }
  record_position(is_flight_back, slack)
  record_view(slack)
}

// Brings the route right up to the geese.
pub fn finish_route() { record_position(journey.geese.is_flying_back(), exactly) }

// Charts all that's in view, right to its edge.
pub fn finish_view() { record_view(exactly) }

fn record_position(is_flight_back: Bool, slack: Slack) {
  legs.pass(point_of(journey.geese.position), is_flight_back, slack)
}

// The land isn't drawn in time to be seen on the way back to a place, so it isn't charted.
fn record_view(slack: Slack) {
  if not journey.geese.is_flying_back() { legs.see(journey.in_view, slack) }
}
