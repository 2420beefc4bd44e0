// Phrases that the screen and the printed directions share.
import ./network { JunctionId, LaneId, Metres, Network, RoadId }
import ./plowing { Lengths }
import ./reach { Obstacle }
import ./runs { Run }

pub fn metres(length: Int) -> Text { "{length.with_commas()} m" }

pub fn signed(number: Int) -> Text {
  if number > 0 { "+{number}" } else { "{number}" }
}

pub fn lane(county: Network, id: LaneId) -> Text {
  ends = county.lanes[id]
  "{county.street(id)} from {county.name(ends.from)} to {county.name(ends.to)}"
}

// Tells a lane from the others that leave its junction.
pub fn way(county: Network, id: LaneId) -> Text { way_to(county, id, county.lanes[id].to) }

// A way that begins with this lane, and follows its street to a junction.
pub fn way_to(county: Network, id: LaneId, end: JunctionId) -> Text {
  "{county.street(id)}{lane_number(county, id)} to {county.name(end)}"
}

// This is empty for a lane that has no other like it.
fn lane_number(county: Network, id: LaneId) -> Text {
  alike = county.lanes_like(id)
  index = alike.find(id) else panic("a road lists its lanes")
  if alike.size == 1 { Text() } else { " (lane {index + 1} of {alike.size})" }
}

pub fn road(county: Network, id: RoadId) -> Text {
  ends = county.lanes[county.roads[id].lanes[0]]
  "{county.roads[id].street} between {county.name(ends.from)} and {county.name(ends.to)}"
}

pub fn reason(obstacle: Obstacle) -> Text {
  match obstacle {
    :closed => "closed"
    :no_way_there => "no way there"
    :no_way_back => "no way back"
    :no_way_there_or_back => "no way there or back"
    :too_far(needs) => "too far, needs {metres(needs)}"
  }
}

pub fn totals(lengths: Lengths) -> Text {
  "{metres(lengths.plowed)} plowed + {metres(lengths.repeated)} repeated = {metres(lengths.total)}"
}

pub fn runs_and_limit(all_runs: [Run], limit: Metres) -> Text {
  "{all_runs.size.with_noun("run", "runs")}, limit {metres(limit)}"
}

pub fn run_heading(all_runs: [Run], number: Size) -> Text {
  "Run {number + 1} of {all_runs.size}: {totals(all_runs[number].lengths)}"
}
