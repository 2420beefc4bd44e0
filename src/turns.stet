// Which way the plow turns from one lane to the next.
import ./network { LaneId, Network }

// `unknown` is for a map with no positions, or a lane whose two ends are at one position.
pub type Turn = straight | left | right | back | unknown

pub fn turn(county: Network, arriving: LaneId, leaving: LaneId) -> Turn {
  (before, after) = (county.lanes[arriving], county.lanes[leaving])
  if before.road == after.road and before.from != before.to { return :back }

  (old_east, old_north) = heading(county, arriving) else return :unknown
  (new_east, new_north) = heading(county, leaving) else return :unknown
  forward = old_east * new_east + old_north * new_north
  leftward = old_east * new_north - old_north * new_east

  // A bend of up to about 27 degrees counts as straight.
  if 2 * leftward.abs() <= forward { return :straight }
  if leftward > 0 { :left } else if leftward < 0 { :right } else { :back }
}

// How far east and north a lane leads.
fn heading(county: Network, id: LaneId) -> (i128, i128)? {
  from = try county.junctions[county.lanes[id].from].position
  to = try county.junctions[county.lanes[id].to].position
  if from == to { return none }
  (i128(to.east) - i128(from.east), i128(to.north) - i128(from.north))
}
