// Divides the legs of a tour or a run into the rows of the driver's sheet.
import ./network { LaneId, Network }
import ./plowing { Leg }
import ./turns { turn }
import ./wording { lane_number }

// The positions of a row's first and last leg.
pub data Row { first: Size, last: Size }

pub fn divide(county: Network, legs: [Leg]) -> List<Row> {
  var rows = List<Row>(), first: Size = 0
  while first < legs.size {
    last = end_of_row(county, legs, first)
    rows.push(Row { first, last })
    first = last + 1
  }

  rows
}

fn end_of_row(county: Network, legs: [Leg], first: Size) -> Size {
  var last = first
  for index in first + 1..legs.size {
    // A row has one length and one mark, so it's all plowed or all repeated.
    if legs[index].is_repeat != legs[first].is_repeat { break }
    if not carries_on(county, legs[index - 1].lane, legs[index].lane) { break }
    last = index
  }

  last
}

// The lane is straight on along the same street, and has no number that the driver has to be told.
fn carries_on(county: Network, previous: LaneId, lane: LaneId) -> Bool {
  county.street(previous) == county.street(lane)
    and turn(county, previous, lane) == :straight
    and lane_number(county, lane).is_empty()
}
