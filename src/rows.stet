// Divides the legs of a tour or a run into the rows of the driver's sheet.
import ./network { JunctionId, LaneId, Network }
import ./plowing { Leg }
import ./turns { turn }
import ./wording { lane_number }

// The positions of a row's first and last leg.
pub data Row { first: Size, last: Size }

// The open lanes by which each street leaves each junction.
pub type Exits { lanes: Map<(JunctionId, Str), List<LaneId>> }

pub spec fn has_every_exit(county: Network, exits: Exits) -> Bool {
  every id, lane in county.lanes {
    if county.is_open(id) { exits.along(county.street(id), lane.from).has(id) }
  }
}

pub fn Exits.new(county: Network) -> Exits {
  claim has_every_exit(county, result)

  var lanes = Map<(JunctionId, Str), List<LaneId>>()
  for id, lane in county.lanes {
    if county.is_open(id) {
      lanes.get_or_insert((lane.from, county.street(id)), []).push(id)
    }
  }

  Exits { lanes }
}

fn Exits.along(self, street: Str, from: JunctionId) -> [LaneId] {
  found = @lanes.get((from, street)) else return []
  found
}

// Each row begins just after the one above, and together they have all the steps.
spec fn cover_in_order(rows: [Row], steps: Int) -> Bool {
  (every i, row in rows {
    row.first <= row.last < steps and row.first == if i == 0 { 0 } else { rows[i - 1].last + 1 }
  }) and steps == if rows.size == 0 { 0 } else { rows[rows.size - 1].last + 1 }
}

// Inside the row, the plow doesn't turn, change street, or start or stop plowing.
spec fn hides_no_change(county: Network, legs: [Leg], row: Row) -> Bool {
  row.last < legs.size and every i in row.first + 1..row.last + 1 {
    legs[i].is_repeat == legs[row.first].is_repeat
      and county.street(legs[i - 1].lane) == county.street(legs[i].lane)
      and turn(county, legs[i - 1].lane, legs[i].lane) == :straight
  }
}

// This open lane has the step's street, start and turn, but leads to another junction. A first step
// has no turn, so there any direction counts.
spec fn is_other_branch(county: Network, legs: [Leg], step: Size, other: LaneId) -> Bool {
  lane = legs[step].lane
  county.is_open(other)
    and county.street(other) == county.street(lane)
    and county.lanes[other].from == county.lanes[lane].from
    and county.lanes[other].to != county.lanes[lane].to
    and (step == 0
      or turn(county, legs[step - 1].lane, other) == turn(county, legs[step - 1].lane, lane))
}

// A step at a fork has a row to itself.
spec fn hides_no_fork(county: Network, legs: [Leg], row: Row) -> Bool {
  if row.first == row.last { return true }
  row.last < legs.size and every step in row.first..row.last + 1 {
    legs[step].lane < county.lanes.size
      and every other in 0..county.lanes.size { not is_other_branch(county, legs, step, other) }
  }
}

// So the row doesn't pass the junction that it names.
spec fn reaches_each_junction_once(county: Network, legs: [Leg], row: Row) -> Bool {
  every step in row.first..row.last + 1 {
    every earlier in row.first..step {
      county.lanes[legs[earlier].lane].to != county.lanes[legs[step].lane].to
    }
  }
}

pub fn divide(county: Network, exits: Exits, legs: [Leg]) -> List<Row> {
  proved require has_every_exit(county, exits)
  claim cover_in_order(result, legs.size)
  claim every step in 0..legs.size { result.count(row => row.first <= step <= row.last) == 1 }
  claim every row in result { hides_no_change(county, legs, row) }
  claim every row in result { hides_no_fork(county, legs, row) }
  claim every row in result { reaches_each_junction_once(county, legs, row) }

  var rows = List<Row>(), first: Size = 0
  while first < legs.size {
    last = end_of_row(county, exits, legs, first)
    rows.push(Row { first, last })
    first = last + 1
  }

  rows
}

// A row doesn't name the junctions that it passes, and a driver doesn't count them. So it can't
// leave a choice of branches, or reach the junction that it names before it ends.
fn end_of_row(county: Network, exits: Exits, legs: [Leg], first: Size) -> Size {
  require first < legs.size
  proved require has_every_exit(county, exits)
  claim first <= result and hides_no_change(county, legs, Row { first, last: result })
  claim hides_no_fork(county, legs, Row { first, last: result })
  claim reaches_each_junction_once(county, legs, Row { first, last: result })

  var last = first, reached = Set<JunctionId>()
  for index in first + 1..legs.size {
    (previous, lane) = (legs[index - 1].lane, legs[index].lane)

    // A row has one length and one mark, so it's all plowed or all repeated.
    if legs[index].is_repeat != legs[first].is_repeat { break }
    if not carries_on(county, previous, lane) { break }
    if last == first and is_at_fork(county, exits, legs, first) { break }
    if is_at_fork(county, exits, legs, index) { break }

    reached.add(county.lanes[previous].to)
    if reached.has(county.lanes[lane].to) { break }
    last = index
  }

  last
}

// Whether a lane to another junction would be given this step's street and turn.
fn is_at_fork(county: Network, exits: Exits, legs: [Leg], index: Size) -> Bool {
  lane = legs[index].lane
  previous = legs.get(index - 1)?.lane
  exits.along(county.street(lane), county.lanes[lane].from).any(other => {
    county.lanes[other].to != county.lanes[lane].to
      and previous.map(id => turn(county, id, other)) == previous.map(id => turn(county, id, lane))
  })
}

// The lane is straight on along the same street, and has no number that the driver has to be told.
fn carries_on(county: Network, previous: LaneId, lane: LaneId) -> Bool {
  county.street(previous) == county.street(lane)
    and turn(county, previous, lane) == :straight
    and lane_number(county, lane).is_empty()
}
