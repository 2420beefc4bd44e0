// Divides the legs of a tour or a run into the rows of the driver's sheet.
import ./network { JunctionId, LaneId, Network }
import ./plowing { Leg }
import ./turns { turn }

// The positions of a row's first and last leg.
pub data Row { first: Size, last: Size }

// The open lanes by which each street leaves each junction.
pub type Exits { lanes: Map<(JunctionId, Str), List<LaneId>> }

pub spec fn has_every_exit(county: Network, exits: Exits) -> Bool {
  every id, lane in county.lanes {
    if county.is_open(id) { exits.along(county.street(id), lane.from).has(id) }
  }
}

pub fn Exits.new(county: Network) -> Exits {
  claim has_every_exit(county, result)

  var lanes = Map<(JunctionId, Str), List<LaneId>>()
  for id, lane in county.lanes {
    if county.is_open(id) {
      lanes.get_or_insert((lane.from, county.street(id)), []).push(id)
    }
  }

  Exits { lanes }
}

fn Exits.along(self, street: Str, from: JunctionId) -> [LaneId] {
  found = @lanes.get((from, street)) else return []
  found
}

// Each row begins just after the one above, and together they have all the steps.
spec fn cover_in_order(rows: [Row], steps: Int) -> Bool {
  (every i, row in rows {
    row.first <= row.last < steps and row.first == if i == 0 { 0 } else { rows[i - 1].last + 1 }
  }) and steps == if rows.size == 0 { 0 } else { rows[rows.size - 1].last + 1 }
}

// Inside the row, the plow doesn't turn, change street, or start or stop plowing.
spec fn hides_no_change(county: Network, legs: [Leg], row: Row) -> Bool {
  row.last < legs.size and every i in row.first + 1..row.last + 1 {
    legs[i].is_repeat == legs[row.first].is_repeat
      and county.street(legs[i - 1].lane) == county.street(legs[i].lane)
      and turn(county, legs[i - 1].lane, legs[i].lane) == :straight
  }
}

// This open lane has the step's street, start and turn, but leads to another junction. A first step
// has no turn, so there any direction counts.
spec fn is_other_branch(county: Network, legs: [Leg], step: Size, other: LaneId) -> Bool {
  lane = legs[step].lane
  county.is_open(other)
    and county.street(other) == county.street(lane)
    and county.lanes[other].from == county.lanes[lane].from
    and county.lanes[other].to != county.lanes[lane].to
    and (step == 0
      or turn(county, legs[step - 1].lane, other) == turn(county, legs[step - 1].lane, lane))
}

// A step at a fork has a row to itself.
spec fn hides_no_fork(county: Network, legs: [Leg], row: Row) -> Bool {
  if row.first == row.last { return true }
  row.last < legs.size and every step in row.first..row.last + 1 {
    legs[step].lane < county.lanes.size
      and every other in 0..county.lanes.size { not is_other_branch(county, legs, step, other) }
  }
}

// So the row doesn't pass the junction that it names.
spec fn reaches_each_junction_once(county: Network, legs: [Leg], row: Row) -> Bool {
  every step in row.first..row.last + 1 {
    every earlier in row.first..step {
      county.lanes[legs[earlier].lane].to != county.lanes[legs[step].lane].to
    }
  }
}

pub fn divide(county: Network, exits: Exits, legs: [Leg]) -> List<Row> {
  proved require has_every_exit(county, exits)
  claim cover_in_order(result, legs.size)
  claim every step in 0..legs.size { result.count(row => row.first <= step <= row.last) == 1 }
  claim every row in result { hides_no_change(county, legs, row) }
  claim every row in result { hides_no_fork(county, legs, row) }
  claim every row in result { reaches_each_junction_once(county, legs, row) }

  var rows = List<Row>(), first: Size = 0
  while first < legs.size {
    last = end_of_row(county, exits, legs, first)
    rows.push(Row { first, last })
    first = last + 1
  }

  rows
}

// A row doesn't name the junctions that it passes, and a driver doesn't count them. So it can't
// leave a choice of branches, or reach the junction that it names before it ends.
fn end_of_row(county: Network, exits: Exits, legs: [Leg], first: Size) -> Size {
  require first < legs.size
  proved require has_every_exit(county, exits)
  claim first <= result and hides_no_change(county, legs, Row { first, last: result })
  claim hides_no_fork(county, legs, Row { first, last: result })
  claim reaches_each_junction_once(county, legs, Row { first, last: result })

  var last = first, reached = Set<JunctionId>()
  while carries_on_after(county, legs, last)
      and not would_hide_fork(county, exits, legs, Row { first, last }) {
    reached.add(county.lanes[legs[last].lane].to)
    if reached.has(county.lanes[legs[last + 1].lane].to) { break }
    last += 1
  }

  last
}

// There's a next leg, and it's straight on along the same street, with no lane number that the
// driver has to be told. A row has one length and one mark, so both legs plow or both repeat.
fn carries_on_after(county: Network, legs: [Leg], index: Size) -> Bool {
  this = legs[index]
  next = legs.get(index + 1) else return false
  this.is_repeat == next.is_repeat
    and county.street(this.lane) == county.street(next.lane)
    and turn(county, this.lane, next.lane) == :straight
    and not county.is_numbered(next.lane)
}

// Whether the row would have a leg at a fork, if the next leg joined it.
fn would_hide_fork(county: Network, exits: Exits, legs: [Leg], row: Row) -> Bool {
  // Looking for a fork tries every exit, so the first leg isn't tested until another could join it.
  is_first_untested = row.first == row.last
  (is_first_untested and is_at_fork(county, exits, legs, row.first))
    or is_at_fork(county, exits, legs, row.last + 1)
}

// Whether a lane to another junction would be given this leg's street and turn.
fn is_at_fork(county: Network, exits: Exits, legs: [Leg], index: Size) -> Bool {
  lane = legs[index].lane
  exits.along(county.street(lane), county.lanes[lane].from).any(other => {
    county.lanes[other].to != county.lanes[lane].to and has_same_turn(county, legs, index, other)
  })
}

fn has_same_turn(county: Network, legs: [Leg], index: Size, other: LaneId) -> Bool {
  // A first leg just says "Leave", whichever way it goes.
  if index == 0 { return true }

  previous = legs[index - 1].lane
  turn(county, previous, other) == turn(county, previous, legs[index].lane)
}
