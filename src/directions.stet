// Turn-by-turn directions for a plan.
import ./network { Network }
import ./plan { Plan }
import ./plowing { Leg, Lengths, measure }
import ./rows { Exits, Row, divide, has_every_exit }
import ./turns { turn }
import ./wording { metres }

// What to do for one leg, such as "Turn left onto Mill Rd to Church".
pub fn instruction(county: Network, legs: [Leg], index: Size) -> Text {
  row_instruction(county, legs, Row { first: index, last: index })
}

fn row_instruction(county: Network, legs: [Leg], row: Row) -> Text {
  lane = legs[row.first].lane
  way = wording.way_to(county, lane, county.lanes[legs[row.last].lane].to)
  if row.first == 0 { return "Leave {county.name(county.depot)} on {way}" }

  previous = legs[row.first - 1].lane
  onto = if county.street(previous) == county.street(lane) { "on" } else { "onto" }
  match turn(county, previous, lane) {
    :straight => "Go straight {onto} {way}"
    :left => "Turn left {onto} {way}"
    :right => "Turn right {onto} {way}"
    :back => "Turn around {onto} {way}"
    :unknown => "Take {way}"
  }
}

// The whole sheet for the driver.
pub fn sheet(made: Plan) -> Text {
  depot = made.county.name(made.county.depot)
  exits = Exits(made.county)
  var text = "Plow route from {depot}\n{wording.totals(made.totals)}\n"
  if made.county.limit is some(limit) {
    text.add("{wording.runs_and_limit(made.runs, limit)}\n")
    for number, run in made.runs {
      text.add("\n{wording.run_heading(made.runs, number)}\n")
      text.add(leg_table(made.county, exits, run.legs, run.lengths))
    }

    if made.runs.is_empty() {
      text.add(
        "\nNo lane has a way there and back within the limit, so the plow stays at {depot}.\n"
      )
    }
  } else if made.legs.is_empty() {
    text.add("\nNo lane has a way there and back, so the plow stays at {depot}.\n")
  } else {
    text.add("\n")
    text.add(leg_table(made.county, exits, made.legs, made.lengths))
  }

  text + closed_roads(made.county) + stranded_lanes(made)
}

// Of a table's Step column, and of each of its three columns of lengths.
data Widths { step: Size, length: Size }

// The numbers come first, so that they line up whatever the names are.
fn leg_table(county: Network, exits: Exits, legs: [Leg], lengths: Lengths) -> Text {
  proved require has_every_exit(county, exits)

  all_rows = divide(county, exits, legs)
  var step_width: Size = "Step".size
  for row in all_rows { step_width = max(step_width, step_numbers(row).size) }

  widths = Widths { step: step_width, length: max(metres(lengths.total).size, "Repeated".size) }
  var text = table_row(widths, "Step", ["Plowed", "Repeated", "So far"], "Direction"), so_far = 0
  for row in all_rows {
    length = measure(county, legs[row.first..row.last + 1]).total
    so_far += length
    (plowed, repeated, mark) = if legs[row.first].is_repeat {
      (Text(), metres(length), " [REPEAT]")
    } else {
      (metres(length), Text(), "")
    }

    direction = row_instruction(county, legs, row) + mark
    text.add(table_row(widths, step_numbers(row), [plowed, repeated, metres(so_far)], direction))
  }

  sums = [metres(lengths.plowed), metres(lengths.repeated), metres(lengths.total)]
  text + table_row(widths, "", sums, "Stop at {county.name(county.depot)}")
}

fn step_numbers(row: Row) -> Text {
  if row.first == row.last { "{row.first + 1}" } else { "{row.first + 1}-{row.last + 1}" }
}

fn table_row(widths: Widths, step: Str, lengths: [Text], direction: Str) -> Text {
  columns = lengths.map(length => length.pad_start(widths.length)).join("  ")
  "{step.pad_start(widths.step)}  {columns}  {direction}\n"
}

fn closed_roads(county: Network) -> Text {
  var lines = ""
  for id, road in county.roads {
    if road.is_closed { lines.add("  {wording.road(county, id)}\n") }
  }

  if lines.is_empty() { "" } else { "\nClosed roads\n{lines}" }
}

fn stranded_lanes(made: Plan) -> Text {
  var lines = ""
  for left in made.stranded() {
    length = metres(made.county.lanes[left.lane].length)
    lines.add(
      "  {wording.lane(made.county, left.lane)}, {length}: {wording.reason(left.obstacle)}\n"
    )
  }

  if lines.is_empty() { "" } else { "\nLanes that can't be plowed\n{lines}" }
}
