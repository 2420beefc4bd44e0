// Follows a printed sheet on the map, as a driver would. It knows nothing of the plan.
import ./network { LaneId, Network }
import ./slow_model { is_drivable, lanes_to_plow, reason_left_out, shortest_tour }

// A row of the sheet's table. An empty cell counts as 0.
pub data Row { step: Int, plowed: Int, repeated: Int, so_far: Int, direction: Text }

// The columns have these widths on any tour of less than 100 km.
fn read_row(line: Str) -> Row {
  Row {
    step: number_in(line[..4]),
    plowed: number_in(line[4..14]),
    repeated: number_in(line[14..24]),
    so_far: number_in(line[24..34]),
    direction: line[36..],
  }
}

fn number_in(cell: Str) -> Int {
  if cell.is_blank() { return 0 }
  cell.trim().trim_suffix(" m").to_int() else panic("a cell has a number")
}

// The lines from just after a heading up to the next blank one.
fn section(sheet: Str, heading: Str) -> List<Text> {
  (_, some(rest)) = sheet.cut_text("\n{heading}\n") else return []
  rest.cut_text("\n\n").0.lines().map(line => Text(line))
}

pub fn table_rows(sheet: Str) -> List<Row> {
  section(sheet, "Step    Plowed  Repeated    So far  Direction").map(line => read_row(line))
}

// In degrees, counterclockwise from east.
fn bearing(county: Network, id: LaneId) -> F64? {
  from = try county.junctions[county.lanes[id].from].position
  to = try county.junctions[county.lanes[id].to].position
  if from == to { return none }
  (F64(to.north) - F64(from.north)).atan2(F64(to.east) - F64(from.east)).to_degrees()
}

pub fn lane_number(county: Network, id: LaneId) -> Text {
  this = county.lanes[id]
  var number = 0, count = 0
  for other, lane in county.lanes {
    if (county.street(other), lane.from, lane.to) == (county.street(id), this.from, this.to) {
      count += 1
    }

    if other == id { number = count }
  }

  if count > 1 { " (lane {number} of {count})" } else { "" }
}

fn words_for(county: Network, previous: LaneId?, id: LaneId) -> Text {
  lane = county.lanes[id]
  way = "{county.street(id)}{lane_number(county, id)} to {county.name(lane.to)}"
  arriving = previous else return "Leave {county.name(lane.from)} on {way}"

  is_same_street = county.street(arriving) == county.street(id)
  goes_back = lane.to == county.lanes[arriving].from and lane.to != lane.from
  if is_same_street and goes_back { return "Turn around on {way}" }

  before = bearing(county, arriving) else return "Take {way}"
  after = bearing(county, id) else return "Take {way}"
  "{turn_by(after - before)} {if is_same_street { "on" } else { "onto" }} {way}"
}

fn turn_by(degrees: F64) -> Str {
  leftward = degrees - 360 * (degrees / 360).round()
  if leftward.abs() < 26.6 { return "Go straight" }
  if leftward.abs() > 179.999 { return "Turn around" }
  if leftward > 0 { "Turn left" } else { "Turn right" }
}

// Returns the metres that were plowed, and those that were repeated.
fn drive(county: Network, steps: [Row], edit cleared: Set<LaneId>) -> (Int, Int) {
  ids = List<Size>.filled_by(county.lanes.size, id => id)
  var at = county.depot, driven = List<LaneId>(), plowed = 0, repeated = 0
  for index, row in steps {
    is_repeat = row.direction.ends_with(" [REPEAT]")
    length = if is_repeat { row.repeated } else { row.plowed }

    // The words alone have to tell the driver which lane to take.
    fitting = ids.filter(id => {
      county.lanes[id].from == at
        and words_for(county, driven.last(), id) == row.direction.trim_suffix(" [REPEAT]")
    })

    expect fitting.size == 1
    taken = fitting[0]
    expect is_drivable(county, taken) and county.lanes[taken].length == length
    expect cleared.has(taken) == is_repeat
    cleared.add(taken)
    driven.push(taken)
    at = county.lanes[taken].to
    (plowed, repeated) = (plowed + row.plowed, repeated + row.repeated)
    expect row.plowed + row.repeated == length
    expect row.step == index + 1 and row.so_far == plowed + repeated
  }

  expect at == county.depot
  (plowed, repeated)
}

// Follows the first table in the text, and returns what it plowed and repeated.
fn follow_table(county: Network, text: Str, edit cleared: Set<LaneId>) -> (Int, Int) {
  var steps = table_rows(text)
  last_row = steps.pop() else return (0, 0)
  (plowed, repeated) = drive(county, steps, edit cleared)
  direction = "Stop at {county.name(county.depot)}"
  expect last_row == Row { step: 0, plowed, repeated, so_far: plowed + repeated, direction }
  (plowed, repeated)
}

fn totals_line(plowed: Int, repeated: Int) -> Text {
  "{plowed} m plowed + {repeated} m repeated = {plowed + repeated} m\n"
}

// Each run's heading, and what follows it up to the next one.
pub fn run_sections(sheet: Str) -> List<Text> {
  sheet.split_text("\nRun ").list()[1..].map(rest => "Run {rest}")
}

fn follow_runs(county: Network, sheet: Str, limit: Int, edit cleared: Set<LaneId>) -> (Int, Int) {
  runs = run_sections(sheet)
  expect sheet.lines()[2]
    == "{runs.size} run{if runs.size == 1 { "" } else { "s" }}, limit {limit} m"
  var sums = (0, 0)
  for index, run in runs {
    (plowed, repeated) = follow_table(county, run, edit cleared)
    expect plowed > 0 and plowed + repeated <= limit
    expect run.starts_with("Run {index + 1} of {runs.size}: {totals_line(plowed, repeated)}")
    sums = (sums.0 + plowed, sums.1 + repeated)
  }

  sums
}

pub fn expect_sheet_fits(county: Network, sheet: Str) {
  depot = county.name(county.depot)
  var cleared = Set<LaneId>()
  (plowed, repeated) = if county.limit is some(limit) {
    follow_runs(county, sheet, limit, edit cleared)
  } else {
    follow_table(county, sheet, edit cleared)
  }

  expect cleared == Set.of(lanes_to_plow(county))
  if county.limit is none { expect plowed + repeated == shortest_tour(county) }
  expect sheet.starts_with("Plow route from {depot}\n{totals_line(plowed, repeated)}")
  expect sheet.contains("the plow stays at {depot}.") == cleared.is_empty()
  expect_lists_the_rest(county, sheet)
}

fn expect_lists_the_rest(county: Network, sheet: Str) {
  var closed = Map<Size, Text>(), stranded = List<Text>()
  for id, lane in county.lanes {
    (street, from, to) = (county.street(id), county.name(lane.from), county.name(lane.to))
    if not is_drivable(county, id) {
      _ = closed.get_or_insert(lane.road, "  {street} between {from} and {to}")
    } else if reason_left_out(county, id) is some(reason) {
      stranded.push("  {street} from {from} to {to}, {lane.length} m: {reason}")
    }
  }

  expect section(sheet, "Closed roads") == closed.values()
  expect section(sheet, "Lanes that can't be plowed") == stranded
}
