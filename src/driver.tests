// Follows a printed sheet on the map, as a driver would. It knows nothing of the plan.
import ./network { JunctionId, LaneId, Network }
import ./slow_model { is_drivable, lanes_to_plow, reason_left_out, shortest_tour }

// A row of the sheet's table, with its first and last step. An empty cell counts as 0.
pub data Row { first: Int, last: Int, plowed: Int, repeated: Int, so_far: Int, direction: Text }

// The columns after Step have these widths on any tour of less than 100 km.
fn read_row(line: Str, step_width: Size) -> Row {
  (first, last) = line[..step_width].cut('-')
  expect last != first
  rest = line[step_width..]
  Row {
    first: number_in(first),
    last: number_in(last else first),
    plowed: number_in(rest[..10]),
    repeated: number_in(rest[10..20]),
    so_far: number_in(rest[20..30]),
    direction: rest[32..],
  }
}

fn number_in(cell: Str) -> Int {
  if cell.is_blank() { return 0 }
  cell.trim().trim_suffix(" m").to_int() else panic("a cell has a number")
}

// The lines from just after a heading up to the next blank one.
fn section(sheet: Str, heading: Str) -> List<Text> {
  (_, some(rest)) = sheet.cut_text("\n{heading}\n") else return []
  rest.cut_text("\n\n").0.lines().map(line => Text(line))
}

pub fn table_rows(sheet: Str) -> List<Row> {
  columns = "    Plowed  Repeated    So far  Direction"
  lines = sheet.lines()
  heading = lines.first_where(line => line.trim_start() == "Step{columns}") else return []
  section(sheet, heading).map(line => read_row(line, heading.size - columns.size))
}

// In degrees, counterclockwise from east.
fn bearing(county: Network, id: LaneId) -> F64? {
  from = try county.junctions[county.lanes[id].from].position
  to = try county.junctions[county.lanes[id].to].position
  if from == to { return none }
  (F64(to.north) - F64(from.north)).atan2(F64(to.east) - F64(from.east)).to_degrees()
}

pub fn lane_number(county: Network, id: LaneId) -> Text {
  this = county.lanes[id]
  var number = 0, count = 0
  for other, lane in county.lanes {
    if (county.street(other), lane.from, lane.to) == (county.street(id), this.from, this.to) {
      count += 1
    }

    if other == id { number = count }
  }

  if count > 1 { " (lane {number} of {count})" } else { "" }
}

fn words_for(county: Network, previous: LaneId?, id: LaneId) -> Text {
  lane = county.lanes[id]
  way = "{county.street(id)}{lane_number(county, id)} to {county.name(lane.to)}"
  arriving = previous else return "Leave {county.name(lane.from)} on {way}"

  is_same_street = county.street(arriving) == county.street(id)
  goes_back = lane.to == county.lanes[arriving].from and lane.to != lane.from
  if is_same_street and goes_back { return "Turn around on {way}" }

  before = bearing(county, arriving) else return "Take {way}"
  after = bearing(county, id) else return "Take {way}"
  "{turn_by(after - before)} {if is_same_street { "on" } else { "onto" }} {way}"
}

fn turn_by(degrees: F64) -> Str {
  leftward = degrees - 360 * (degrees / 360).round()
  if leftward.abs() < 26.6 { return "Go straight" }
  if leftward.abs() > 179.999 { return "Turn around" }
  if leftward > 0 { "Turn left" } else { "Turn right" }
}

fn end_of(county: Network, previous: LaneId?) -> JunctionId {
  previous.map(id => county.lanes[id].to) else county.depot
}

fn lanes_after(county: Network, previous: LaneId?) -> List<LaneId> {
  ids = List<Size>.filled_by(county.lanes.size, id => id)
  ids.filter(id => county.lanes[id].from == end_of(county, previous) and is_drivable(county, id))
}

// A step's turn and street, such as "Turn left onto Mill Rd".
fn turn_and_street(county: Network, previous: LaneId?, id: LaneId) -> Text {
  words_for(county, previous, id)
    .trim_suffix("{lane_number(county, id)} to {county.name(end_of(county, id))}")
}

fn is_straight_on(county: Network, previous: LaneId?, id: LaneId) -> Bool {
  turn_and_street(county, previous, id) == "Go straight on {county.street(id)}"
}

// The lanes that a row's words lead along. At a fork the driver takes the lane directly to the
// named junction, and the row ends on first reaching that junction.
fn follow_words(county: Network, previous: LaneId?, words: Str) -> List<LaneId> {
  (opening, some(named)) = words.cut_text(" to ") else panic("a row names a junction")
  var way = List<LaneId>()
  var choices = lanes_after(county, previous)
    .filter(id => turn_and_street(county, previous, id) + lane_number(county, id) == opening)
  loop {
    if choices.size > 1 {
      choices.retain(id => county.name(end_of(county, id)) == named)
    }

    expect choices.size == 1 and not way.has(choices[0])
    taken = choices[0]
    way.push(taken)
    if county.name(end_of(county, taken)) == named { return way }
    choices = lanes_after(county, taken).filter(id => is_straight_on(county, taken, id))
  }
}

// Adds the rows' lanes to `driven`. Returns the metres that were plowed, and those repeated.
fn drive(county: Network, rows: [Row], edit driven: List<LaneId>) -> (Int, Int) {
  var route = List<LaneId>(), plowed = 0, repeated = 0
  for row in rows {
    is_repeat = row.direction.ends_with(" [REPEAT]")
    length = if is_repeat { row.repeated } else { row.plowed }
    expect row.first == route.size + 1 and row.last >= row.first

    way = follow_words(county, route.last(), row.direction.trim_suffix(" [REPEAT]"))
    expect way.size == row.last - row.first + 1
    expect way.sum(id => county.lanes[id].length) == length
    for taken in way {
      expect driven.has(taken) == is_repeat
      driven.push(taken)
      route.push(taken)
    }

    (plowed, repeated) = (plowed + row.plowed, repeated + row.repeated)
    expect row.plowed + row.repeated == length and row.so_far == plowed + repeated
  }

  expect end_of(county, route.last()) == county.depot
  for row in rows {
    expect_no_longer_row(county, driven, driven.size - route.size, row)
  }

  (plowed, repeated)
}

fn is_at_fork(county: Network, route: [LaneId], index: Int) -> Bool {
  (previous, id) = (route[..index].last(), route[index])
  lanes_after(county, previous).any(other => {
    end_of(county, other) != end_of(county, id)
      and turn_and_street(county, previous, other) == turn_and_street(county, previous, id)
  })
}

// The step after a row has a reason not to join it. The table's first step is at `start` in
// `driven`, and its last is at the end.
fn expect_no_longer_row(county: Network, driven: [LaneId], start: Int, row: Row) {
  route = driven[start..]
  next = route.get(row.last) else return
  way = route[row.first - 1..row.last]
  expect not is_straight_on(county, way.last(), next)
    or not lane_number(county, next).is_empty()
    or driven[..start + row.last].has(next) != (row.repeated > 0)
    or is_at_fork(county, route, row.first - 1)
    or is_at_fork(county, route, row.last)
    or way.any(id => end_of(county, id) == end_of(county, next))
}

// Follows the first table in the text, and returns what it plowed and repeated.
fn follow_table(county: Network, text: Str, edit driven: List<LaneId>) -> (Int, Int) {
  var rows = table_rows(text)
  stop = rows.pop() else return (0, 0)
  (plowed, repeated) = drive(county, rows, edit driven)
  direction = "Stop at {county.name(county.depot)}"
  expect stop == Row { first: 0, last: 0, plowed, repeated, so_far: plowed + repeated, direction }
  (plowed, repeated)
}

fn totals_line(plowed: Int, repeated: Int) -> Text {
  "{plowed} m plowed + {repeated} m repeated = {plowed + repeated} m\n"
}

// Each run's heading, and what follows it up to the next one.
pub fn run_sections(sheet: Str) -> List<Text> {
  sheet.split_text("\nRun ").list()[1..].map(rest => "Run {rest}")
}

fn follow_runs(county: Network, sheet: Str, limit: Int, edit driven: List<LaneId>) -> (Int, Int) {
  runs = run_sections(sheet)
  expect sheet.lines()[2]
    == "{runs.size} run{if runs.size == 1 { "" } else { "s" }}, limit {limit} m"
  var sums = (0, 0)
  for index, run in runs {
    (plowed, repeated) = follow_table(county, run, edit driven)
    expect plowed > 0 and plowed + repeated <= limit
    expect run.starts_with("Run {index + 1} of {runs.size}: {totals_line(plowed, repeated)}")
    sums = (sums.0 + plowed, sums.1 + repeated)
  }

  sums
}

pub fn expect_sheet_fits(county: Network, sheet: Str) { _ = follow_sheet(county, sheet) }

// Expects the sheet to fit the map, and returns the lanes of all its tables.
pub fn follow_sheet(county: Network, sheet: Str) -> List<LaneId> {
  depot = county.name(county.depot)
  var driven = List<LaneId>()
  (plowed, repeated) = if county.limit is some(limit) {
    follow_runs(county, sheet, limit, edit driven)
  } else {
    follow_table(county, sheet, edit driven)
  }

  expect Set.of(driven) == Set.of(lanes_to_plow(county))
  if county.limit is none { expect plowed + repeated == shortest_tour(county) }
  expect sheet.starts_with("Plow route from {depot}\n{totals_line(plowed, repeated)}")
  expect sheet.contains("the plow stays at {depot}.") == driven.is_empty()
  expect_lists_the_rest(county, sheet)
  driven
}

fn expect_lists_the_rest(county: Network, sheet: Str) {
  var closed = Map<Size, Text>(), stranded = List<Text>()
  for id, lane in county.lanes {
    (street, from, to) = (county.street(id), county.name(lane.from), county.name(lane.to))
    if not is_drivable(county, id) {
      _ = closed.get_or_insert(lane.road, "  {street} between {from} and {to}")
    } else if reason_left_out(county, id) is some(reason) {
      stranded.push("  {street} from {from} to {to}, {lane.length} m: {reason}")
    }
  }

  expect section(sheet, "Closed roads") == closed.values()
  expect section(sheet, "Lanes that can't be plowed") == stranded
}
