// Reads a map file. Each line has cells with commas between them, and the lines can be in any
// order.
import unicode
import ./network {
  Junction, JunctionId, Lane, Metres, Network, Position, Road, RoadId, metres_range, parse_metres,
}

// A map to show when the user names none.
pub const sample: Str = embed "../maps/alder-falls.txt"

// `line` counts from 1, and is none if the mistake is in the file as a whole.
pub data Mistake { line: Int?, message: Text }

data Row { line: Int, cells: List<Text> }

// What has been read so far.
type Draft {
  junctions: List<Junction> = [],
  junction_ids: Map<Text, JunctionId> = Map(),
  roads: List<Road> = [],
  road_ids: Map<Stretch, RoadId> = Map(),
  lanes: List<Lane> = [],
  depot: JunctionId? = none,
  limit: Metres? = none,
}
  claim network.roads_list_their_lanes(@roads, @lanes)
  // Each lane is on the road of its stretch, and each stretch has a road of its own.
  claim every lane in @lanes {
    @road_ids.get(stretch_of(@roads[lane.road].street, lane.from, lane.to)) == lane.road
  }
  claim @road_ids.size == @roads.size
  claim every id, entry in @road_ids.entry_list() { entry.value == id }

// A street's name and a road's two ends, with the lower one first.
type Stretch = (Text, JunctionId, JunctionId)

fn stretch_of(street: Str, from: JunctionId, to: JunctionId) -> Stretch {
  (street, min(from, to), max(from, to))
}

pub fn decode(contents: [u8]) -> Str {
  if contents.utf8() is some(text) { return text }

  // The bad byte stays in, as a replacement character, since it may be the first of its line.
  bad = contents.find_invalid_utf8() else panic("it isn't UTF-8")
  line = split_lines(contents[..bad + 1].utf8_lossy()).size
  fail Mistake { line, message: "it isn't UTF-8 text" }
}

pub fn parse(text: Str) -> Network {
  rows = split_rows(text)
  var draft = Draft {}
  for row in rows {
    if row.cells[0] == "junction" { draft.add_junction(row) }
  }

  for row in rows {
    match row.cells[0] {
      "junction" => {}
      "depot" => draft.set_depot(row)
      "limit" => draft.set_limit(row)
      "lane" => draft.add_lanes(row, is_two_way: false)
      "road" => draft.add_lanes(row, is_two_way: true)
      else => fail row.mistake(
        "a line has to begin with junction, depot, limit, lane or road, and a comma"
      )
    }
  }

  depot = draft.depot
    else fail Mistake { line: none, message: "the map has no line `depot, JUNCTION`" }
  var county = Network(draft.junctions, draft.roads, draft.lanes, depot)
  county.set_limit(draft.limit)
  county
}

// Leaves out comments and blank lines, and the byte-order mark and the empty cells at the end of a
// line that a spreadsheet adds. So every row has a cell.
fn split_rows(text: Str) -> List<Row> {
  var rows = List<Row>()
  for index, line in split_lines(text.trim_prefix("\u{feff}")) {
    if unicode.trim(line).starts_with("#") { continue }
    var cells = line.split(',').map(cell => Text(unicode.trim(cell)))
    while cells.last() is some(cell) and cell.is_empty() { _ = cells.pop() }
    if not cells.is_empty() { rows.push(Row { line: index + 1, cells }) }
  }

  rows
}

// A CR by itself ends a line too, but any number of them just before an LF are part of that ending.
fn split_lines(text: Str) -> List<Text> {
  text.lines().flat_map(line => line.trim_end().split('\r').map(piece => Text(piece)))
}

fn Row.mistake(self, message: Str) -> Mistake { Mistake { line: @line, message } }

// Names are printed as they are, so one mustn't be able to send commands to a terminal.
fn Row.name(self, cell: Str) -> Text {
  if cell.is_empty() { fail @mistake("a name is missing") }
  if cell.chars.any(char => char.is_unsafe_to_print() or char == '\t') {
    fail @mistake("a name can't have a control character")
  }

  cell
}

fn Row.coordinate(self, cell: Str) -> i32 {
  if cell.to_int() is some(number) and i32.of(number) is some(coordinate) { return coordinate }
  fail @mistake("EAST and NORTH have to be whole numbers within 2,147,483,647 of zero")
}

fn Row.length(self, cell: Str) -> Metres {
  parse_metres(cell) else fail @mistake("a length has to be {metres_range}")
}

fn Draft.add_junction(edit self, row: Row) {
  junction = match row.cells {
    [_, name] => Junction { name: row.name(name) }
    [_, name, east, north] => Junction {
      name: row.name(name),
      position: Position { east: row.coordinate(east), north: row.coordinate(north) },
    }
    else => fail row.mistake("expected `junction, NAME` or `junction, NAME, EAST, NORTH`")
  }

  if @junction_ids.has(junction.name) {
    fail row.mistake("there's already a junction called {junction.name}")
  }

  if @junctions.first() is some(first) and (first.position is none) != (junction.position is none) {
    fail row.mistake("give a position for every junction, or for none")
  }

  @junction_ids[junction.name] = @junctions.size
  @junctions.push(junction)
}

fn Draft.find_junction(self, row: Row, cell: Str) -> JunctionId {
  name = row.name(cell)
  @junction_ids.get(name) else fail row.mistake("there's no junction called {name}")
}

fn Draft.set_depot(edit self, row: Row) {
  [_, name] = row.cells else fail row.mistake("expected `depot, JUNCTION`")
  if @depot is not none { fail row.mistake("there's already a depot") }
  @depot = @find_junction(row, name)
}

fn Draft.set_limit(edit self, row: Row) {
  [_, cell] = row.cells else fail row.mistake("expected `limit, METRES`")
  if @limit is not none { fail row.mistake("there's already a limit") }
  limit = parse_metres(cell) else fail row.mistake("a limit has to be {metres_range}")
  @limit = limit
}

fn Draft.add_lanes(edit self, row: Row, is_two_way: Bool) {
  [_, street_cell, from_cell, to_cell, length_cell] =
    row.cells else fail row.mistake("expected `{row.cells[0]}, STREET, FROM, TO, METRES`")
  street = row.name(street_cell)
  from = @find_junction(row, from_cell)
  to = @find_junction(row, to_cell)
  length = row.length(length_cell)

  @add_lane(street, from, to, length)
  if is_two_way { @add_lane(street, to, from, length) }
}

fn Draft.add_lane(edit self, street: Str, from: JunctionId, to: JunctionId, length: Metres) {
  road = @road_ids.get_or_insert(stretch_of(street, from, to), @roads.size)
  if road == @roads.size { @roads.push(Road { street, lanes: [] }) }
  @roads[road].lanes.push(@lanes.size)
  @lanes.push(Lane { road, from, to, length })
}
