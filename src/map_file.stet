// Reads a map file. Each line has cells with commas between them, and the lines can be in any
// order.
import unicode
import ./network {
  Junction, JunctionId, Lane, Metres, Network, Position, Road, RoadId, metres_range, parse_metres,
}

// A map to show when the user names none.
pub const sample: Str = embed "../maps/alder-falls.txt"

// `line` counts from 1, and is none if the mistake is in the file as a whole.
pub data Mistake { line: Int?, message: Text }

// `number` is the line's place in the file, counting from 1.
data MapLine { number: Int, cells: List<Text> }

// What has been read so far.
type Draft {
  junctions: List<Junction> = [],
  junction_ids: Map<Text, JunctionId> = Map(),
  roads: List<Road> = [],
  road_ids: Map<Stretch, RoadId> = Map(),
  lanes: List<Lane> = [],
  depot: JunctionId? = none,
  limit: Metres? = none,
}
  claim network.roads_list_their_lanes(@roads, @lanes)
  // Each lane is on the road of its stretch, and each stretch has a road of its own.
  claim every lane in @lanes {
    @road_ids.get(stretch_of(@roads[lane.road].street, lane.from, lane.to)) == lane.road
  }
  claim @road_ids.size == @roads.size
  claim every id, entry in @road_ids.entry_list() { entry.value == id }

// A street's name and a road's two ends, with the lower one first.
type Stretch = (Text, JunctionId, JunctionId)

fn stretch_of(street: Str, from: JunctionId, to: JunctionId) -> Stretch {
  (street, min(from, to), max(from, to))
}

pub fn decode(contents: [u8]) -> Str {
  if contents.utf8() is some(text) { return text }

  // The bad byte stays in, as a replacement character, since it may be the first of its line.
  bad = contents.find_invalid_utf8() else panic("it isn't UTF-8")
  line = split_lines(contents[..bad + 1].utf8_lossy()).size
  fail Mistake { line, message: "it isn't UTF-8 text" }
}

pub fn parse(text: Str) -> Network {
  lines = read_lines(text)
  var draft = Draft {}
  for line in lines {
    if line.cells[0] == "junction" { draft.add_junction(line) }
  }

  for line in lines {
    match line.cells[0] {
      "junction" => {}
      "depot" => draft.set_depot(line)
      "limit" => draft.set_limit(line)
      "lane" => draft.add_lanes(line, is_two_way: false)
      "road" => draft.add_lanes(line, is_two_way: true)
      else => fail line.mistake(
        "a line has to begin with junction, depot, limit, lane or road, and a comma"
      )
    }
  }

  depot = draft.depot
    else fail Mistake { line: none, message: "the map has no line `depot, JUNCTION`" }
  var county = Network(draft.junctions, draft.roads, draft.lanes, depot)
  county.set_limit(draft.limit)
  county
}

// Leaves out comments and blank lines, and the byte-order mark and the empty cells at the end of a
// line that a spreadsheet adds. So every line that's left has a cell.
fn read_lines(text: Str) -> List<MapLine> {
  var lines = List<MapLine>()
  for index, line in split_lines(text.trim_prefix("\u{feff}")) {
    if unicode.trim(line).starts_with("#") { continue }
    var cells = line.split(',').map(cell => Text(unicode.trim(cell)))
    while cells.last() is some(cell) and cell.is_empty() { _ = cells.pop() }
    if not cells.is_empty() { lines.push(MapLine { number: index + 1, cells }) }
  }

  lines
}

// A CR by itself ends a line too, but any number of them just before an LF are part of that ending.
fn split_lines(text: Str) -> List<Text> {
  text.lines().flat_map(line => line.trim_end().split('\r').map(piece => Text(piece)))
}

fn MapLine.mistake(self, message: Str) -> Mistake { Mistake { line: @number, message } }

// Names are printed as they are, so one mustn't be able to send commands to a terminal.
fn MapLine.name(self, cell: Str) -> Text {
  if cell.is_empty() { fail @mistake("a name is missing") }
  if cell.chars.any(char => char.is_unsafe_to_print() or char == '\t') {
    fail @mistake("a name can't have a control character")
  }

  cell
}

fn MapLine.coordinate(self, cell: Str) -> i32 {
  if cell.to_int() is some(number) and i32.of(number) is some(coordinate) { return coordinate }
  fail @mistake("EAST and NORTH have to be whole numbers within 2,147,483,647 of zero")
}

fn MapLine.length(self, cell: Str) -> Metres {
  parse_metres(cell) else fail @mistake("a length has to be {metres_range}")
}

fn Draft.add_junction(edit self, line: MapLine) {
  junction = match line.cells {
    [_, name] => Junction { name: line.name(name) }
    [_, name, east, north] => Junction {
      name: line.name(name),
      position: Position { east: line.coordinate(east), north: line.coordinate(north) },
    }
    else => fail line.mistake("expected `junction, NAME` or `junction, NAME, EAST, NORTH`")
  }

  if @junction_ids.has(junction.name) {
    fail line.mistake("there's already a junction called {junction.name}")
  }

  if @junctions.first() is some(first) and (first.position is none) != (junction.position is none) {
    fail line.mistake("give a position for every junction, or for none")
  }

  @junction_ids[junction.name] = @junctions.size
  @junctions.push(junction)
}

fn Draft.find_junction(self, line: MapLine, cell: Str) -> JunctionId {
  name = line.name(cell)
  @junction_ids.get(name) else fail line.mistake("there's no junction called {name}")
}

fn Draft.set_depot(edit self, line: MapLine) {
  [_, name] = line.cells else fail line.mistake("expected `depot, JUNCTION`")
  if @depot is not none { fail line.mistake("there's already a depot") }
  @depot = @find_junction(line, name)
}

fn Draft.set_limit(edit self, line: MapLine) {
  [_, cell] = line.cells else fail line.mistake("expected `limit, METRES`")
  if @limit is not none { fail line.mistake("there's already a limit") }
  limit = parse_metres(cell) else fail line.mistake("a limit has to be {metres_range}")
  @limit = limit
}

fn Draft.add_lanes(edit self, line: MapLine, is_two_way: Bool) {
  [_, street_cell, from_cell, to_cell, length_cell] =
    line.cells else fail line.mistake("expected `{line.cells[0]}, STREET, FROM, TO, METRES`")
  street = line.name(street_cell)
  from = @find_junction(line, from_cell)
  to = @find_junction(line, to_cell)
  length = line.length(length_cell)

  @add_lane(street, from, to, length)
  if is_two_way { @add_lane(street, to, from, length) }
}

fn Draft.add_lane(edit self, street: Str, from: JunctionId, to: JunctionId, length: Metres) {
  road = @road_ids.get_or_insert(stretch_of(street, from, to), @roads.size)
  if road == @roads.size { @roads.push(Road { street, lanes: [] }) }
  @roads[road].lanes.push(@lanes.size)
  @lanes.push(Lane { road, from, to, length })
}
