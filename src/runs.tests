import ./map_file
import ./network { LaneId, Metres }
import ./plan { Plan }
import ./samples {
  GeneratedLimit, GeneratedMap, alder_falls, dead_ends, dead_ends_text, generated, limited,
}
import ./slow_model { distances, is_drivable, lanes_to_plow, run_length }
import ./wording

fn run_totals(made: Plan) -> List<Int> { made.runs.map(run => run.lengths.total).sorted() }

fn unplowed(made: Plan) -> List<Text> {
  made.stranded()
    .map(left => "{wording.lane(made.county, left.lane)}: {wording.reason(left.obstacle)}")
}

// Returns how many runs were dropped.
fn expect_runs_follow_parts(made: Plan, limit: Metres) -> Int {
  county = made.county
  (between, tour) = (distances(county), made.legs.map(leg => leg.lane))
  parts = cutting.best_parts(county, Reach(county), made.legs)
  var cleared = Set<LaneId>(), next = 0
  for part in parts {
    steps = tour[part.first..part.last + 1]
    if made.runs.get(next)?.part != part {
      expect steps.all(lane => cleared.has(lane))
      continue
    }

    run = made.runs[next]
    next += 1
    var at = county.depot, followed = List<Size>()
    for index, leg in run.legs {
      expect county.lanes[leg.lane].from == at and is_drivable(county, leg.lane)
      expect leg.is_repeat == cleared.has(leg.lane)
      cleared.add(leg.lane)
      at = county.lanes[leg.lane].to
      match run.purpose(index) {
        :way_out => expect followed.is_empty()
        :way_home => expect followed == steps
        :tour_leg(position) => {
          expect position == part.first + followed.size
          followed.push(leg.lane)
        }
      }
    }

    expect at == county.depot and followed == steps and run.lengths.plowed > 0
    expect run.lengths.total == run_length(county, between, steps) and run.lengths.total <= limit
  }

  expect next == made.runs.size and cleared == Set.of(lanes_to_plow(county))
  expect made.totals.plowed == made.lengths.plowed and made.totals.total >= made.lengths.total
  parts.size - made.runs.size
}

test "each run takes the shortest drives to its part and home, and plows what it's first on" (
  map: GeneratedMap,
  limit: GeneratedLimit,
) {
  _ = expect_runs_follow_parts(Plan(limited(generated(map), limit)), limit)
}

test "a map of dead ends has the same runs in whatever order it gives its roads" {
  var order = List<Int>()
  for road in 0..4 { order.insert(each(0..road + 1), road) }
  county = map_file.parse(dead_ends_text(order))
  cases: List<(Metres, List<Int>, Int, Int)> = [
    (5000, [5000], 5000, 0),
    (4999, [600, 4400], 5000, 0),
    (4400, [600, 4400], 5000, 0),
    (3400, [600, 3000, 3400], 5000, 2000),
    (3399, [600, 3000], 3600, 0),
    (599, [], 0, 0),
  ]
  for (limit, totals, plowed, repeated) in cases {
    made = Plan(limited(county, limit))
    expect run_totals(made) == totals
    expect made.totals == Lengths { plowed, repeated, total: plowed + repeated }
  }
}

test "a dead end's lanes are too far as soon as the limit is a metre short" {
  expect unplowed(Plan(dead_ends(3399))) == [
    "West Rd from Gate to Mill: too far, needs 3,400 m",
    "West Rd from Mill to Gate: too far, needs 3,400 m",
  ]
  expect Plan(dead_ends(599)).left_out.count(left => left.obstacle is :too_far(_)) == 8
}

test "a one-way lane needs a run of its own, and no trip once it's too far" {
  county = map_file.parse("""
    junction, Yard
    junction, Mill
    depot, Yard
    road, Main St, Yard, Mill, 1000
    lane, Back Ln, Yard, Mill, 1500
    """)
  both = Plan(limited(county, 2500))
  expect run_totals(both) == [2000, 2500]
  expect both.totals == Lengths { plowed: 3500, repeated: 1000, total: 4500 }

  one = Plan(limited(county, 2499))
  expect unplowed(one) == ["Back Ln from Yard to Mill: too far, needs 2,500 m"]
  expect one.ways.all(ways => ways.surplus() == 0) and one.trips.is_empty()
  expect run_totals(one) == [2000]
}

test "the sample town takes one run at 16,550 m, and loses a lane below 5,750 m" {
  stranded: List<Text> = [
    "Ridge Rd from Ridge to Bridge: no way there",
    "Highway Ramp from Ferry to Ramp: no way back",
  ]
  whole = Plan(limited(alder_falls(), 16_550))
  expect whole.runs.size == 1 and whole.runs[0].legs == Plan(alder_falls()).legs
  expect whole.runs[0].legs.size == 33 and unplowed(whole) == stranded

  enough = Plan(limited(alder_falls(), 5750))
  expect enough.totals.plowed == 12_750 and unplowed(enough) == stranded

  short = Plan(limited(alder_falls(), 5749))
  expect short.totals.plowed == 12_350 and unplowed(short)[1..] == stranded
  expect unplowed(short)[0] == "Rail Ave from Clinic to Station: too far, needs 5,750 m"
}

// Ten junctions by ten, 200 m apart, with the depot at a corner.
fn grid(limit: Metres) -> Network {
  var text = "depot, 00\nlimit, {limit}\n"
  for x in 0..10 {
    for y in 0..10 {
      text.add("junction, {x}{y}\n")
      if x < 9 { text.add("road, Street, {x}{y}, {x + 1}{y}, 200\n") }
      if y < 9 { text.add("road, Avenue, {x}{y}, {x}{y + 1}, 200\n") }
    }
  }

  map_file.parse(text)
}

test "a grid's far corner is just within the limit, and runs with nothing to plow are dropped" {
  whole = Plan(grid(7200))
  expect whole.totals.plowed == 72_000
  expect expect_runs_follow_parts(whole, 7200) > 0

  short = Plan(grid(7199))
  expect short.totals.plowed == 71_200 and unplowed(short).size == 4
  expect unplowed(short).all(line => line.contains("99") and line.ends_with("needs 7,200 m"))
}
