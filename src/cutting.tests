import ./network { Metres }
import ./plan { Plan }
import ./samples { GeneratedLimit, GeneratedMap, generated, limited, sketch }
import ./slow_model { best_cutting, distances, run_length }

// Writes each part as the junctions that its steps lead to.
fn parts_of(lanes: Str, limit: Metres) -> Text {
  county = limited(sketch(lanes), limit)
  tour = Plan(county).legs
  stops = tour.map(leg => Text(county.name(county.lanes[leg.lane].to)))
  parts = best_parts(county, Reach(county), tour)
  parts.map(part => stops[part.first..part.last + 1].join("")).join(" ")
}

test parts_of {
  "", 1                                   => ""
  // A cut at the depot costs nothing, but makes another run.
  "AB1 BA1 AC1 CA1", 4                    => "BACA"
  "AB1 BA1 AC1 CA1", 3                    => "BA CA"
  // The repeats of the way home are in no part.
  "AB1 AB1 AB1 BA1", 2                    => "BA B B"
  "AA2147483647 AA2147483647", 2147483647 => "A A"
}

fn expect_best_cutting(county: Network, limit: Metres) {
  tour = Plan(county).legs
  route = tour.map(leg => leg.lane)
  between = distances(county)
  var lengths = List<Int>(), next = 0
  for part in best_parts(county, Reach(county), tour) {
    expect next <= part.first <= part.last and tour[next..part.first].all(leg => leg.is_repeat)
    expect not tour[part.first].is_repeat and not tour[part.last].is_repeat
    next = part.last + 1
    lengths.push(run_length(county, between, route[part.first..next]))
  }

  expect tour[next..].all(leg => leg.is_repeat) and lengths.all(length => length <= limit)
  expect (lengths.sum(), lengths.size) == best_cutting(county, route, limit)
}

test "no other cutting that fits is shorter, or as short with fewer runs" (
  map: GeneratedMap,
  limit: GeneratedLimit,
) {
  expect_best_cutting(limited(generated(map), limit), limit)
}

test "at every limit, the cutting is the best on maps whose runs share a long way out" {
  lanes = each("AB5 BA5 BC1 CB1 BD2 DB2 BE3 EB3 CD1 DE1", "AB3 BC1 CD1 DB1 DA4 CC2 CC3 DD1 BD2 BD4")
  limit = each(1..45)
  expect_best_cutting(limited(sketch(lanes), limit), limit)
}
