import ./map_file
import ./samples { GeneratedMap, alder_falls, generated }

fn distance(a: Point, b: Point) -> F64 {
  ((a.east - b.east).powi(2) + (a.north - b.north).powi(2)).sqrt()
}

test "a map's own positions are kept" {
  expect points(alder_falls())[1] == Point { east: 600, north: 1200 }
}

test "with no positions, the sample town's roads are of about one length, and nothing overlaps" {
  town = alder_falls()
  junctions = town.junctions.map(junction => network.Junction { name: junction.name })
  county = Network(junctions, town.roads, town.lanes, town.depot)
  placed = points(county)
  for lane in county.lanes {
    expect 0.7 < distance(placed[lane.from], placed[lane.to]) < 1.5
  }

  for a in 0..placed.size {
    for b in 0..a { expect distance(placed[a], placed[b]) > 0.7 }
  }
}

test "every junction gets a point, even with no roads" (map: GeneratedMap) {
  expect points(map_file.parse("junction, A\ndepot, A")).size == 1
  placed = points(generated(map))
  expect placed.size == 5 and placed.all(point => point.east.abs() + point.north.abs() < 100)
}
