// Decides where the junctions go in the picture. If the map has no positions, it makes up some at
// which the straight distance between two junctions is close to the number of roads between them.
import graph
import math { tau }
import ./network { JunctionId, Lane, Network }

pub data Point { east: F64, north: F64 }

// Each junction is placed by its neighbors and by this many landmarks, and not by all the others,
// which would take quadratic time.
const max_landmarks = 30
const rounds = 60

// `hops` has the number of roads from the landmark to each junction.
data Landmark { junction: JunctionId, hops: List<Int> }

pub fn points(county: Network) -> List<Point> {
  given = county.junctions.filter_map(junction => junction.position)
  if given.size < county.junctions.size { return invent(county) }
  given.map(position => Point { east: F64(position.east), north: F64(position.north) })
}

fn invent(county: Network) -> List<Point> {
  ends = county.roads.map(road => county.lanes[road.lanes[0]])
  streets = graph.Network.undirected(county.junctions.size, ends.map(lane => (lane.from, lane.to)))
    else panic("a map has fewer than 2^30 junctions and lanes")
  landmarks = choose_landmarks(streets, county.depot)

  var placed = List.filled_by(county.junctions.size, junction => first_guess(landmarks, junction))
  for _ in 0..rounds {
    for junction in 0..placed.size {
      var pull = Pull { from: placed[junction] }
      for mark in landmarks { pull.toward(placed[mark.junction], mark.hops[junction]) }
      for other in streets.successors(junction) {
        if other != junction { pull.toward(placed[other], 1) }
      }

      placed[junction] = pull.average()
    }
  }

  square_up(placed, ends)
}

// Turns the picture so that its roads run across and upright as far as they can, which a terminal
// draws best. Four times an angle is the same for all four sides of a block, so those average well.
fn square_up(placed: [Point], lanes: [Lane]) -> List<Point> {
  angles = lanes.map(lane => {
    (from, to) = (placed[lane.from], placed[lane.to])
    4 * (to.north - from.north).atan2(to.east - from.east)
  })

  tilt = angles.map(angle => angle.sin()).sum().atan2(angles.map(angle => angle.cos()).sum()) / 4
  placed.map(point => Point {
    east: point.east * tilt.cos() + point.north * tilt.sin(),
    north: point.north * tilt.cos() - point.east * tilt.sin(),
  })
}

// Each landmark is the junction that's farthest from those before it.
fn choose_landmarks(streets: graph.Network, depot: JunctionId) -> List<Landmark> {
  var nearest = hops_from(streets, depot), landmarks = List<Landmark>()
  while landmarks.size < min(nearest.size, max_landmarks) {
    junction = nearest.find_max_by(hops => hops) else panic("a map has a depot")
    hops = hops_from(streets, junction)
    for other, count in hops {
      nearest[other] = if landmarks.is_empty() { count } else { min(nearest[other], count) }
    }

    landmarks.push(Landmark { junction, hops })
  }

  landmarks
}

// A junction that no roads lead to counts as just beyond the farthest one that they do.
fn hops_from(streets: graph.Network, start: JunctionId) -> List<Int> {
  // allow(slow-guard): the list of starts that it tests has one item
  paths = streets.shortest_paths([start], List.filled(streets.edge_count, u32(1)))
  found = List.filled_by(streets.graph.node_count, junction => paths.cost(junction))
  farthest = found.filter_map(hops => hops).max() else panic("the start is reached")
  found.map(hops => hops else farthest + 1)
}

// The first two landmarks give one axis, and the next two the other. A small nudge, different for
// each junction, parts those that would start at one point.
fn first_guess(landmarks: [Landmark], junction: JunctionId) -> Point {
  hops = List.filled_by(4, index => F64(landmarks[index % landmarks.size].hops[junction]))
  angle = tau * 0.382 * F64(junction)
  Point {
    east: (hops[0] - hops[1]) / 2 + angle.cos() / 4,
    north: (hops[2] - hops[3]) / 2 + angle.sin() / 4,
  }
}

// A weighted sum of the places where other junctions would have this one be.
type Pull { from: Point, east: F64 = 0, north: F64 = 0, weight: F64 = 0 }

// Near junctions count for more, so that a neighborhood keeps its shape.
fn Pull.toward(edit self, other: Point, hops: Int) {
  (east, north) = (@from.east - other.east, @from.north - other.north)
  distance = (east * east + north * north).sqrt()
  if hops == 0 or distance == 0 { return }

  weight = 1 / F64(hops * hops)
  @east += weight * (other.east + east / distance * F64(hops))
  @north += weight * (other.north + north / distance * F64(hops))
  @weight += weight
}

fn Pull.average(self) -> Point {
  if @weight == 0 { @from } else { Point { east: @east / @weight, north: @north / @weight } }
}
