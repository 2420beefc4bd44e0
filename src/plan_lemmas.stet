// Why each repeat of a plan has a trip to explain it.
part of plan

proof fn has_a_trip_left(made: Plan, index: Size) {
  require index < made.legs.size, made.legs[index].is_repeat
  claim made.legs[..index].count(leg => leg.lane == made.legs[index].lane and leg.is_repeat)
    < made.trips.count(trip => trip.lanes.has(made.legs[index].lane))

  lane = route_of(made.legs)[index]
  counts_repeats(made.legs, lane)
  prove made.trips.count(trip => trip.lanes.has(lane)) == repeated_lanes(made.legs).count_of(lane)
}

proof fn counts_repeats(legs: [Leg], lane: LaneId) {
  claim repeated_lanes(legs).count_of(lane) == legs.count(leg => leg.lane == lane and leg.is_repeat)
}

proof fn trips_are_needed(made: Plan) {
  claim every trip in made.trips { is_needed(made.ways, trip) }

  prove every trip in made.trips { is_needed(made.ways, trip) } by {
    prove made.trips.count(other => other.from == trip.from) > 0
    prove made.trips.count(other => other.to == trip.to) > 0
  }
}
