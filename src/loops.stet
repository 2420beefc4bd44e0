// Splits balanced lanes into small loops, and splices those into one tour.
//
// A *pass* is one drive along a lane, so a lane that's repeated has several. Each pass of the tour
// later becomes a `plowing.Leg`.
import ./network { LaneId, Network }

// Lanes that lead from a junction back to it, and visit no junction twice.
pub type Loop = List<LaneId>

// Loops are numbered from 0, in the order that they joined the tour. The passes of the first n
// loops, in the tour's order, are the tour as it stood after those had joined.
pub data Pass { lane: LaneId, loop_number: Size }

// Returns loops that make each of `passes` once. Every junction has to have as many passes in as
// out, so that a drive can't get stuck. It drives on until it meets its own track, and cuts that
// loop off.
pub fn find_loops(county: Network, passes: [LaneId]) -> List<Loop> {
  var exits = List.filled(county.junctions.size, List<LaneId>())
  for lane in passes.reversed() { exits[county.lanes[lane].from].push(lane) }

  // For each junction on the track, the position in `track` of the lane that leaves it.
  var left_at = List<Size?>.filled(county.junctions.size, none)
  var track = List<LaneId>(), loops = List<Loop>()
  for start in 0..county.junctions.size {
    var at = start
    while not exits[at].is_empty() {
      lane = take_exit(county, edit exits[at], track.last())
      left_at[at] = track.size
      track.push(lane)
      at = county.lanes[lane].to
      if left_at[at] is some(position) {
        found = track.split_off(position)
        for each_lane in found { left_at[county.lanes[each_lane].from] = none }
        loops.push(found)
      }
    }
  }

  loops
}

fn turns_back(county: Network, arriving: LaneId, leaving: LaneId) -> Bool {
  county.lanes[leaving].to == county.lanes[arriving].from
}

// A plow is slow to turn around, so this only does that if there's no other exit.
fn take_exit(county: Network, edit exits: List<LaneId>, arriving: LaneId?) -> LaneId {
  onward = exits.find_last_where(exit => {
    not (arriving is some(lane) and turns_back(county, lane, exit))
  })

  exits.remove(onward else exits.size - 1)
}

// A pass in a ring of passes, which is a loop or the tour. It has a number once it's in the tour.
data Link { lane: LaneId, next: Size, loop_number: Size? = none }

// Two links that end at one junction, of which the first is in the tour.
data Meeting { in_tour: Size, in_loop: Size }

type Splicer {
  links: List<Link> = [],
  // For each junction, the links that end there, among them all those that aren't in the tour.
  arrivals: List<List<Size>>,
  joined_count: Size = 0,
  // Links of the tour whose ends haven't been searched for loops yet.
  to_search: Deque<Size> = Deque(),
}

// Returns one tour from the depot that's made of all the loops. They have to be connected to it.
pub fn join_loops(county: Network, loops: [Loop]) -> List<Pass> {
  var splicer = Splicer.new(county, loops)
  last = splicer.arrivals[county.depot].first() else return []
  first = splicer.links[last].next
  splicer.add_to_tour(last)

  // A meeting that would make the plow turn around waits, in case its loop has a better one.
  var awkward = Deque<Meeting>()
  loop {
    if splicer.to_search.pop_front() is some(in_tour) {
      for meeting in splicer.meetings_after(county, in_tour) {
        if splicer.adds_u_turn(county, meeting) {
          awkward.push_back(meeting)
        } else {
          splicer.splice(meeting)
        }
      }
    } else {
      splicer.splice(awkward.pop_front() else break)
    }
  }

  splicer.tour_from(first)
}

fn Splicer.new(county: Network, loops: [Loop]) -> Splicer {
  var splicer = Splicer { arrivals: List.filled(county.junctions.size, List<Size>()) }
  for lanes in loops {
    first = splicer.links.size
    for index, lane in lanes {
      splicer.arrivals[county.lanes[lane].to].push(first + index)
      splicer.links.push(Link { lane, next: first + (index + 1) % lanes.size })
    }
  }

  splicer
}

// Numbers the loop that ends with this link.
fn Splicer.add_to_tour(edit self, last: Size) {
  var link = last
  while @links[last].loop_number is none {
    link = @links[link].next
    @links[link].loop_number = @joined_count
    @to_search.push_back(link)
  }

  @joined_count += 1
}

// Returns a meeting with each loop that passes the end of this link, and hasn't joined.
fn Splicer.meetings_after(edit self, county: Network, in_tour: Size) -> List<Meeting> {
  edit waiting = @arrivals[county.lanes[@links[in_tour].lane].to]
  waiting.retain(link => @links[link].loop_number is none)
  waiting.map(in_loop => Meeting { in_tour, in_loop })
}

fn Splicer.u_turns(self, county: Network, arriving: Size, leaving: Size) -> Int {
  Int(turns_back(county, @links[arriving].lane, @links[leaving].lane))
}

fn Splicer.adds_u_turn(self, county: Network, meeting: Meeting) -> Bool {
  Meeting { in_tour, in_loop } = meeting
  (tour_exit, loop_exit) = (@links[in_tour].next, @links[in_loop].next)
  @u_turns(county, in_tour, loop_exit) + @u_turns(county, in_loop, tour_exit)
    > @u_turns(county, in_tour, tour_exit) + @u_turns(county, in_loop, loop_exit)
}

// Two rings become one when they trade exits at a junction. A loop that has already joined is left
// alone, since a second trade would split the tour.
fn Splicer.splice(edit self, meeting: Meeting) {
  Meeting { in_tour, in_loop } = meeting
  if @links[in_loop].loop_number is not none { return }
  @add_to_tour(in_loop)
  tour_exit = @links[in_tour].next
  @links[in_tour].next = replace(edit @links[in_loop].next, tour_exit)
}

fn Splicer.tour_from(self, first: Size) -> List<Pass> {
  var tour = List<Pass>(), link = first
  loop {
    loop_number = @links[link].loop_number else panic("every link in the tour has a number")
    tour.push(Pass { lane: @links[link].lane, loop_number })
    link = @links[link].next
    if link == first { return tour }
  }
}
